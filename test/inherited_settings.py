#!/usr/bin/env python3
"""Starts the built daemon with the settings that a machine may hand down to it."""
import os
import shutil
import stat
import sys

sys.dont_write_bytecode = True
from queue_harness import serving


def mode(path):
    return stat.S_IMODE(os.stat(path).st_mode)


def other_users_can_reach_the_socket_and_nothing_else(umask):
    # Whoever could remove the lock could let in a second daemon, and whoever could open it could
    # keep out the first.
    with serving("1G", umask=umask):
        modes = {name: oct(mode(f"queue/{name}")) for name in [".", *os.listdir("queue")]}
        assert modes == {".": "0o755", "socket": "0o666", "lock": "0o600"}, (oct(umask), modes)
    shutil.rmtree("queue")


def a_folder_that_exists_keeps_its_permissions():
    os.mkdir("queue", 0o700)
    with serving("1G"):
        assert mode("queue") == 0o700


for umask in [0o000, 0o002, 0o022, 0o027, 0o077]:
    other_users_can_reach_the_socket_and_nothing_else(umask)
a_folder_that_exists_keeps_its_permissions()
