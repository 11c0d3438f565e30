#!/usr/bin/env python3
"""Starts the built daemon with the settings that a machine may hand down to it."""
import os
import stat
import sys

sys.dont_write_bytecode = True
from queue_harness import serving


def mode(path):
    return stat.S_IMODE(os.stat(path).st_mode)


def other_users_can_reach_the_socket():
    with serving("1G", umask=0o077):
        assert mode("queue") == 0o755, oct(mode("queue"))


other_users_can_reach_the_socket()
