#!/usr/bin/env python3
"""Starts the built daemon with the settings that a machine may hand down to it."""
import contextlib
import os
import resource
import socket
import stat
import sys

sys.dont_write_bytecode = True
from queue_harness import case, log, memq, serve, submit, submit_python, wait_until


def mode(path):
    return stat.S_IMODE(os.stat(path).st_mode)


@case(umask=[0o000, 0o002, 0o022, 0o027, 0o077])
def other_users_can_reach_the_socket_and_nothing_else(umask):
    # Whoever could remove the lock could let in a second daemon, and whoever could open it could
    # keep out the first.
    serve(umask=umask)
    modes = {name: oct(mode(f"queue/{name}")) for name in [".", *os.listdir("queue")]}
    assert modes == {".": "0o755", "socket": "0o666", "lock": "0o600"}, modes


@case()
def a_folder_that_exists_keeps_its_permissions():
    os.mkdir("queue", 0o700)
    serve()
    assert mode("queue") == 0o700


def open_files(limit):
    return lambda: resource.setrlimit(resource.RLIMIT_NOFILE, (limit, limit))


@case()
def jobs_wait_when_the_daemon_is_short_of_files():
    serve("100G", preexec_fn=open_files(256))
    blocker = submit("100G", "sleep", "60")
    for _ in range(150):
        submit("32M", "sleep", "1")
    memq("cancel", blocker)
    wait_until(lambda: len(memq("list").splitlines()) == 2, "all the jobs end")
    done = memq("list", "--all").count(" done ")
    assert done == 150, done
    assert "error: " not in log()


@case(limit=[192, 193, 257, 1024])
def an_overrun_is_seen_while_jobs_and_clients_take_all_they_can(limit):
    balloon = "import os, time\nwhile not os.path.exists('go'): time.sleep(0.05)\nx = b'x' * (99 << 20); time.sleep(60)"
    serve("100G", preexec_fn=open_files(limit))
    with contextlib.ExitStack() as clients:
        job = submit("64M", sys.executable, "-c", balloon)
        blocker = submit("100G", "true")
        for _ in range(limit):
            submit("32M", "sleep", "60")
        memq("cancel", blocker)
        for _ in range(140):
            clients.enter_context(socket.socket(socket.AF_UNIX)).connect("queue/socket")
        open("go", "w").close()
        wait_until(lambda: f"requeued job={job} " in log(), "the overrun is stopped", 8)
        assert "error: " not in log() and "not_started" not in log()


@case()
def close_readings_have_files_to_spare():
    script = "x = fill(100); run_workers(8, lambda: time.sleep(3))"
    serve("100G", preexec_fn=open_files(160 + 3 * 12))
    with contextlib.ExitStack() as clients:
        blocker = submit("100G", "sleep", "60")
        for _ in range(16):
            submit_python("200M", script)
        memq("cancel", blocker)
        for _ in range(140):
            clients.enter_context(socket.socket(socket.AF_UNIX)).connect("queue/socket")
        wait_until(lambda: log().count("finished: exited(0)") == 16, "all the jobs end", 60)
        assert "error: " not in log() and "overrun" not in log(), log()
