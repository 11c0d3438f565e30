#!/usr/bin/env python3
"""Starts the built daemon with the settings and streams that a machine may hand down to it."""
import contextlib
import os
import re
import resource
import socket
import stat
import subprocess
import sys

sys.dont_write_bytecode = True
from queue_harness import case, listed, log, memq, outcome, read, serve, stop, submit, submit_python, wait_until


def mode(path):
    return stat.S_IMODE(os.stat(path).st_mode)


@case(umask=[0o000, 0o002, 0o022, 0o027, 0o077])
def other_users_can_reach_the_socket_and_nothing_else(umask):
    # Whoever could remove the lock could let in a second daemon, and whoever could open it could
    # keep out the first.
    serve(umask=umask)
    modes = {name: oct(mode(f"queue/{name}")) for name in [".", *os.listdir("queue")]}
    assert modes == {".": "0o755", "socket": "0o666", "lock": "0o600"}, modes


@case()
def a_folder_that_exists_keeps_its_permissions():
    os.mkdir("queue", 0o700)
    serve()
    assert mode("queue") == 0o700


def open_files(limit):
    return lambda: resource.setrlimit(resource.RLIMIT_NOFILE, (limit, limit))


@case()
def jobs_wait_when_the_daemon_is_short_of_files():
    serve("100G", preexec_fn=open_files(256))
    blocker = submit("100G", "sleep", "60")
    for _ in range(150):
        submit("32M", "sleep", "1")
    memq("cancel", blocker)
    wait_until(lambda: len(memq("list").splitlines()) == 2, "all the jobs end")
    done = memq("list", "--all").count(" done ")
    assert done == 150, done
    assert "error: " not in log()


@case(limit=[192, 193, 257, 1024])
def an_overrun_is_seen_while_jobs_and_clients_take_all_they_can(limit):
    balloon = "import os, time\nwhile not os.path.exists('go'): time.sleep(0.05)\nx = b'x' * (99 << 20); time.sleep(60)"
    serve("100G", preexec_fn=open_files(limit))
    with contextlib.ExitStack() as clients:
        job = submit("64M", sys.executable, "-c", balloon)
        blocker = submit("100G", "true")
        for _ in range(limit):
            submit("32M", "sleep", "60")
        memq("cancel", blocker)
        for _ in range(140):
            clients.enter_context(socket.socket(socket.AF_UNIX)).connect("queue/socket")
        open("go", "w").close()
        wait_until(lambda: f"requeued job={job} " in log(), "the overrun is stopped", 8)
        assert "error: " not in log() and "not_started" not in log()


@case()
def close_readings_have_files_to_spare():
    script = "x = fill(100); run_workers(8, lambda: time.sleep(3))"
    serve("100G", preexec_fn=open_files(160 + 3 * 12))
    with contextlib.ExitStack() as clients:
        blocker = submit("100G", "sleep", "60")
        for _ in range(16):
            submit_python("200M", script)
        memq("cancel", blocker)
        for _ in range(140):
            clients.enter_context(socket.socket(socket.AF_UNIX)).connect("queue/socket")
        wait_until(lambda: log().count("finished: exited(0)") == 16, "all the jobs end", 60)
        assert "error: " not in log() and "overrun" not in log(), log()


@case()
def a_job_reads_neither_the_daemons_input_nor_its_submitters():
    daemon = serve(stdin=subprocess.PIPE)
    daemon.stdin.write(b"for the daemon\n")
    daemon.stdin.flush()
    job = submit("64M", "cat", input="for the submitter\n")
    assert outcome(job, 3) == "exited with code 0" and read("memq-1.out") == ""


@case()
def a_log_on_a_full_disk_delays_neither_jobs_nor_the_exit():
    with open("/dev/full", "w") as full:
        daemon = serve(stderr=full)
    job = submit("64M", "true")
    assert outcome(job) == "exited with code 0" and listed(job)["STATE"] == "done"
    daemon.terminate()
    assert daemon.wait(2) == 0


@case()
def the_log_takes_turns_with_a_parent_that_writes_to_the_same_file():
    with open("shared", "wb", buffering=0) as file:
        file.write(b"before\n")
        daemon = serve(stderr=file)
        file.write(b"between\n")
        assert outcome(submit("64M", "true")) == "exited with code 0"
        stop(daemon)
        file.write(b"after\n")
    lines = ["before", "info: serving .*", "between", "info: submitted .*", "info: admitted .*", "info: finished: .*", "after"]
    assert re.fullmatch("".join(line + "\n" for line in lines), read("shared")), read("shared")
