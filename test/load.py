#!/usr/bin/env python3
"""Runs the built program with many jobs, the largest command and clients that misbehave."""
import contextlib
import itertools
import os
import socket
import sys
from concurrent.futures import ThreadPoolExecutor

sys.dont_write_bytecode = True
from queue_harness import case, listed, log, memq, outcome, read, serve, submit, wait_until


def connect():
    client = socket.socket(socket.AF_UNIX)
    client.connect("queue/socket")
    return client


def expect_no_warnings():
    warnings = [line for line in log().splitlines() if not line.startswith("info: ")]
    assert not warnings, warnings


@case()
def many_submitters_never_exceed_the_budget():
    serve("2G")
    # Each job notes when it starts and ends, so this doesn't rely on the daemon's own account.
    script = "echo 1 >> changes; sleep 0.5; echo -1 >> changes"
    with ThreadPoolExecutor(8) as pool:
        jobs = list(pool.map(lambda _: submit("32M", "sh", "-c", script), range(1000)))
    assert sorted(map(int, jobs)) == list(range(1, 1001))
    wait_until(lambda: len(memq("list").splitlines()) == 2, "all the jobs end", 120)
    assert memq("list", "--all").count(" done ") == 1000
    assert 1 < max(itertools.accumulate(map(int, read("changes").split()))) <= 64
    expect_no_warnings()


@case()
def a_command_may_be_nearly_as_long_as_linux_allows():
    serve("2G")
    arguments = ["x" * 100_000] * (min(os.sysconf("SC_ARG_MAX"), 6 << 20) // 100_000 - 1)
    job = submit("64M", "sh", "-c", "echo $#", "sh", *arguments)
    assert outcome(job) == "exited with code 0"
    assert read(f"memq-{job}.out") == f"{len(arguments)}\n"
    assert len(listed(job)["COMMAND"]) == 200
    expect_no_warnings()


@case()
def ended_jobs_do_not_keep_their_commands():
    daemon = serve("2G")

    def resident_megabytes():
        return int(read(f"/proc/{daemon.pid}/statm").split()[1]) * os.sysconf("SC_PAGE_SIZE") >> 20

    before = resident_megabytes()
    for _ in range(10):
        jobs = [submit("32M", "true", *["x" * 100_000] * 7) for _ in range(10)]
        assert all(outcome(job) == "exited with code 0" for job in jobs)
    assert resident_megabytes() - before < 35  # The commands add up to 70M.
    expect_no_warnings()


@case()
def bad_clients_hold_up_nobody():
    serve("2G")
    with connect(), connect() as garbage, connect() as flood:
        garbage.sendall(b"\xff" * 100)
        garbage.shutdown(socket.SHUT_WR)
        assert b"understands" in garbage.recv(1000)
        with contextlib.suppress(BrokenPipeError, ConnectionResetError):
            flood.sendall(b"\0" * (9 << 20))
        assert b"too large" in flood.recv(1000)
        assert outcome(submit("64M", "true")) == "exited with code 0"
    expect_no_warnings()
