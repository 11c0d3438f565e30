#!/usr/bin/env python3
"""Gives the built daemon each kind of work, beside each kind of log that has no room left."""
import contextlib
import os
import pty
import socket
import sys
import time

sys.dont_write_bytecode = True
from log_streams import read_until, serve_logging_to
from queue_harness import case, listed, memq, outcome, submit, submit_python


def socket_pair():
    return [end.detach() for end in socket.socketpair()]


def fill_up(writer):
    os.set_blocking(writer, False)
    for _ in range(3):  # A terminal makes some room again a moment later.
        with contextlib.suppress(BlockingIOError):
            while True:
                os.write(writer, b".")
        time.sleep(0.05)
    os.set_blocking(writer, True)


@case(make_ends=[os.pipe, socket_pair, pty.openpty], fate=["read late", "never read", "closed"])
def the_queue_does_all_its_work_whatever_its_log_does(make_ends, fate):
    reader, writer = make_ends()
    spare = os.dup(writer)
    daemon = serve_logging_to(reader, writer, "1G")
    fill_up(spare)
    os.close(spare)
    if fate == "closed":
        os.close(reader)

    submit("16M", "true", timeout=5)
    submit_python("50M", "x = fill(300); time.sleep(60)")
    memq("submit", "-g", "16M", "-t", "1s", "sleep", "60")
    for _ in range(2):
        memq("submit", "-g", "16M", "-t", "1h", "sleep", "60")
    memq("extend", "5", "1h")
    memq("cancel", "4")
    for job in "1234":
        outcome(job)
    assert [listed(job)["STATE"] for job in "12345"] == ["done", "failed", "timeout", "canceled", "running"]

    daemon.terminate()
    if fate == "read late":
        time.sleep(1)
        log = read_until(reader, b'"sleep 60" job=5 user=0')
        assert [log.count(word) for word in ["submitted", "overrun", "extended", "dropped"]] == [5, 3, 1, 1], log
    assert daemon.wait(10) == 0
