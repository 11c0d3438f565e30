#!/usr/bin/env python3
"""Runs the built daemon with a log that nobody is reading."""
import os
import pty
import socket
import subprocess
import sys
import time

sys.dont_write_bytecode = True
from log_streams import read_until, serve_logging_to
from queue_harness import PROGRAM, case, cells, is_alive, listed, memq, read, submit, submit_python, wait_until


@case()
def a_paused_terminal_holds_up_nothing():
    keyboard, terminal = pty.openpty()
    serve_logging_to(keyboard, terminal, "128M")
    job = submit_python("64M", "while not os.path.exists('sign'): time.sleep(0.02)\nx = fill(500); time.sleep(5)")
    read_until(keyboard, b"admitted")
    os.write(keyboard, b"\x13")
    time.sleep(0.2)
    submit("16M", "true", timeout=1)
    memq("list", timeout=1)
    open("sign", "w").close()
    wait_until(lambda: listed(job)["STATE"] == "failed", "the job fails", 4)
    assert cells(job, "GRANT", "RETRIES") == ["128M", "1"]

    os.write(keyboard, b"\x11")
    submit("16M", "true")
    log = read_until(keyboard, b"finished: exited(0) job=3 ")
    assert "failed: double_is_over_budget job=1 " in log and "submitted job=3 " in log, log


@case()
def an_unread_pipe_holds_up_nothing():
    reader, writer = os.pipe()
    daemon = serve_logging_to(reader, writer, "100G")
    submit("16M", "sh", "-c", "echo $$; exec sleep 100")
    for _ in range(2000):
        submit("16M", "true", timeout=10)
    wait_until(lambda: memq("list", "--all").count(" done ") == 2000, "all the jobs are done")
    daemon.terminate()
    wait_until(lambda: not is_alive(int(read("memq-1.out"))), "job 1 is gone", 2)
    log = read_until(reader, None)
    assert [log.count(word) for word in ["submitted", "admitted", "finished", "dropped"]] == [2001, 2001, 2000, 1]
    assert daemon.wait(5) == 0


@case()
def a_log_that_is_read_slowly_loses_nothing():
    # The commands add up to 14M, and take the reader longer than a stalled one is waited for.
    reader, writer = os.pipe()
    daemon = serve_logging_to(reader, writer, "1G")
    submit("1G", "sleep", "100")
    for _ in range(20):
        submit("1G", "true", *["x" * 100_000] * 7)
    daemon.terminate()
    chunks = []
    while chunk := os.read(reader, 1 << 16):
        chunks.append(chunk)
        time.sleep(0.03)
    log = b"".join(chunks).replace(b"x" * 100_000, b"@")
    assert log.count(b"@") == 20 * 7, (daemon.wait(5), log.replace(b"xx", b"")[-3000:])
    assert daemon.wait(5) == 0


def request_of(*arguments):
    """Returns what a client sends, so that it can be repeated without starting one each time."""
    os.mkdir("stand-in")
    with socket.socket(socket.AF_UNIX) as listener:
        listener.bind("stand-in/socket")
        listener.listen()
        client = subprocess.Popen([PROGRAM, *arguments], env={"MEMQ_DIR": "stand-in"}, stderr=subprocess.DEVNULL)
        with listener.accept()[0] as connection:
            request = connection.makefile("rb").read()
    client.wait()
    return request


@case()
def lines_beyond_the_limit_are_dropped_and_counted():
    reader, writer = os.pipe()
    serve_logging_to(reader, writer, "1T")
    memq("submit", "-g", "1T", "-t", "1h", "sleep", "600")
    request, count = request_of("extend", "1", "1s"), 120_000
    for _ in range(count):
        with socket.socket(socket.AF_UNIX) as client:
            client.connect("queue/socket")
            client.sendall(request)
            client.shutdown(socket.SHUT_WR)
            assert b"now has a limit" in client.recv(1000)
    log = read_until(reader, b"were dropped")
    assert 8 << 20 <= len(log) <= 9 << 20
    assert log.count("extended") + int(log.rpartition("count=")[2]) == count
    memq("cancel", "1")
    read_until(reader, b"canceled")
