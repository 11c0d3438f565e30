#!/usr/bin/env python3
"""Runs real jobs that pass a large one."""
import re
import sys
import time

sys.dont_write_bytecode = True
from queue_harness import case, cells, is_alive, listed, log, memq, outcome, read, serve, submit, wait_until


def admissions():
    return re.findall(r"admitted job=(\d+)", log())


@case()
def a_job_with_no_limit_leaves_no_reserved_start():
    serve("16G")
    for options in [["2G"], ["8G", "-t", "60s"], ["15G"], ["1G", "-t", "10s"]]:
        submit(*options, "sleep", "600")
    assert memq("why", "3") == "job 3 is waiting: it needs 15G, and only 6G of 16G is free\n"
    assert admissions() == ["1", "2"]
    memq("cancel", "1")
    wait_until(lambda: admissions() == ["1", "2", "4"], "job 4 passes")


@case()
def a_stream_of_short_jobs_does_not_starve_a_large_one():
    serve("16G")
    submit("10G", "-t", "10s", "sh", "-c", "date +%s.%N; trap '' TERM; sleep 600")
    start = time.monotonic()
    submit("16G", "sh", "-c", "date +%s.%N; exec sleep 600")
    early = []
    for count in range(40):
        time.sleep(max(start + count / 2 - time.monotonic(), 0))
        job = submit("2G", "-t", "2s", "sleep", "1")
        if count < 14:
            early.append(job)
    assert [listed(job)["STATE"] for job in early] == ["done"] * 14
    assert 14.5 < float(read("memq-2.out")) - float(read("memq-1.out")) < 16


@case()
def a_retry_loses_its_pass_and_gets_its_whole_limit():
    serve("256M")
    submit("160M", "-t", "60s", "sleep", "600")
    submit("256M", "sleep", "1")
    script = "import time; time.sleep(3); x = b'x' * (100 << 20); time.sleep(1)"
    submit("64M", "-t", "6s", sys.executable, "-c", script)
    wait_until(lambda: "requeued job=3 " in log(), "job 3 overruns")
    assert cells("3", "STATE", "GRANT", "TIME") == ["waiting", "128M", "-"]
    memq("cancel", "1")
    assert outcome("3") == "exited with code 0" and listed("3")["RETRIES"] == "1"
    assert admissions() == ["1", "3", "2", "3"]


@case()
def a_long_queue_holds_up_nothing():
    serve("16G")
    for count, options in [(200, ["64M", "-t", "1h"]), (1, ["16G"]), (5000, ["1G", "-t", "2h"])]:
        for _ in range(count):
            submit(*options, "sleep", "600")
    assert len(admissions()) == 200
    for request in [["list"], ["why", "201"], ["why", "5201"], ["extend", "200", "1m"], ["extend", "5201", "1m"]]:
        start = time.monotonic()
        memq(*request)
        assert time.monotonic() - start < 1

    # It writes down when it begins to take its memory.
    script = "import os, time; print(os.getpid(), time.monotonic(), flush=True); x = b'x' * (100 << 20); time.sleep(60)"
    start = time.monotonic()
    job = submit("64M", "-t", "1m", sys.executable, "-c", script)
    wait_until(lambda: job in admissions(), "the short job passes")
    assert time.monotonic() - start < 1
    wait_until(lambda: f"overrun job={job} " in log(), "it overruns")
    pid, taken = read(f"memq-{job}.out").split()[:2]
    wait_until(lambda: not is_alive(pid), "it's stopped")
    assert time.monotonic() - float(taken) < 1

    job = submit("64M", "-t", "1m", "sleep", "600")
    start = time.monotonic()
    assert memq("extend", job, "2h", code=1) == "memq: that job passed job 201, and that much more time could delay it\n"
    assert time.monotonic() - start < 1
