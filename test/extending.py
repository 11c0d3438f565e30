#!/usr/bin/env python3
"""Gives real jobs more time."""
import sys
import time

sys.dont_write_bytecode = True
from queue_harness import case, cells, listed, log, memq, outcome, serve, submit, wait_until


@case()
def a_job_carries_on_to_its_end():
    serve("16G")
    job = submit("1G", "-t", "2s", "sleep", "4")
    assert memq("extend", job, "3s") == f"job {job} now has a limit of 0:00:05\n"
    assert outcome(job) == "exited with code 0"
    assert cells(job, "STATE", "RETRIES", "TIME", "LIMIT") == ["done", "0", "0:00:04", "0:00:05"]
    [line] = [line for line in log().splitlines() if f"extended job={job} " in line]
    assert line.endswith(" limit_s=5")


@case()
def a_job_is_stopped_at_its_new_limit():
    serve("16G")
    job = submit("1G", "-t", "2s", "sleep", "600")
    time.sleep(1)
    for _ in range(2):
        memq("extend", job, "1s")
    assert outcome(job) == "ran out of its time limit of 0:00:04"
    assert cells(job, "STATE", "TIME") == ["timeout", "0:00:04"]
    assert memq("extend", job, "1m", code=1) == "memq: that job has already ended\n"


@case()
def a_retry_gets_the_new_limit():
    serve("16G")
    script = "import time; time.sleep(3); x = b'x' * (100 << 20); time.sleep(1)"
    job = submit("64M", "-t", "2s", sys.executable, "-c", script)
    memq("extend", job, "4s")
    assert outcome(job) == "exited with code 0"
    assert cells(job, "STATE", "GRANT", "RETRIES", "LIMIT") == ["done", "128M", "1", "0:00:06"]


@case()
def a_job_that_is_stopping_gets_no_more():
    serve("16G")
    job = submit("1G", "-t", "1s", "sh", "-c", "trap '' TERM; sleep 600")
    wait_until(lambda: listed(job)["STATE"] == "stopping", "the job is out of time")
    assert memq("extend", job, "1h", code=1) == "memq: that job is already stopping\n"
    assert outcome(job) == "ran out of its time limit of 0:00:01"
    assert listed(job)["TIME"] == "0:00:06"


@case()
def a_job_that_has_passed_gets_more_once_the_first_in_line_has_no_reserved_start():
    serve("16G")
    for options in [["2G"], ["8G", "-t", "60s"], ["12G"], ["16G"], ["4G", "-t", "30s"]]:
        submit(*options, "sleep", "600")
    assert [job for job in "12345" if listed(job)["STATE"] == "running"] == ["1", "2", "5"]
    assert memq("extend", "5", "1h", code=1) == "memq: that job passed job 3, and that much more time could delay it\n"
    memq("cancel", "3")
    assert memq("why", "4") == "job 4 is waiting: it needs 16G, and only 2G of 16G is free\n"
    assert memq("extend", "5", "1h") == "job 5 now has a limit of 1:00:30\n"
