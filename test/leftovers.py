#!/usr/bin/env python3
"""Runs real jobs whose first process ends before their others do."""
import sys
import time

sys.dont_write_bytecode = True
from queue_harness import is_alive, listed, outcome, read, serving, submit

KILLED = ", and left processes running, which were killed"


def work_in_the_background_gets_to_finish():
    start = time.monotonic()
    job = submit("16M", "sh", "-c", "(sleep 1; echo finished) &")
    assert outcome(job) == "exited with code 0" and listed(job)["STATE"] == "done"
    assert read(f"memq-{job}.out") == "finished\n"
    assert time.monotonic() - start < 4


def work_that_is_still_running_after_five_seconds_is_an_error():
    start = time.monotonic()
    job = submit("16M", "sh", "-c", "sleep 60 & echo $!")
    while listed(job)["STATE"] == "running":
        assert time.monotonic() - start < 9
        time.sleep(0.1)
    assert time.monotonic() - start >= 5
    assert outcome(job) == "exited with code 0" + KILLED
    assert (listed(job)["STATE"], listed(job)["RETRIES"]) == ("error", "0")
    assert not is_alive(int(read(f"memq-{job}.out")))
    assert f"left processes running, which were killed job={job} " in read("log")


def work_in_the_background_can_overrun(wrapper):
    worker = "import time; x = b'x' * (100 << 20); time.sleep(2)"
    job = submit("64M", "sh", "-c", f'{wrapper} "$0" -c "$1" &', sys.executable, worker)
    assert outcome(job) == "exited with code 0"
    assert [listed(job)[column] for column in ["STATE", "GRANT", "RETRIES"]] == ["done", "128M", "1"]


with serving("6G"):
    work_in_the_background_gets_to_finish()
    work_that_is_still_running_after_five_seconds_is_an_error()
    for wrapper in ["", "setsid"]:
        work_in_the_background_can_overrun(wrapper)
