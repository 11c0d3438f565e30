#!/usr/bin/env python3
"""Runs real jobs whose first process ends before their others do."""
import itertools
import sys
import time

sys.dont_write_bytecode = True
from queue_harness import case, cells, is_alive, listed, log, memq, outcome, read, serve, submit, wait_until

KILLED = ", and left processes running, which were killed"


@case()
def work_in_the_background_gets_to_finish():
    serve("6G")
    start = time.monotonic()
    job = submit("16M", "sh", "-c", "(sleep 1; echo finished) &")
    assert outcome(job) == "exited with code 0" and listed(job)["STATE"] == "done"
    assert read(f"memq-{job}.out") == "finished\n"
    assert time.monotonic() - start < 4


@case()
def work_that_is_still_running_after_five_seconds_is_an_error():
    serve("6G")
    start = time.monotonic()
    job = submit("16M", "sh", "-c", "sleep 60 & echo $!")
    while listed(job)["STATE"] == "running":
        assert time.monotonic() - start < 9
        time.sleep(0.1)
    assert time.monotonic() - start >= 5
    assert outcome(job) == "exited with code 0" + KILLED
    assert cells(job, "STATE", "RETRIES") == ["error", "0"]
    assert not is_alive(int(read(f"memq-{job}.out")))
    assert f"left processes running, which were killed job={job} " in log()


@case(wrapper=["", "setsid"])
def work_in_the_background_can_overrun(wrapper):
    serve("6G")
    worker = "import time; x = b'x' * (100 << 20); time.sleep(2)"
    job = submit("64M", "sh", "-c", f'{wrapper} "$0" -c "$1" &', sys.executable, worker)
    assert outcome(job) == "exited with code 0"
    assert cells(job, "STATE", "GRANT", "RETRIES") == ["done", "128M", "1"]


@case()
def a_job_says_so_exactly_if_its_work_was_killed():
    serve("6G")
    ways = ["{} &", "nohup {} &", "setsid -f {}", "(timeout 99 {} &)", "(trap '' TERM; {}) &", "true | {} &"]
    endings = {"exit 0": "exited with code 0", "exit 3": "exited with code 3", "kill $$": "was killed by signal 15"}
    jobs = []
    for way, ending, seconds in itertools.product(ways, endings, [0, 2, 60]):
        script = way.format(f"sh -c 'sleep {seconds}; echo finished'") + "\n" + ending
        jobs.append((submit("32M", "sh", "-c", script), script, ending, seconds < 5))
    for job, script, ending, is_in_time in jobs:
        assert outcome(job) == endings[ending] + ("" if is_in_time else KILLED), (script, outcome(job))
        assert ("finished" in read(f"memq-{job}.out")) == is_in_time, script
        assert listed(job)["STATE"] == ("done" if is_in_time and ending == "exit 0" else "error"), script


@case(cause=["cancel", "shutdown"])
def a_stop_gives_work_in_the_background_five_seconds_of_its_own(cause):
    daemon = serve("6G")
    job = submit("16M", "sh", "-c", "trap '' TERM; sleep 60 & echo $!")
    time.sleep(1.5)
    worker = int(read(f"memq-{job}.out"))
    start = time.monotonic()
    if cause == "cancel":
        memq("cancel", job)
    else:
        daemon.terminate()
    wait_until(lambda: not is_alive(worker), "the work is killed", 8)
    assert time.monotonic() - start >= 5
    if cause == "cancel":
        assert outcome(job) == "was canceled"
    else:
        daemon.wait()
