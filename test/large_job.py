#!/usr/bin/env python3
"""Runs a job that takes long to measure, beside a client and a job that overruns."""
import os
import sys
import time

sys.dont_write_bytecode = True
from queue_harness import case, is_alive, listed, log, memq, outcome, read, serve, submit_python, wait_until

LARGE = """
x = fill(4096)
workers = start_workers(48, lambda: time.sleep(30))
open("forked", "w").close()
for pid in workers: os.waitpid(pid, 0)
"""

# These write down when they have taken their memory. The second one shares some of its own.
NOTE = "(print(os.getpid(), time.monotonic(), flush=True), time.sleep(60))"
OVERRUNS = [
    f"x = fill(100); {NOTE}",
    f"x = fill(35); run_workers(1, lambda: (rewrite(x), {NOTE}))",
]


def expect_a_prompt_stop(script):
    job = submit_python("64M", script)
    wait_until(lambda: f"overrun job={job} " in log(), "the small job overruns")
    # It may have been killed before it could write.
    for pid, taken in [line.split() for line in read(f"memq-{job}.out").splitlines()[:1]]:
        wait_until(lambda: not is_alive(pid), "the small job is stopped")
        assert time.monotonic() - float(taken) < 1
    memq("cancel", job)


@case()
def a_large_job_holds_up_nobody():
    serve("6G")
    large = submit_python("5G", LARGE)
    wait_until(lambda: os.path.exists("forked") or "overrun" in log(), "the workers have started", 120)
    assert "overrun" not in log(), log()
    for script in OVERRUNS * 4:
        expect_a_prompt_stop(script)
        for _ in range(10):
            start = time.monotonic()
            memq("list")
            assert time.monotonic() - start < 1
            time.sleep(0.1)
    wait_until(lambda: listed(large)["STATE"] != "running", "the large job ends", 60)
    assert outcome(large) == "exited with code 0" and listed(large)["RETRIES"] == "0"
