#!/usr/bin/env python3
"""Runs real jobs whose processes share their memory."""
import sys

sys.dont_write_bytecode = True
from queue_harness import listed, memq, outcome, peak_megabytes, read, serving, submit_python, wait_until


def expect_done(job, grant, retries):
    assert outcome(job) == "exited with code 0", (outcome(job), read(f"memq-{job}.out"))
    assert [listed(job)[column] for column in ["STATE", "GRANT", "RETRIES"]] == ["done", grant, retries]


def memory_that_workers_only_read_counts_once():
    job = submit_python("400M", "x = fill(200); run_workers(8, lambda: (read_all(x), time.sleep(3)))")
    expect_done(job, "400M", "0")
    assert 200 <= peak_megabytes(job) <= 300


def memory_that_workers_rewrite_is_their_own():
    job = submit_python("200M", "x = fill(100); run_workers(4, lambda: (rewrite(x), time.sleep(3)))")
    expect_done(job, "800M", "2")
    assert 500 <= peak_megabytes(job) <= 600


def memory_that_brief_workers_have_freed_does_not_count():
    script = "x = fill(300); repeat_for(8, lambda: run_workers(1, lambda: repeat_for(0.15, lambda: fill(40))))"
    expect_done(submit_python("400M", script), "400M", "0")


def memory_that_brief_workers_take_counts():
    worker = "lambda: (fill(100), time.sleep(0.05))"
    job = submit_python("64M", f"run_workers(3, lambda: repeat_for(8, lambda: run_workers(1, {worker})))")
    wait_until(lambda: f"requeued job={job} " in read("log"), "it overruns", 8)
    memq("cancel", job)


for case in [
    memory_that_workers_only_read_counts_once,
    memory_that_workers_rewrite_is_their_own,
    memory_that_brief_workers_have_freed_does_not_count,
    memory_that_brief_workers_take_counts,
]:
    with serving("6G"):
        case()
