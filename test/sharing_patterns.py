#!/usr/bin/env python3
"""Runs real jobs that hold a known amount of memory, in many ways, and checks their sizes."""
import itertools
import sys

sys.dont_write_bytecode = True
from queue_harness import outcome, peak_megabytes, read, serving, submit_python

KINDS = ["fill({})", "fill({}, mmap.MAP_SHARED)", "map_file({})", "map_thrice({})"]

# Each of these shares x, and takes next to nothing else.
SHARING = [
    "run_workers(4, lambda: (read_all(x), rest()))",
    "run_workers(2, lambda: run_workers(2, lambda: (read_all(x), rest())))",
    "churn(lambda: None)",
    "churn(lambda: read_all(x))",
    "churn(lambda: (read_all(x), x.close(), time.sleep(0.005)))",
    "churn(lambda: os.execvp('true', ['true']))",
    "spawn_slowly()",
    "run_workers(1, lambda: (read_all(x), spawn_slowly()))",
    # The parent lets go of x, and the workers have as many page faults as if they had made it.
    *(
        f"start_workers(3, lambda: (read_all(x), [fill(1).close() for _ in range(150)], rest())); time.sleep(0.3); {then}"
        for then in ["x.close(); rest()", "os.execvp('sleep', ['sleep', '1.5'])", "os._exit(0)"]
    ),
]

# Each of these has three holders, which take 60M each and then call `hold`.
SPREADING = [
    *(f"run_workers(3, lambda: ({kind.format(60)}, hold()))" for kind in KINDS),
    "x = fill(60); start_workers(2, lambda: (rewrite(x), hold())); hold()",
    "x = fill(60); start_workers(1, hold); rewrite(x); start_workers(1, hold); rewrite(x); hold()",
    "x = fill(60); n = len(sys.argv)\n"
    "if n < 3: start_workers(1, lambda: os.execv(sys.executable, sys.orig_argv + ['again']))\nhold()",
]
# On a busy machine it can take many readings to find each holder between its forks.
HOLDING = ["time.sleep(20)", "churn(lambda: time.sleep(0.02), 90)"]


def shared_memory_counts_once():
    scripts = [f"x = {kind.format(100)}; {sharing}" for kind, sharing in itertools.product(KINDS, SHARING)]
    jobs = {submit_python("150M", script): script for script in scripts}
    for job, script in jobs.items():
        assert outcome(job) == "exited with code 0", (script, outcome(job), read(f"memq-{job}.out"))
        assert 100 <= peak_megabytes(job) <= 150, (script, peak_megabytes(job))


def a_file_that_workers_keep_mapping_counts_once():
    script = """
file = temporary_file(200)
run_workers(3, lambda: repeat_for(5, lambda: read_all(view_of(file))))
"""
    job = submit_python("250M", script)
    assert outcome(job) == "exited with code 0", outcome(job)


def views_that_come_and_go_count_once():
    script = """
file = temporary_file(100)
def work():
    views = read_views(file, 4)
    time.sleep(0.01)
repeat_for(5, work)
"""
    job = submit_python("150M", script)
    assert outcome(job) == "exited with code 0", outcome(job)


def files_that_workers_are_still_reading_add_up():
    script = """
def work():
    memory = view_of(temporary_file(100))
    for at in range(0, len(memory), 64 << 10): memory[at]; time.sleep(0.002)
run_workers(4, work)
"""
    assert outcome(submit_python("170M", script)).startswith("failed ")


def memory_that_is_spread_out_adds_up():
    for spreading, holding in itertools.product(SPREADING, HOLDING):
        job = submit_python("170M", f"def hold(): {holding}\n{spreading}")
        assert outcome(job, 100).startswith("failed "), (spreading, holding, outcome(job), read(f"memq-{job}.out"))
        assert peak_megabytes(job) <= 240, (spreading, holding, peak_megabytes(job))


for case, budget in [
    (shared_memory_counts_once, "450M"),
    (a_file_that_workers_keep_mapping_counts_once, "250M"),
    (views_that_come_and_go_count_once, "150M"),
    (files_that_workers_are_still_reading_add_up, "170M"),
    (memory_that_is_spread_out_adds_up, "170M"),
]:
    with serving(budget):
        case()
        assert "error: can't" not in read("log"), read("log")
