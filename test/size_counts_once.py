#!/usr/bin/env python3
"""Runs real jobs whose pages could be counted twice. size_checks.py says where other cases go."""
import itertools
import sys

sys.dont_write_bytecode = True
from queue_harness import case, serve, submit_python
from size_checks import KINDS, expect_done, submit_alone


@case()
def memory_that_workers_only_read_counts_once():
    job = submit_alone("400M", "x = fill(200); run_workers(8, lambda: (read_all(x), time.sleep(3)))")
    expect_done(job, 200, 300)


@case()
def a_file_that_is_mapped_six_times_counts_once():
    job = submit_alone("300M", "views = read_views(temporary_file(100), 6, READ_ONLY); time.sleep(3)")
    expect_done(job, 100, 130)


@case()
def running_small_commands_does_not_double_a_jobs_size():
    script = "import subprocess; x = b'x' * (100 << 20); repeat_for(3, lambda: subprocess.run(['true']))"
    expect_done(submit_alone("180M", script))


# The workers share 200M, and have as many page faults as if each had made it.
BUSY_WORKERS = """
import ctypes
def leave_busy_workers():
    data = fill(200)
    for _ in range(3):
        if os.fork() == 0:
            for _ in range(300): fill(1).close()
            time.sleep(3); os._exit(0)
"""
RESETS_ITS_PEAK = 'leave_busy_workers(); open("/proc/self/clear_refs", "w").write("5"); time.sleep(5)'
ADOPTS_ORPHANS = "ctypes.CDLL(None).prctl(36, 1); time.sleep(5) if os.fork() else leave_busy_workers()"


@case(parent=[RESETS_ITS_PEAK, ADOPTS_ORPHANS])
def workers_share_memory_that_their_parent_shows_no_sign_of(parent):
    expect_done(submit_alone("300M", BUSY_WORKERS + parent), 200, 235)


# Each of these shares x, and takes next to nothing else.
SHARING = [
    "run_workers(4, lambda: (read_all(x), rest()))",
    "run_workers(2, lambda: run_workers(2, lambda: (read_all(x), rest())))",
    "churn(lambda: None)",
    "churn(lambda: read_all(x))",
    "churn(lambda: (read_all(x), x.close(), time.sleep(0.005)))",
    "churn(lambda: os.execvp('true', ['true']))",
    "spawn_slowly()",
    "run_workers(1, lambda: (read_all(x), spawn_slowly()))",
    # The parent lets go of x, and the workers have as many page faults as if they had made it.
    *(
        f"start_workers(3, lambda: (read_all(x), [fill(1).close() for _ in range(150)], rest())); time.sleep(0.3); {then}"
        for then in ["x.close(); rest()", "os.execvp('sleep', ['sleep', '1.5'])", "os._exit(0)"]
    ),
]


@case()
def each_kind_of_memory_counts_once_however_it_is_shared():
    serve("450M")  # The jobs run three at a time.
    scripts = [f"x = {kind.format(100)}; {sharing}" for kind, sharing in itertools.product(KINDS, SHARING)]
    jobs = {submit_python("150M", script): script for script in scripts}
    for job, script in jobs.items():
        print(script)
        expect_done(job, 100, 150)
