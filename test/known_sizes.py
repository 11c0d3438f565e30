#!/usr/bin/env python3
"""Runs real jobs for which the sizes in /proc are easy to misread."""
import os
import sys

sys.dont_write_bytecode = True
from queue_harness import listed, outcome, peak_megabytes, read, serving, submit_python

SIX_VIEWS = "views = read_views(temporary_file(100), 6, READ_ONLY); "

# It says how many megabytes it has filled.
GROWING_FILE = """
file = os.memfd_create("heap"); os.ftruncate(file, 2000 << 20)
views = [mmap.mmap(file, 0) for _ in range(int(sys.argv[1]))]
for done in range(2000):
    for view in views: view[done << 20:(done + 1) << 20:4096] = b"x" * 256
    print(done + 1, flush=True)
    time.sleep(1 / 170)
"""

# Six processes, each a fork of the one before, take 200M each.
CHAIN = """
def files(): return map_file(200, WRITABLE)
def huge_pages(): return fill_huge_pages(200)
def still(): time.sleep(8)
def busy(): repeat_for(8, lambda: None)
take, hold = [globals()[name] for name in sys.argv[1:]]
def work(depth):
    if depth < 6 and os.fork() == 0: work(depth + 1); os._exit(0)
    memory = take(); hold()
    if depth < 6: os.wait()
work(1)
"""

# The workers share 200M, and have as many page faults as if each had made it.
BUSY_WORKERS = """
import ctypes
def leave_busy_workers():
    data = fill(200)
    for _ in range(3):
        if os.fork() == 0:
            for _ in range(300): fill(1).close()
            time.sleep(3); os._exit(0)
"""
RESETS_ITS_PEAK = 'leave_busy_workers(); open("/proc/self/clear_refs", "w").write("5"); time.sleep(5)'
ADOPTS_ORPHANS = "ctypes.CDLL(None).prctl(36, 1); time.sleep(5) if os.fork() else leave_busy_workers()"


def run(grant, script, *arguments):
    """Returns the job's state and its peak in megabytes, under a budget that allows no retry."""
    if os.path.exists("memq-1.out"):
        os.remove("memq-1.out")
    with serving(grant):
        job = submit_python(grant, script, *arguments)
        outcome(job, 60)
        assert "error: can't" not in read("log"), read("log")
        return listed(job)["STATE"], peak_megabytes(job)


def expect(result, state, least, most):
    assert result[0] == state and least <= result[1] <= most, (result, read("memq-1.out")[-500:])


def a_file_that_is_mapped_six_times_counts_once():
    expect(run("300M", SIX_VIEWS + "time.sleep(3)"), "done", 100, 130)
    expect(run("300M", SIX_VIEWS + "x = fill(250); time.sleep(3)"), "failed", 300.1, 380)


def a_file_that_grows_is_stopped_at_its_grant(views):
    expect(run("300M", GROWING_FILE, views), "failed", 300.1, 600)
    filled = int(read("memq-1.out").split()[-1])
    assert 280 <= filled <= 600, (views, filled)


def workers_that_fork_workers_add_up(kind):
    for hold in ["still", "busy"]:
        expect(run("700M", CHAIN, kind, hold), "failed", 700.1, 1.2 * 1024)
    expect(run("2G", CHAIN, kind, "still"), "done", 1.2 * 1024, 1.2 * 1024)


def workers_share_memory_that_their_parent_shows_no_sign_of(parent):
    expect(run("300M", BUSY_WORKERS + parent), "done", 200, 235)


a_file_that_is_mapped_six_times_counts_once()
for views in "31":
    a_file_that_grows_is_stopped_at_its_grant(views)
for kind in ["files", "huge_pages"]:
    workers_that_fork_workers_add_up(kind)
for parent in [RESETS_ITS_PEAK, ADOPTS_ORPHANS]:
    workers_share_memory_that_their_parent_shows_no_sign_of(parent)
