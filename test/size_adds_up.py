#!/usr/bin/env python3
"""Runs real jobs whose pages could be missed. size_checks.py says where other cases go."""
import sys

sys.dont_write_bytecode = True
from queue_harness import case, listed, log, memq, outcome, read, serve, submit_python, wait_until
from size_checks import KINDS, expect_done, expect_failed, submit_alone


@case()
def memory_that_workers_rewrite_is_their_own():
    serve("6G")
    job = submit_python("200M", "x = fill(100); run_workers(4, lambda: (rewrite(x), time.sleep(3)))")
    expect_done(job, 500, 600, retries=2)
    assert listed(job)["GRANT"] == "800M"


@case()
def memory_is_seen_after_the_first_thread_exits():
    script = """
import ctypes, threading
def balloon():
    time.sleep(0.5); x = b"x" * (150 << 20); time.sleep(20)
threading.Thread(target=balloon).start()
ctypes.CDLL(None).pthread_exit(None)
"""
    expect_failed(submit_alone("130M", script))


@case()
def a_file_that_is_mapped_six_times_adds_to_other_memory():
    script = "views = read_views(temporary_file(100), 6, READ_ONLY); x = fill(250); time.sleep(3)"
    expect_failed(submit_alone("300M", script), 300.1, 380)


@case(views=["3", "1"])
def a_file_that_grows_is_stopped_at_its_grant(views):
    # It says how many megabytes it has filled.
    script = """
file = os.memfd_create("heap"); os.ftruncate(file, 2000 << 20)
views = [mmap.mmap(file, 0) for _ in range(int(sys.argv[1]))]
for done in range(2000):
    for view in views: view[done << 20:(done + 1) << 20:4096] = b"x" * 256
    print(done + 1, flush=True)
    time.sleep(1 / 170)
"""
    expect_failed(submit_alone("300M", script, views), 300.1, 600)
    filled = int(read("memq-1.out").split()[-1])
    assert 280 <= filled <= 600, filled


@case()
def files_that_workers_are_still_reading_add_up():
    script = """
def work():
    memory = view_of(temporary_file(100))
    for at in range(0, len(memory), 64 << 10): memory[at]; time.sleep(0.002)
run_workers(4, work)
"""
    expect_failed(submit_alone("170M", script))


# Six processes, each a fork of the one before, take 200M each.
CHAIN = """
def work(depth):
    if depth < 6 and os.fork() == 0: work(depth + 1); os._exit(0)
    memory = {taking}; {holding}
    if depth < 6: os.wait()
work(1)
"""
CHAIN_TAKING = ["map_file(200, WRITABLE)", "fill_huge_pages(200)"]


@case(taking=CHAIN_TAKING, holding=["time.sleep(8)", "repeat_for(8, lambda: None)"])
def workers_that_fork_workers_are_stopped(taking, holding):
    expect_failed(submit_alone("700M", CHAIN.format(taking=taking, holding=holding)), 700.1, 1.2 * 1024)


@case(taking=CHAIN_TAKING)
def workers_that_fork_workers_have_their_whole_peak(taking):
    expect_done(submit_alone("2G", CHAIN.format(taking=taking, holding="time.sleep(8)")), 1.2 * 1024, 1.2 * 1024)


# Each of these has three holders, which take 60M each and then call `hold`.
SPREADING = [
    *(f"run_workers(3, lambda: ({kind.format(60)}, hold()))" for kind in KINDS),
    "x = fill(60); start_workers(2, lambda: (rewrite(x), hold())); hold()",
    "x = fill(60); start_workers(1, hold); rewrite(x); start_workers(1, hold); rewrite(x); hold()",
    "x = fill(60); n = len(sys.argv)\n"
    "if n < 3: start_workers(1, lambda: os.execv(sys.executable, sys.orig_argv + ['again']))\nhold()",
]


# On a busy machine it can take many readings to find each holder between its forks.
@case(spreading=SPREADING, holding=["time.sleep(20)", "churn(lambda: time.sleep(0.02), 90)"])
def memory_that_is_spread_out_adds_up(spreading, holding):
    expect_failed(submit_alone("170M", f"def hold(): {holding}\n{spreading}"), most=240)


# In each of these, no worker lasts from one poll to the next.
BRIEF_FORKS = "run_workers(3, lambda: repeat_for(8, lambda: run_workers(1, lambda: (fill(100), time.sleep(0.05)))))"
BRIEF_POOL = """
import multiprocessing
def work(_):
    x = mmap.mmap(-1, 100 << 20, mmap.MAP_PRIVATE)
    x.madvise(mmap.{})
    for at in range(0, len(x), 4096): x[at] = 1
    time.sleep(0.05)
multiprocessing.get_context("fork").Pool(3, maxtasksperchild=1).map(work, range(1000), 1)
"""


@case(script=[BRIEF_FORKS, BRIEF_POOL.format("MADV_NOHUGEPAGE"), BRIEF_POOL.format("MADV_HUGEPAGE")])
def memory_that_brief_workers_take_counts(script):
    serve("6G")
    job = submit_python("64M", script)
    wait_until(lambda: f"requeued job={job} " in log(), "it overruns", 8)
    memq("cancel", job)
    assert outcome(job) == "was canceled"


@case()
def memory_that_brief_workers_rewrite_counts():
    # Each worker's size stays that of its parent, while its pages turn into copies.
    script = """
import multiprocessing
x = bytearray(b"x") * (100 << 20)
def work(_):
    for at in range(0, 30 << 20, 4096): x[at] = 1
    time.sleep(0.05)
multiprocessing.get_context("fork").Pool(3, maxtasksperchild=1).map(work, range(1000), 1)
"""
    expect_failed(submit_alone("150M", script))
