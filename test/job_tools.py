"""What the scripts' jobs use to take memory and to fork."""
import mmap
import os
import sys
import time


def read_all(memory):
    return memory[::4096]


def rewrite(memory):
    memory[::4096] = b"x" * (len(memory) // 4096)
    return memory


def fill(megabytes, flags=mmap.MAP_PRIVATE):
    return rewrite(mmap.mmap(-1, megabytes << 20, flags))


def fork(work):
    pid = os.fork()
    if pid == 0:
        work()
        os._exit(0)
    return pid


def run_workers(count, work):
    for pid in [fork(work) for _ in range(count)]:
        os.waitpid(pid, 0)


def repeat_for(seconds, work):
    end = time.monotonic() + seconds
    while time.monotonic() < end:
        work()
