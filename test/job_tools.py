"""What the scripts' jobs use to take memory and to fork. submit_python puts it before each job."""
import mmap
import os
import sys
import tempfile
import time

READ_ONLY = mmap.PROT_READ
WRITABLE = mmap.PROT_READ | mmap.PROT_WRITE

_kept_views = []


def read_all(memory):
    return memory[::4096]


def rewrite(memory):
    memory[::4096] = b"x" * (len(memory) // 4096)
    return memory


def fill(megabytes, flags=mmap.MAP_PRIVATE):
    return rewrite(mmap.mmap(-1, megabytes << 20, flags))


def fill_huge_pages(megabytes):
    memory = mmap.mmap(-1, megabytes << 20, mmap.MAP_PRIVATE)
    memory.madvise(mmap.MADV_HUGEPAGE)
    return rewrite(memory)


def temporary_file(megabytes):
    file = tempfile.TemporaryFile(dir=".")
    file.truncate(megabytes << 20)
    return file


def view_of(file, access=WRITABLE):
    """Maps all of the file. Its pages only become resident as they're touched."""
    return mmap.mmap(file.fileno(), 0, prot=access)


def read_views(file, count, access=WRITABLE):
    views = [view_of(file, access) for _ in range(count)]
    for view in views:
        read_all(view)
    return views


def map_file(megabytes, access=READ_ONLY):
    return read_views(temporary_file(megabytes), 1, access)[0]


def map_thrice(megabytes):
    """Returns one of three views of the same memory. The others last as long as the process."""
    file = os.memfd_create("data")
    os.ftruncate(file, megabytes << 20)
    views = [rewrite(mmap.mmap(file, 0)) for _ in range(3)]
    _kept_views.extend(views[1:])
    return views[0]


def fork(work):
    pid = os.fork()
    if pid == 0:
        work()
        os._exit(0)
    return pid


def start_workers(count, work):
    return [fork(work) for _ in range(count)]


def run_workers(count, work):
    for pid in start_workers(count, work):
        os.waitpid(pid, 0)


def repeat_for(seconds, work):
    end = time.monotonic() + seconds
    while time.monotonic() < end:
        work()


def churn(work, seconds=1.5):
    """Keeps replacing three workers."""
    repeat_for(seconds, lambda: run_workers(3, work))


def rest():
    time.sleep(1.5)


def spawn_slowly():
    """The child borrows this process's memory until the pipe that it opens has a writer."""
    pipe = f"pipe-{os.getpid()}"
    os.mkfifo(pipe)
    os.system(f"(sleep 1.5; : > {pipe}) &")
    os.posix_spawn("/bin/true", ["true"], {}, file_actions=[(os.POSIX_SPAWN_OPEN, 0, pipe, os.O_RDONLY, 0)])
