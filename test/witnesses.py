#!/usr/bin/env python3
"""Draws real jobs that overrun, in which every process tells if it sees another stop or end."""
import sys

sys.dont_write_bytecode = True
from queue_harness import case, outcome, read, serve, submit_python

WITNESSES = """
import random, select, signal, threading

notes = os.open("seen", os.O_WRONLY | os.O_CREAT | os.O_APPEND)
def tell(what): os.write(notes, f"{what}\\n".encode())

# Each pipe has one of the processes for its reader, and breaks when that one ends.
def watch(pipes):
    poller = select.poll()
    for pipe in pipes: poller.register(pipe, 0)
    poller.poll()
    tell("a pipe broke")

def watch_children():
    os.waitpid(-1, os.WUNTRACED)
    tell("a child stopped or ended")

def keep_forking():
    for _ in range(300):
        fork(lambda: watch(writers))
        time.sleep(0.003)

def take_place(place):
    if place == "group": os.setpgid(0, 0)
    if place == "session": os.setsid()
    if place == "orphan" and os.fork(): os._exit(0)

def live(number):
    for child, parent in enumerate(parents):
        if parent == number:
            pid = fork(lambda: (take_place(places[child]), live(child)))
            if places[child] == "orphan": os.waitpid(pid, 0)
    for other, reader in enumerate(readers):
        if other != number: os.close(reader)

    # It outlives a hangup, as under nohup, and the kernel wakes a stopped process to give it one.
    signal.signal(signal.SIGHUP, lambda *_: tell("a hangup came"))
    if habits[number] == "threads": threading.Thread(target=watch, args=[writers]).start()
    if habits[number] == "forks": time.sleep(0.3); keep_forking()
    if habits[number] == "waits": fork(lambda: time.sleep(60)); watch_children()
    if number == grower: time.sleep(0.5); x = fill(700); time.sleep(60)
    watch(writers)
    time.sleep(60)

draw = random.Random(int(sys.argv[1]))
count = draw.randint(4, 24)
parents = [None] + [draw.randrange(max(number - 4, 0), number) for number in range(1, count)]
places = draw.choices(["same", "group", "session", "orphan"], k=count)
habits = draw.choices(["pipes", "threads", "waits"], k=count)
grower, forker = draw.sample(range(count), 2)
habits[grower], habits[forker] = "pipes", "forks"
readers, writers = zip(*[os.pipe() for _ in range(count)])
live(0)
"""


# Give a number to draw that many jobs.
@case(seed=range(int(sys.argv[1]) if sys.argv[1:] else 16))
def no_process_sees_another_stop_or_end(seed):
    serve("500M")
    job = submit_python("500M", WITNESSES, str(seed))
    assert outcome(job).startswith("failed "), (outcome(job), read(f"memq-{job}.out"))
    assert read("seen") + read(f"memq-{job}.out") == "", set(read("seen").splitlines())
