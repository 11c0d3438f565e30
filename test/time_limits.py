#!/usr/bin/env python3
"""Runs real jobs that have time limits."""
import os
import signal
import sys
import time

sys.dont_write_bytecode = True
from queue_harness import case, cells, is_alive, listed, log, memq, outcome, read, serve, submit, wait_until


@case()
def a_job_is_a_timeout_however_it_takes_sigterm():
    serve("16G")
    start = time.monotonic()
    plain, polite, deaf = [
        submit("1G", "-t", "2s", "sh", "-c", script)
        for script in ["exec sleep 600", "trap 'exit 0' TERM; sleep 600 & wait", "trap '' TERM; sleep 600"]
    ]
    assert outcome(plain) == "ran out of its time limit of 0:00:02"
    assert time.monotonic() - start >= 2
    assert cells(plain, "STATE", "RETRIES", "TIME", "LIMIT") == ["timeout", "0", "0:00:02", "0:00:02"], listed(plain)
    assert outcome(polite) == outcome(plain) and listed(polite)["STATE"] == "timeout"

    wait_until(lambda: listed(deaf)["STATE"] == "stopping", "the last job is out of time")
    assert memq("list").startswith("15G free")
    assert outcome(deaf) == outcome(plain) and time.monotonic() - start >= 7
    assert listed(deaf)["TIME"] == "0:00:07"
    assert all(f"timeout job={job} " in log() for job in [plain, polite, deaf])


@case(wrapper=["", "setsid"])
def the_limit_includes_the_leftovers_time(wrapper):
    serve("16G")
    job = submit("1G", "-t", "2s", "sh", "-c", f"{wrapper} sleep 600 & echo $!")
    assert outcome(job) == "ran out of its time limit of 0:00:02"
    assert not is_alive(int(read(f"memq-{job}.out")))


@case()
def a_job_that_ends_in_time_is_done_even_if_the_daemon_is_late():
    daemon = serve("16G")
    job = submit("1G", "-t", "2s", "sh", "-c", "touch started; until [ -e paused ]; do sleep 0.05; done")
    wait_until(lambda: os.path.exists("started"), "the job starts")
    daemon.send_signal(signal.SIGSTOP)
    open("paused", "w").close()
    time.sleep(3)
    daemon.send_signal(signal.SIGCONT)
    assert outcome(job) == "exited with code 0"
