#!/usr/bin/env python3
"""Runs real jobs that overrun, and whose processes would act on one another's deaths."""
import os
import sys

sys.dont_write_bytecode = True
from queue_harness import listed, outcome, read, serving, submit

# It only names its result once its input has ended, so it's safe to kill and to run again.
PIPELINE = """
[ -e result ] && exit
produce() {
  echo half
  for i in $(seq 300); do sleep 3 >/dev/null & done
  "$0" -c 'import time; x = b"x" * (400 << 20); time.sleep(2)' >/dev/null
  wait; echo rest
}
produce | $1 sh -c 'cat > part && mv part result'
"""


def a_retry_never_finds_half_a_result(wrapper):
    with serving("2G"):
        job = submit("300M", "bash", "-c", PIPELINE, sys.executable, wrapper)
        assert outcome(job, 60) == "exited with code 0"
        assert [listed(job)[column] for column in ["STATE", "GRANT", "RETRIES"]] == ["done", "600M", "1"]
        assert read("result") == "half\nrest\n", wrapper
    os.remove("result")


# Give a number to run each case that often.
for _ in range(int(sys.argv[1]) if sys.argv[1:] else 2):
    for wrapper in ["timeout 60", "setsid -w"]:
        a_retry_never_finds_half_a_result(wrapper)
