#!/usr/bin/env python3
"""Runs real jobs that overrun, and whose processes would act on one another's deaths."""
import sys

sys.dont_write_bytecode = True
from queue_harness import case, cells, outcome, read, serve, submit

# It only names its result once its input has ended, so it's safe to kill and to run again.
PIPELINE = """
[ -e result ] && exit
produce() {
  echo half
  for i in $(seq 300); do sleep 3 >/dev/null & done
  "$0" -c 'import time; x = b"x" * (400 << 20); time.sleep(2)' >/dev/null
  wait; echo rest
}
produce | $1 sh -c 'cat > part && mv part result'
"""


# Give a number to run each case that often.
@case(wrapper=["timeout 60", "setsid -w"] * (int(sys.argv[1]) if sys.argv[1:] else 2))
def a_retry_never_finds_half_a_result(wrapper):
    serve("2G")
    job = submit("300M", "bash", "-c", PIPELINE, sys.executable, wrapper)
    assert outcome(job, 60) == "exited with code 0"
    assert cells(job, "STATE", "GRANT", "RETRIES") == ["done", "600M", "1"]
    assert read("result") == "half\nrest\n", wrapper
