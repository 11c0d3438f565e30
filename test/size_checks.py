"""How the size_*.py scripts check a job's size. A case belongs with the mistake that it would catch:

- size_counts_once.py: a page is counted twice, since it's shared, borrowed or mapped again.
- size_forgets_freed.py: a page is still counted after it has been freed or unmapped.
- size_adds_up.py: a page that the job holds is missed.

Each check takes the least and the most that the job's peak may be, in megabytes.
"""
import math

from queue_harness import cells, listed, outcome, read, serve, submit_python

# Each of these takes some megabytes, in a different kind of page.
KINDS = ["fill({})", "fill({}, mmap.MAP_SHARED)", "map_file({})", "map_thrice({})"]


def submit_alone(grant, script, *arguments):
    """Starts a daemon whose budget is just this grant, so that the job can't be retried."""
    serve(grant)
    return submit_python(grant, script, *arguments)


def expect_done(job, least=0, most=math.inf, retries=0):
    assert outcome(job, 100) == "exited with code 0", _evidence(job)
    assert cells(job, "STATE", "RETRIES") == ["done", str(retries)], _evidence(job)
    assert least <= _peak_megabytes(job) <= most, _evidence(job)


def expect_failed(job, least=0, most=math.inf):
    assert outcome(job, 100).endswith("twice that is over the budget"), _evidence(job)
    assert cells(job, "STATE", "RETRIES") == ["failed", "0"], _evidence(job)
    assert least <= _peak_megabytes(job) <= most, _evidence(job)


def _peak_megabytes(job):
    peak = listed(job)["PEAK"]
    return float(peak[:-1]) * {"M": 1, "G": 1024}[peak[-1]]


def _evidence(job):
    return outcome(job), listed(job), read(f"memq-{job}.out")[-500:]
