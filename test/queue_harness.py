"""Helpers for the scripts that run the built program with real jobs."""
import contextlib
import os
import subprocess
import sys
import time

PROGRAM = os.environ["PROGRAM"]
os.environ["MEMQ_DIR"] = "queue"


def memq(*arguments, code=0, **options):
    result = subprocess.run([PROGRAM, *arguments], capture_output=True, text=True, **options)
    assert result.returncode == code, (arguments[:4], result.returncode, result.stderr)
    return result.stdout if code == 0 else result.stderr


def submit(grant, *command, **options):
    return memq("submit", "--grant", grant, *command, **options).strip()


def read(name):
    with open(name) as file:
        return file.read()


def wait_until(condition, what, seconds=30):
    deadline = time.monotonic() + seconds
    while not condition():
        assert time.monotonic() < deadline, f"gave up waiting until {what}\n{read('log')[-2000:]}"
        time.sleep(0.05)


def outcome(job, seconds=30):
    wait_until(lambda: not memq("why", job).startswith(f"job {job} is "), f"job {job} ends", seconds)
    return memq("why", job).strip().removeprefix(f"job {job} ")


def listed(job):
    """Returns the job's row of the list, by the names of its columns."""
    rows = [line.split(None, 8) for line in memq("list", "--all").splitlines()[1:]]
    return dict(zip(rows[0], rows[int(job)]))


def is_alive(pid):
    try:
        return read(f"/proc/{pid}/stat").rpartition(")")[2].split()[0] != "Z"
    except (FileNotFoundError, ProcessLookupError):
        return False


@contextlib.contextmanager
def serving(budget, **options):
    with open("log", "w") as log:
        daemon = subprocess.Popen(
            [PROGRAM, "serve", "--budget", budget],
            stderr=log, env={**os.environ, "DAEMONS": "1"}, **options
        )
    try:
        wait_until(lambda: "serving" in read("log"), "the daemon is serving")
        yield daemon
    finally:
        daemon.terminate()
        daemon.wait()


def submit_python(grant, script, *arguments):
    """Submits a script that can call the functions in job_tools.py."""
    tools = read(os.path.join(os.path.dirname(__file__), "job_tools.py"))
    return submit(grant, sys.executable, "-c", tools + script, *arguments)


def peak_megabytes(job):
    peak = listed(job)["PEAK"]
    return float(peak[:-1]) * {"M": 1, "G": 1024}[peak[-1]]
