"""Helpers for the scripts that run the built program with real jobs.

Each case is a function that's marked with `@case()`, and starts its own daemon with `serve`.
"""
import itertools
import os
import subprocess
import sys
import time

PROGRAM = os.environ["PROGRAM"]
os.environ["MEMQ_DIR"] = "queue"

_folders = (f"case-{number}" for number in itertools.count(1))
_daemons = []


def case(**choices):
    """Runs the function at once, with each combination of these choices for its parameters.

    Each run has an empty folder of its own, and its daemon is stopped when it ends.
    """

    def run(function):
        for values in itertools.product(*choices.values()):
            arguments = dict(zip(choices, values))
            print(function.__name__, arguments or "", flush=True)
            _run_in_new_folder(function, arguments)

    return run


def _run_in_new_folder(function, arguments):
    folder = next(_folders)
    os.mkdir(folder)
    os.chdir(folder)
    try:
        function(**arguments)
        # It has to read /proc without trouble, though a signal that stops it may cut a read short.
        if _daemons and _daemons[-1].poll() is None:
            assert "error: can't" not in log(), log()
    finally:
        while _daemons:
            stop(_daemons.pop())
        os.chdir("..")


def serve(budget="1G", **options):
    """Starts a daemon, and returns it once it answers. The options are those of subprocess.Popen.

    Unless they give it another `stderr`, it writes to the file that `log` reads.
    """
    with open("log", "w") as file:
        daemon = subprocess.Popen([PROGRAM, "serve", "--budget", budget], **{"stderr": file, **options})
    _daemons.append(daemon)
    wait_until(lambda: subprocess.run([PROGRAM, "list"], capture_output=True).returncode == 0, "the daemon answers")
    return daemon


def stop(daemon):
    daemon.terminate()
    daemon.wait()


def memq(*arguments, code=0, **options):
    result = subprocess.run([PROGRAM, *arguments], capture_output=True, text=True, **options)
    assert result.returncode == code, (arguments[:4], result.returncode, result.stderr)
    return result.stdout if code == 0 else result.stderr


def submit(grant, *command, **options):
    return memq("submit", "--grant", grant, *command, **options).strip()


def submit_python(grant, script, *arguments):
    """Submits a script that can call the functions in job_tools.py."""
    tools = read(os.path.join(os.path.dirname(__file__), "job_tools.py"))
    return submit(grant, sys.executable, "-c", tools + script, *arguments)


def read(name):
    with open(name) as file:
        return file.read()


def log():
    return read("log")


def wait_until(condition, what, seconds=30):
    deadline = time.monotonic() + seconds
    while not condition():
        assert time.monotonic() < deadline, f"gave up waiting until {what}\n{log()[-2000:]}"
        time.sleep(0.05)


def outcome(job, seconds=30):
    """Waits for the job to end, and returns what `memq why` says of it."""
    wait_until(lambda: not memq("why", job).startswith(f"job {job} is "), f"job {job} ends", seconds)
    return memq("why", job).strip().removeprefix(f"job {job} ")


def listed(job):
    """Returns the job's row of the list, by the names of its columns."""
    rows = [line.split(None, 8) for line in memq("list", "--all").splitlines()[1:]]
    return dict(zip(rows[0], rows[int(job)]))


def cells(job, *columns):
    row = listed(job)
    return [row[column] for column in columns]


def is_alive(pid):
    try:
        return read(f"/proc/{pid}/stat").rpartition(")")[2].split()[0] != "Z"
    except (FileNotFoundError, ProcessLookupError):
        return False
