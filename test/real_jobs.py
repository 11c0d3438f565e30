#!/usr/bin/env python3
"""Starts, retries and stops real jobs."""
import os
import random
import re
import signal
import sys
import time

sys.dont_write_bytecode = True
from queue_harness import case, cells, is_alive, listed, log, memq, outcome, read, serve, stop, submit, submit_python, wait_until

# Writes down any process of an earlier attempt that's still there. Then it starts three workers of
# 30M each: one in its group, one in a group of its own, and an orphan in a session of its own.
WORKERS = """
for pid in $(cat pids 2>/dev/null); do [ -d /proc/$pid ] && echo $pid >> survivors; done
echo started >> starts
work='import os, time; print(os.getpid(), flush=True); x = b"x" * (30 << 20); time.sleep(60)'
"$0" -c "$work" >> pids &
timeout 60 "$0" -c "$work" >> pids &
(setsid "$0" -c "$work" >> pids &)
wait
"""

DEAF = "trap '' TERM; setsid sleep 60 & echo $$ $! > pids.new; mv pids.new pids; wait"


def start_deaf_job():
    job = submit("64M", "sh", "-c", DEAF)
    wait_until(lambda: os.path.exists("pids"), "the job starts")
    return job, read("pids").split()


@case()
def a_job_runs_as_it_would_in_the_submitters_shell():
    # The job mustn't get a variable that only the daemon has.
    serve("256M", env={**os.environ, "ONLY_IN_DAEMON": "1"})
    os.mkdir("my data")
    variables = {**os.environ, "MEMQ_DIR": "../queue", "SAMPLE": "a b\n'c'"}
    script = 'printf "%s|" "${PWD##*/}" "$SAMPLE" "${ONLY_IN_DAEMON-unset}" "$(umask)" "$@"; echo e >&2; exit 3'
    job = submit("64M", "sh", "-c", script, "sh", "", "-g", "$x *", b"\xff",
                 cwd="my data", env=variables, umask=0o027)
    assert outcome(job) == "exited with code 3"
    with open(f"my data/memq-{job}.out", "rb") as output:
        assert output.read() == b"my data|a b\n'c'|unset|0027||-g|$x *|\xff|e\n"


@case()
def a_job_can_call_an_exported_shell_function():
    serve("256M")
    variables = {**os.environ, "BASH_FUNC_module%%": '() { echo "module $*"; }'}
    job = submit("64M", "bash", "-c", "module load samtools", env=variables)
    assert outcome(job) == "exited with code 0", read(f"memq-{job}.out")
    assert read(f"memq-{job}.out") == "module load samtools\n"


@case()
def a_job_gets_exactly_its_submitters_variables():
    serve("256M")
    # No name or value may mean anything to what starts the job, and nor may the command's name.
    draw = random.Random(1)
    pieces = [b"a", b"V", b"0", b"_", b".", b"-", b"%%", b" ", b"\n", b"'", b'"', b"\\", b"#", b"${V0}", b"\xff"]

    def text(choices, least):
        return b"".join(draw.choices(choices, k=draw.randint(least, 5)))

    shells_own = b"IFS OPTIND OLDPWD PWD PPID PS1 SHLVL ENV BASH_ENV SHELLOPTS CDPATH _ V0 -i".split()
    commands = ["cat", "./k=v", "./-"]
    for name in commands[1:]:
        os.symlink("/bin/cat", name)
    for command, count in zip(commands, [0, 40, 5000]):
        names = shells_own + [text(pieces, 1) for _ in range(count)]
        variables = {name: text(pieces + [b"=", b"/"], 0) for name in names} | {b"MEMQ_DIR": b"queue"}
        job = submit("64M", command, "/proc/self/environ", env=variables)
        assert outcome(job) == "exited with code 0", (command, outcome(job))
        with open(f"memq-{job}.out", "rb") as output:
            got = set(output.read().split(b"\0")[:-1])
        wanted = {name + b"=" + value for name, value in variables.items()}
        assert got == wanted, list(got ^ wanted)[:10]


@case()
def a_variable_with_a_slash_in_its_name_is_not_passed_on():
    serve()
    job = submit("64M", "env", env={**os.environ, "a/b": "1", "a.b": "2"})
    assert outcome(job) == "exited with code 0"
    lines = read("memq-1.out").splitlines()
    assert "a.b=2" in lines and "a/b=1" not in lines


@case()
def a_job_with_too_many_variables_cannot_start_and_frees_its_grant():
    serve()
    submit("1G", "true", env={**os.environ, **{f"v{number}": "1" for number in range(20_000)}})
    submit("1G", "true")
    assert outcome("1").startswith("couldn't start") and cells("1", "STATE", "RETRIES") == ["error", "0"]
    assert outcome("2") == "exited with code 0" and listed("2")["STATE"] == "done"


@case()
def a_job_that_cannot_start_says_why():
    serve("256M")
    assert outcome(submit("64M", "no-such-program")) == "exited with code 127"
    variables = {**os.environ, "MEMQ_DIR": f"/proc/{os.getpid()}/cwd/queue"}
    job = submit("64M", "true", cwd="/proc", env=variables)
    assert outcome(job).startswith("couldn't start: ")


@case()
def an_overrun_is_retried_twice_and_leaves_nothing_behind():
    serve("256M")
    # The last grant is 88M, which only all three workers together exceed.
    job = submit("22M", "sh", "-c", WORKERS, sys.executable)
    result = outcome(job)
    assert re.fullmatch(r"failed with a peak of [\d.]+M: it overran a grant of 88M, after 2 retries", result)
    grants = re.findall(rf"admitted job={job} grant_kb=(\d+)", log())
    assert grants == ["22528", "45056", "90112"], grants
    assert read("starts").count("started") == 3 and not os.path.exists("survivors")
    assert not any(is_alive(pid) for pid in read("pids").split())


@case()
def a_retry_with_enough_memory_finishes():
    serve("256M")
    # It waits to be killed on its first attempt.
    script = "import os, time; x = b'x' * (60 << 20); time.sleep(1 if 'requeued job=1 ' in open('log').read() else 60)"
    job = submit("50M", sys.executable, "-c", script)
    assert outcome(job) == "exited with code 0"
    assert f"finished: exited(0) job={job} grant_kb=102400" in log()


@case()
def output_is_added_to_by_a_retry_and_after_a_restart():
    daemon = serve()
    job = submit_python("64M", "print('attempt', flush=True); x = fill(100); time.sleep(2)")
    assert outcome(job) == "exited with code 0" and cells(job, "STATE", "RETRIES") == ["done", "1"]
    assert read("memq-1.out") == "attempt\nattempt\n"

    stop(daemon)
    serve()
    assert submit("64M", "echo", "again") == "1" and outcome("1") == "exited with code 0"
    assert read("memq-1.out") == "attempt\nattempt\nagain\n"


@case()
def a_job_that_has_paused_itself_keeps_its_grant_until_it_is_canceled():
    serve()
    submit("1G", "sh", "-c", "kill -STOP $$; sleep 600")
    submit("1G", "true")
    time.sleep(2)
    assert [listed(job)["STATE"] for job in "12"] == ["running", "waiting"]
    memq("cancel", "1")
    assert outcome("1", 7) == "was canceled"
    assert outcome("2") == "exited with code 0" and listed("2")["STATE"] == "done"


@case()
def a_cancel_ends_a_job_that_ignores_sigterm():
    serve("256M")
    job, pids = start_deaf_job()
    waiting = submit("256M", "true")
    assert memq("why", waiting).endswith("it needs 256M, and only 192M of 256M is free\n")
    memq("cancel", job)
    assert outcome(job) == "was canceled" and not any(is_alive(pid) for pid in pids)
    assert outcome(waiting) == "exited with code 0"


@case()
def a_job_is_cleaned_up_even_if_its_tracker_is_killed():
    serve("256M")
    job, pids = start_deaf_job()
    outcome(submit("64M", "true"))  # This takes a poll, which finds both of the job's processes.
    os.kill(int(read(f"/proc/{pids[0]}/stat").split()[3]), signal.SIGKILL)
    outcome(job)
    assert not any(is_alive(pid) for pid in pids)


@case(how=[signal.SIGKILL, signal.SIGTERM])
def no_job_outlives_the_daemon(how):
    daemon = serve("256M")
    _, pids = start_deaf_job()
    daemon.send_signal(how)
    assert daemon.wait() == (0 if how == signal.SIGTERM else -how)
    wait_until(lambda: not any(is_alive(pid) for pid in pids), "the job is gone", 10)
