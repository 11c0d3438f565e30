// Time limits, and the passing that they allow.
import exec
import server/scenarios { run_command, wait }
import ../fake_proc { hide }
import ../main {
  Row, expect_an_overrun_is_killed, first_leader, listed, running_jobs, start_deaf_job,
  with_long_jobs, with_queue,
}

with scenarios

test "a time limit has to be one whole number and a unit, and is listed" {
  with_queue(_ => {
    for limit in ["0s", "90", "1.5h", "1h30m", "366d"] {
      expect run_command("submit -g 1M --time {limit} align").exit_code == 2
    }

    expect run_command("submit -g 1M --time 90m align").stdout == "1\n"
    expect run_command("submit -t 365d -g 1M align -t 7").stdout == "2\n"
    expect listed(1) is Row { limit: "1:30:00", command: "align", .. }
    expect listed(2) is Row { limit: "8760:00:00", command: "align -t 7", .. }
  })
}

test "a job is stopped just as it reaches its limit, and is listed as a timeout" {
  with_queue(queue => {
    wait(each(0..5) * 55ms)
    _ = run_command("submit -g 1M -t 2s align")
    wait(1990ms)
    expect Exec.signals.is_empty()
    wait(20ms)
    expect Exec.signals.has(:term)
    wait(1m)
    expect listed(1) == Row {
      job: "1",
      user: "root",
      state: "timeout",
      grant: "1M",
      peak: "-",
      retries: "0",
      time: "0:00:02",
      limit: "0:00:02",
      command: "align",
    }

    expect run_command("why 1").stdout == "job 1 ran out of its time limit of 0:00:02\n"
    expect queue.stderr().lines().last_items(2) == [
      "warn: ran out of time job=1 grant_kb=1024 peak_kb=0 retries=0 limit_s=2",
      "error: timeout job=1 grant_kb=1024 peak_kb=0 retries=0 limit_s=2",
    ]
  })
}

test "a job that exits just before its limit is done" {
  with_queue(_ => {
    wait(each(0..5) * 55ms)
    _ = run_command("submit -g 1M -t 2s sleep 1990ms")
    wait(1m)
    expect listed(1).state == "done" and Exec.signals.is_empty()
  })
}

test "a job that's out of time keeps its grant for 5 seconds more, which a cancel doesn't extend" {
  with_queue(_ => {
    start_deaf_job(limit: "2s")
    wait(4s)
    expect run_command("why 1").stdout
      == "job 1 is stopping: it ran out of time, and its processes haven't all exited\n"
    is_canceled = each(false, true)
    if is_canceled { _ = run_command("cancel 1") }
    wait(2900ms)
    expect not Exec.signals.has(:kill) and run_command("list").stdout.starts_with("1023M free")
    wait(400ms)
    expect listed(1).state == if is_canceled { "canceled" } else { "timeout" }
  })
}

test "a job that's canceled just before its limit is listed as canceled" {
  with_queue(queue => {
    start_deaf_job(limit: "2s")
    wait(1900ms)
    _ = run_command("cancel 1")
    wait(1m)
    expect listed(1).state == "canceled" and not queue.stderr().contains("out of time")
  })
}

test "a job that overruns after its limit is killed at once, and isn't retried" {
  with_queue(_ => {
    start_deaf_job(limit: "2s")
    wait(2010ms + each(0..5) * 930ms)
    expect_an_overrun_is_killed()
    hide(first_leader())
    wait(1m)
    expect listed(1).state == "timeout" and Exec.calls.size == 1
  })
}

test "a job that overruns first is retried, however slowly it dies, and gets its whole limit again" {
  with_queue(_ => {
    start_deaf_job(limit: "2s")
    wait(1s)
    expect_an_overrun_is_killed()
    wait(1m)
    hide(first_leader())
    while Exec.calls.size < 2 { wait(10ms) }
    wait(1980ms)
    expect listed(1).state == "running" and not Exec.signals.has(:term)
    wait(1m)
    expect listed(1)
      is Row { state: "timeout", grant: "2M", peak: "1.1M", retries: "1", time: "0:00:07", .. }
  })
}

test "short jobs pass a large one that's waiting, and each of the others is told why it can't" {
  with_long_jobs(["10G -t 60s", "16G", "4G -t 2m", "4G", "4G -t 30s", "4G -t 30s"], queue => {
    expect running_jobs() == ["1", "5"]
    expect [2, 4, 6].map(id => run_command("why {id}").stdout) == [
      "job 2 is waiting: it needs 16G, and only 2G of 16G is free, so it's due to start within 0:01:05\n",
      "job 4 is waiting: jobs start in order, and job 2 is next\n",
      "job 6 is waiting: it needs 4G, and only 2G of 16G is free\n",
    ]

    _ = run_command("cancel 5")
    wait(1s)
    expect running_jobs() == ["1", "6"]
    _ = run_command("cancel 6")
    wait(1s)
    expect running_jobs() == ["1"]
    expect run_command("why 3").stdout == "job 3 is waiting: starting it now could delay job 2\n"

    admissions = queue.stderr().lines().filter(line => line.contains("admitted"))
    expect admissions.map(line => line.ends_with(" first_in_line=2")) == [false, true, true]
  })
}
