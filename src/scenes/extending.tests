// Giving a job more time.
import exec
import tasks
import server/scenarios { CommandResult, run_command, wait }
import ../main { Row, listed, refusal, running_jobs, with_long_jobs, with_queue }

with scenarios

fn new_limit(id: Int, limit: Str) -> CommandResult {
  CommandResult { stdout: "job {id} now has a limit of {limit}\n" }
}

test "a job that's extended carries on to its end, however late that's asked, and it's logged" {
  with_queue(queue => {
    _ = run_command("submit -g 1G -t 2s sleep 4s")
    wait(each(0s, 1990ms))
    expect run_command("extend 1 3s") == new_limit(1, "0:00:05")
    wait(1m)
    expect listed(1) is Row {
      state: "done",
      grant: "1G",
      peak: "-",
      retries: "0",
      time: "0:00:04",
      limit: "0:00:05",
      ..,
    }

    expect Exec.signals.is_empty() and Exec.calls.size == 1
    expect queue.stderr()
      .lines()
      .has("info: extended job=1 grant_kb=1048576 peak_kb=0 retries=0 limit_s=5")
  })
}

test "extensions add up, and the new limit counts from the attempt's start" {
  with_long_jobs(["1G -t 2s"], _ => {
    wait(1s)
    for limit in ["0:00:03", "0:00:04"] { expect run_command("extend 1 1s") == new_limit(1, limit) }
    wait(2990ms)
    expect Exec.signals.is_empty()
    wait(20ms)
    expect Exec.signals.has(:term)
    wait(1s)
    expect run_command("why 1").stdout == "job 1 ran out of its time limit of 0:00:04\n"
    expect run_command("extend 1 1m") == refusal("that job has already ended")
  })
}

test "extensions that are asked for at once all count" {
  with_long_jobs(["1G -t 1h"], _ => {
    answers = simulate(only: [], () => tasks.map_index(3, _ => run_command("extend 1 1h").stdout))
    expect answers.sorted() == [2, 3, 4].map(hours => new_limit(1, "{hours}:00:00").stdout)
  })
}

test "an extension moves the reserved start, and the waiting jobs are tried again" {
  with_long_jobs(["10G -t 60s", "16G", "4G -t 90s"], _ => {
    expect running_jobs() == ["1"]
    expect run_command("extend 1 1m") == new_limit(1, "0:02:00")
    expect running_jobs() == ["1", "3"]
    expect run_command("why 2").stdout
      == "job 2 is waiting: it needs 16G, and only 2G of 16G is free, so it's due to start within 0:02:05\n"
  })
}

test "a job that has passed is told if more time could delay the first in line" {
  with_long_jobs(["10G -t 60s", "16G", "4G -t 30s"], _ => {
    expect run_command("extend 3 1m")
      == refusal("that job passed job 2, and that much more time could delay it")
    expect run_command("extend 3 20s") == new_limit(3, "0:00:50")
    wait(66s)
    expect running_jobs() == ["2"]
  })
}

test "a waiting job keeps its place when it's extended" {
  with_long_jobs(["16G -t 1h", "16G -t 1h", "16G -t 1h"], _ => {
    expect run_command("extend 2 30m") == new_limit(2, "1:30:00")
    _ = run_command("cancel 1")
    wait(1s)
    expect running_jobs() == ["2"] and listed(2).limit == "1:30:00"
    expect listed(3).state == "waiting" and listed(3).limit == "1:00:00"
  })
}

test "a limit can be extended up to 365 days, by a time that's written as for --time" {
  with_long_jobs(["1G -t 364d"], _ => {
    expect run_command("extend 1 2d") == refusal("a limit can't be over 365d")
    expect listed(1).limit == "8736:00:00"
    expect run_command("extend 1 1d") == new_limit(1, "8760:00:00")
    for time in ["0s", "30", "1.5h", "366d", "-1s", "1s 1s", ""] {
      expect run_command("extend 1 {time}".trim()).exit_code == 2
    }

    expect run_command("--help").stdout.contains("extend JOB TIME")
  })
}

test "a job can't be extended if it has no limit, is stopping or doesn't exist" {
  with_long_jobs(["1G"], _ => {
    _ = run_command("submit -g 1G -t 1s deaf")
    wait(2s)
    expect run_command("extend 1 1h") == refusal("that job has no time limit")
    expect run_command("extend 2 1h") == refusal("that job is already stopping")
    expect run_command("extend 3 1h") == refusal("there's no such job")
    wait(4300ms)
    expect listed(1).state == "running" and listed(1).limit == "-"
    expect listed(2) is Row {
      state: "timeout",
      grant: "1G",
      peak: "-",
      retries: "0",
      time: "0:00:06",
      limit: "0:00:01",
      ..,
    }
  })
}
