// Canceling a job and stopping the daemon, and overruns in the grace period that follows.
import exec
import unix
import server/scenarios { run_command, wait }
import ../main { expect_an_overrun_is_killed, refusal, show_a_fork, start_deaf_job, with_queue }

with scenarios

test "waiting and running jobs can be canceled" {
  with_queue(_ => {
    for _ in 0..2 { _ = run_command("submit -g 1G align") }
    expect run_command("cancel 2").stdout == "job 2 was canceled\n"
    expect run_command("cancel 1").stdout.starts_with("job 1 is stopping")
    wait(1s)
    expect run_command("why 1").stdout == "job 1 was canceled\n" and Exec.calls.size == 1
    expect run_command("cancel 1") == refusal("that job has already ended")
    expect run_command("cancel 3") == refusal("there's no such job")
  })
}

test "SIGTERM stops the running jobs, and the log names all that were dropped" {
  with_queue(queue => {
    for program in ["align", "sort"] { _ = run_command("submit -g 1G {program}") }
    queue.signal(:term)
    expect queue.wait_for_exit(1s) == 0
    expect Exec.signals.has(:term) and Exec.calls.size == 1
    expect queue.stderr().lines().has(`warn: dropped command="align" job=1 user=0`)
    expect queue.stderr().lines().has(`warn: dropped command="sort" job=2 user=0`)
  })
}

test "the log gives all of a dropped job's command, however long it is" {
  with_queue(queue => {
    command = "align {"x".repeat(5000)}"
    _ = run_command("submit -g 1G {command}")
    queue.signal(:term)
    expect queue.wait_for_exit(1s) == 0
    expect queue.stderr().lines().has("warn: dropped command=\"{command}\" job=1 user=0")
  })
}

test "a job whose limit passes while the daemon is stopping keeps its 5 seconds, and isn't a timeout" {
  with_queue(queue => {
    start_deaf_job(limit: "2s")
    wait(1s)
    queue.signal(:term)
    wait(4900ms)
    expect not Exec.signals.has(:kill)
    expect queue.wait_for_exit(1s) == 0 and not queue.stderr().contains("out of time")
  })
}

test "a job that overruns while the daemon is stopping is killed, and isn't requeued" {
  with_queue(queue => {
    start_deaf_job()
    wait(1s)
    queue.signal(:term)
    wait(1s)
    expect_an_overrun_is_killed()
    expect queue.wait_for_exit(1s) == 0 and Exec.calls.size == 1
    expect queue.stderr().contains("overrun job=1") and not queue.stderr().contains("requeued")
  })
}

test "an overrun is killed at any point of a grace period, whatever began it" {
  with_queue(queue => {
    start_deaf_job()
    wait(1s)
    is_canceled = each(false, true)
    if is_canceled { _ = run_command("cancel 1") }
    signals: List<unix.SignalKind> = [:term, :int, :hup]
    if not is_canceled or each(false, true) { queue.signal(signals[each(0..3)]) }
    wait(each(0..6) * 930ms)
    expect_an_overrun_is_killed()
  })
}

test "close readings go on while the daemon is stopping" {
  with_queue(queue => {
    start_deaf_job()
    wait(1s)
    show_a_fork(shared: 600)
    wait(1s + each(0..5) * 55ms)
    queue.signal(:term)
    wait(1s)
    expect not Exec.signals.has(:kill)
    show_a_fork(shared: 0)
    wait(330ms)
    expect Exec.signals.has(:kill)
  })
}
