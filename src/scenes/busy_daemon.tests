// A daemon that has a crowd of jobs or clients still watches the others.
import exec
import net
import sim
import system { LogRecord }
import tasks
import server/scenarios { run_command, wait }
import ../daemon
import ../launch { Launch }
import ../main { listed, show_an_overrun, with_machine }
import ../protocol

with scenarios

// Each submission and each start is logged, so this makes them take a tenth of a second.
type SlowLog {}

SlowLog is Log {
  forward line, is_enabled

  fn record(self, record: LogRecord) {
    Sim.delay(100)
    Log.record(record)
  }
}

// Runs a scene beside a slow daemon, whose job 1 has a grant of 1M and whose job 2 has the rest.
fn with_slow_queue(scene: fn()) {
  with_machine(() => {
    tasks.cancel_when(
      () => {
        wait(1s)
        for grant in ["1M", "1023M"] { _ = run_command("submit -g {grant} long") }
        scene()
      },
      () => with Log = SlowLog {} {
        daemon.serve("/run/memq", 1 << 20) catch e { panic("{e}") }
      },
    )
  })
}

// Job 1 overruns just as a crowd arrives. The test can't read the clock while the daemon is busy,
// so it counts the slow lines that come before the kill.
fn expect_a_prompt_kill(release_crowd: fn()) {
  show_an_overrun()
  earlier = Log.line.calls.size
  release_crowd()
  wait(5s)
  kill = ProcessControl.signal_exact.calls[0]
  lines = Log.line.calls[earlier..]
  expect lines.size > 20 and lines.count(line => line.start_index < kill.start_index) <= 3
}

// Cancels job 2, which lets in a job with a limit of 1s, and then a crowd that takes 3s to start.
fn start_ahead_of_a_crowd(command: Str) {
  _ = run_command("submit -g 1M -t 1s {command}")
  for _ in 0..30 { _ = run_command("submit -g 1M long") }
  _ = run_command("cancel 2")
  wait(10s)
}

test "an overrun doesn't wait for a crowd of jobs to start" {
  with_slow_queue(() => {
    for _ in 0..30 { _ = run_command("submit -g 1M long") }
    _ = run_command("cancel 2")
    while Exec.calls.size < 3 { wait(10ms) }
    expect_a_prompt_kill(() => {})
  })
}

test "an overrun doesn't wait for a crowd of clients to be answered" {
  with_slow_queue(() => {
    request =
      protocol.encode_request(:submit(1024, Launch { words: ["long"], folder: "/work" }, none))
    clients = List.filled_by(20, _ => net.connect_at(protocol.socket_in("/run/memq")))
    for each in clients { each.add(request) }
    wait(1s)
    expect_a_prompt_kill(() => for each in clients { _ = Net.shutdown(each) })
  })
}

test "a limit doesn't wait for a crowd of jobs to start" {
  with_slow_queue(() => {
    start_ahead_of_a_crowd("long")
    expect listed(3).state == "timeout" and Exec.calls.size == 33
    stop = Exec.signal.calls.filter(call => call.args.kind == :term)[1]
    expect Exec.spawn.calls.count(start => start.start_index < stop.start_index) <= 3 + 11
  })
}

test "a job that exits in time is done, however slow the daemon is to start it and to notice" {
  with_slow_queue(() => {
    start_ahead_of_a_crowd("sleep 990ms")
    expect listed(3).state == "done"
  })
}
