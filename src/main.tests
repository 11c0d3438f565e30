// These tests run the real daemon and clients on a simulated machine, with fake jobs.
import bytes
import exec { Script }
import io
import net
import sim
import sockets
import system { LogRecord }
import tasks
import unix
import server/scenarios { CommandResult, HostProcess, run_command, start_command, wait }
import ./fake_proc { FakeProcessFiles, bare_fork, hide, show }
import ./launch { Launch }
import ./protocol

with scenarios

const machine_files: [(Str, [u8])] = [
  ("/proc/meminfo", ""),
  ("/etc/passwd", "root:x:0:0::/root:/bin/sh\n"),
]

// A job's fake program goes by a word of its command. Any other command takes 10 seconds.
fn register_programs() {
  programs: List<(List<Text>, Script)> = [
    ([], Script { steps: [:sleep(10s)] }),
    (["long"], Script { steps: [:sleep(1h)] }),
    (["deaf"], Script { steps: [:sleep(1h)], ignores_signals: true }),
    (["sleep", "990ms"], Script { steps: [:sleep(990ms)] }),
    (["sleep", "1990ms"], Script { steps: [:sleep(1990ms)] }),
    (["sleep", "4s"], Script { steps: [:sleep(4s)] }),
  ]
  for (words, script) in programs { Exec.register("/bin/sh", script, words) }
}

// Runs a scene on a machine that has no daemon yet.
fn with_machine(scene: fn()) {
  scenarios.run(main, autostart: false, files: machine_files, () => {
    register_programs()
    scene()
  })
}

fn with_budget(budget: Str, scene: fn(HostProcess)) {
  with_machine(() => {
    queue = start_command("serve --budget {budget}")
    wait(1s)
    scene(queue)
  })
}

// Runs a scene beside a daemon that has a budget of 1G.
fn with_queue(scene: fn(HostProcess)) { with_budget("1G", scene) }

// Runs a scene beside a daemon that has a budget of 16G, and a long job for each set of options.
fn with_long_jobs(jobs: [Str], scene: fn(HostProcess)) {
  with_budget("16G", queue => {
    for options in jobs { _ = run_command("submit -g {options} long") }
    scene(queue)
  })
}

// Starts job 1, which has a grant of 1M and ignores SIGTERM.
fn start_deaf_job(limit: Str? = none) {
  option = limit.map(each => "-t {each} ") else ""
  _ = run_command("submit -g 1M {option}deaf")
}

fn refusal(why: Str) -> CommandResult { CommandResult { exit_code: 1, stderr: "memq: {why}\n" } }

// A job's row in the list.
data Row {
  job: Text,
  user: Text,
  state: Text,
  grant: Text,
  peak: Text,
  retries: Text,
  time: Text,
  limit: Text,
  command: Text,
}

fn parse_row(line: Str) -> Row {
  words = line.words().list()
  [job, user, state, grant, peak, retries, time, limit, ..] = words else panic("a cell is missing")
  Row { job, user, state, grant, peak, retries, time, limit, command: words[8..].join(" ") }
}

fn rows() -> List<Row> { run_command("list --all").stdout.lines()[2..].map(parse_row) }

fn listed(id: Int) -> Row { rows()[id - 1] }

fn running_jobs() -> List<Text> {
  rows().filter(row => row.state == "running").map(row => row.job)
}

fn first_leader() -> Int { Exec.pid.calls[0].result else panic("job 1 has started") }

// Job 1, which has a grant of 1M, goes over it now.
fn show_an_overrun() {
  pid = first_leader()
  show(FakeProcessFiles { pid, group: pid, kilobytes: 1025 })
}

fn expect_an_overrun_is_killed() {
  expect not Exec.signals.has(:kill)
  show_an_overrun()
  wait(260ms)
  expect Exec.signals.has(:kill)
}

test "a submitted command is run with its own options" {
  with_queue(_ => {
    expect run_command("submit -g 1G align -g 7 --help") == CommandResult { stdout: "1\n" }
    wait(1s)
    expect Exec.calls.size == 1
    expect Exec.calls[0].last_items(5) == ["memq-1.out", "align", "-g", "7", "--help"]
  })
}

test "people who submit at once each get a number, and share the budget" {
  with_queue(_ => {
    numbers = simulate(only: [], () => {
      tasks.map_index(3, _ => run_command("submit -g 400M align").stdout)
    })

    expect numbers.sorted() == ["1\n", "2\n", "3\n"]
    wait(1s)
    expect Exec.calls.size == 2
    wait(20s)
    expect Exec.calls.size == 3
  })
}

test "a grant has to have a unit and to fit the budget" {
  with_queue(_ => {
    expect run_command("submit -g 512 align").exit_code == 2
    expect run_command("submit -g 1025M align")
      == refusal("the grant is over the whole budget of 1G")
    expect Exec.calls.is_empty()
  })
}

test "a time limit has to be one whole number and a unit, and is listed" {
  with_queue(_ => {
    for limit in ["0s", "90", "1.5h", "1h30m", "366d"] {
      expect run_command("submit -g 1M --time {limit} align").exit_code == 2
    }

    expect run_command("submit -g 1M --time 90m align").stdout == "1\n"
    expect run_command("submit -t 365d -g 1M align -t 7").stdout == "2\n"
    expect listed(1) is Row { limit: "1:30:00", command: "align", .. }
    expect listed(2) is Row { limit: "8760:00:00", command: "align -t 7", .. }
  })
}

test "a second daemon refuses to start, since it would have a second budget" {
  with_queue(_ => {
    expect run_command("serve --budget 1G")
      == refusal("another queue is already running in /run/memq")
  })
}

test "a client says so if there's no queue" {
  with_machine(() => {
    result = run_command("submit -g 1M align")
    expect result.exit_code == 1 and result.stderr.contains("can't reach a queue in /run/memq")
  })
}

// Submits a job to a queue that has taken the request, and then does this in place of answering.
fn expect_a_warning_after(misbehave: fn(net.Conn)) {
  with_machine(() => {
    io.make_folders("/run/memq")
    listener = net.listen_at(protocol.socket_in("/run/memq"))
    submitter = start_command("submit -g 1M align")
    :ok(connection) = Net.accept(listener) else panic("the client connects")
    wait(1s)
    misbehave(connection)
    expect submitter.wait_for_exit(2m) == 1
    expect submitter.stderr()
      .starts_with("memq: the queue didn't answer, so it may or may not have done this")
  })
}

test "a client that gives up waiting says that its job may still run" {
  expect_a_warning_after(_ => {})
}

test "a client says that its job may still run, wherever the answer stops and however" {
  answer = bytes.encode(protocol.Reply.done("1\n"))
  expect_a_warning_after(connection => {
    connection.add(answer[..each(0..answer.size)])
    match each(0..3) {
      0 => net.reset(connection)
      1 => Net.close(connection)
      else => {}
    }
  })
}

test "anyone can list the queue and see why a job is waiting" {
  with_queue(_ => {
    _ = run_command("submit -g 768M align a.bam")
    _ = run_command("submit -g 512M sort")
    expect run_command("list").stdout == """
      256M free of 1G
      JOB  USER  STATE    GRANT  PEAK  RETRIES     TIME  LIMIT  COMMAND
        1  root  running   768M     -        0  0:00:00      -  align a.bam
        2  root  waiting   512M     -        0        -      -  sort

      """
    expect run_command("why 2").stdout
      == "job 2 is waiting: it needs 512M, and only 256M of 1G is free\n"
    expect run_command("why 3") == refusal("there's no such job")
    wait(1m)
    expect run_command("list").stdout.lines().size == 2
    expect run_command("list --all").stdout.count("done") == 2
  })
}

test "a job's time ends when it exits, and not at the next poll" {
  with_queue(_ => {
    wait(each(0..5) * 55ms)
    _ = run_command("submit -g 1M sleep 1990ms")
    wait(1m)
    expect run_command("list --all").stdout.contains(" 0:00:01 ")
  })
}

test "a command of over 200 characters is cut in the list, and is run whole" {
  with_queue(_ => {
    for count in [195, 196] { _ = run_command("submit -g 1M true {"x".repeat(count)}") }
    expect listed(1).command == "true {"x".repeat(195)}"
    expect listed(2).command == "true {"x".repeat(192)}..."
    expect Exec.calls[1].last_items(2) == ["true", "x".repeat(196)]
  })
}

test "waiting and running jobs can be canceled" {
  with_queue(_ => {
    for _ in 0..2 { _ = run_command("submit -g 1G align") }
    expect run_command("cancel 2").stdout == "job 2 was canceled\n"
    expect run_command("cancel 1").stdout.starts_with("job 1 is stopping")
    wait(1s)
    expect run_command("why 1").stdout == "job 1 was canceled\n" and Exec.calls.size == 1
    expect run_command("cancel 1") == refusal("that job has already ended")
    expect run_command("cancel 3") == refusal("there's no such job")
  })
}

test "SIGTERM stops the running jobs, and the log names all that were dropped" {
  with_queue(queue => {
    for program in ["align", "sort"] { _ = run_command("submit -g 1G {program}") }
    queue.signal(:term)
    expect queue.wait_for_exit(1s) == 0
    expect Exec.signals.has(:term) and Exec.calls.size == 1
    expect queue.stderr().lines().has(`warn: dropped command="align" job=1 user=0`)
    expect queue.stderr().lines().has(`warn: dropped command="sort" job=2 user=0`)
  })
}

test "the log gives all of a dropped job's command, however long it is" {
  with_queue(queue => {
    command = "align {"x".repeat(5000)}"
    _ = run_command("submit -g 1G {command}")
    queue.signal(:term)
    expect queue.wait_for_exit(1s) == 0
    expect queue.stderr().lines().has("warn: dropped command=\"{command}\" job=1 user=0")
  })
}

test "a job and its variables aren't sent to a stranger's socket" {
  with_queue(_ => {
    stranger = sockets.Credentials { process: 9, user: 1001, group: 100 }
    Sockets.peer_credentials.answer_next(:known(stranger))
    expect run_command(each("submit -g 1M align", "submit -g 1M -t 1h align"))
      == refusal("the queue in /run/memq is neither yours nor root's, so it can't run your jobs")
    expect Net.write never called
    expect run_command("list --all").stdout.lines().size == 2 and Net.write called
  })
}

test "clients that are connected at once are each answered as their own user" {
  with_queue(_ => {
    _ = run_command("submit -g 1M align")
    clients = [1001, 0].map(user => {
      Sockets.peer_credentials.answer_next(:known(sockets.Credentials {
        process: 9,
        user,
        group: 0,
      }))

      connection = net.connect_at(protocol.socket_in("/run/memq"))
      wait(100ms)
      connection
    })

    replies = clients.map(connection => {
      connection.add(bytes.encode(Request.cancel(1)))
      _ = Net.shutdown(connection)
      bytes.try_decode<protocol.Reply>(connection.next() else [])
    })

    expect replies[0] == :refused("that job is another user's") and replies[1] is some(:done(_))
  })
}

test "a job that goes over its grant is killed within a quarter of a second" {
  with_queue(_ => {
    _ = run_command("submit -g 1M align")
    wait(1s + each(0..5) * 55ms)
    expect_an_overrun_is_killed()
  })
}

// Job 1's first process and a fork of it each have 600K, and share this much of it.
fn show_a_fork(shared: Int) {
  group = first_leader()
  leader = FakeProcessFiles { pid: group, group, kilobytes: 600, mapped: 9, shared }
  show(leader)
  show(FakeProcessFiles { ..leader, pid: 77, parent: group, mapped: 1, flags: bare_fork })
}

test "what a fork has rewritten counts within a third of a second, and what it shares counts once" {
  with_queue(_ => {
    _ = run_command("submit -g 1M align")
    wait(1s + each(0..5) * 55ms)
    show_a_fork(shared: 176)
    wait(2s)
    expect not Exec.signals.has(:kill) and run_command("list").stdout.contains(" 1M  1.0M ")
    show_a_fork(shared: 174)
    wait(330ms)
    expect Exec.signals.has(:kill)
  })
}

test "mapped pages count once, and a job that has too many is killed within a third of a second" {
  with_queue(_ => {
    _ = run_command("submit -g 2M align")
    wait(1s + each(0..5) * 55ms)
    pid = first_leader()
    views = each(1, 6)
    process = FakeProcessFiles { pid, group: pid, views, sharers: max(views, 2) }
    show(FakeProcessFiles {
      ..process,
      kilobytes: 24 + 1000 * views,
      mapped: 1000 * views,
      shared: 1000 * views,
    })

    wait(2s)
    expect not Exec.signals.has(:kill) and listed(1).peak == "1.0M"
    show(FakeProcessFiles {
      ..process,
      kilobytes: 24 + 2025 * views,
      mapped: 2025 * views,
      shared: 2025 * views,
    })

    wait(330ms)
    expect Exec.signals.has(:kill)
  })
}

test "a job that overruns while the daemon is stopping is killed, and isn't requeued" {
  with_queue(queue => {
    start_deaf_job()
    wait(1s)
    queue.signal(:term)
    wait(1s)
    expect_an_overrun_is_killed()
    expect queue.wait_for_exit(1s) == 0 and Exec.calls.size == 1
    expect queue.stderr().contains("overrun job=1") and not queue.stderr().contains("requeued")
  })
}

test "an overrun is killed at any point of a grace period, whatever began it" {
  with_queue(queue => {
    start_deaf_job()
    wait(1s)
    is_canceled = each(false, true)
    if is_canceled { _ = run_command("cancel 1") }
    signals: List<unix.SignalKind> = [:term, :int, :hup]
    if not is_canceled or each(false, true) { queue.signal(signals[each(0..3)]) }
    wait(each(0..6) * 930ms)
    expect_an_overrun_is_killed()
  })
}

test "close readings go on while the daemon is stopping" {
  with_queue(queue => {
    start_deaf_job()
    wait(1s)
    show_a_fork(shared: 600)
    wait(1s + each(0..5) * 55ms)
    queue.signal(:term)
    wait(1s)
    expect not Exec.signals.has(:kill)
    show_a_fork(shared: 0)
    wait(330ms)
    expect Exec.signals.has(:kill)
  })
}

test "a job is stopped just as it reaches its limit, and is listed as a timeout" {
  with_queue(queue => {
    wait(each(0..5) * 55ms)
    _ = run_command("submit -g 1M -t 2s align")
    wait(1990ms)
    expect Exec.signals.is_empty()
    wait(20ms)
    expect Exec.signals.has(:term)
    wait(1m)
    expect listed(1) == Row {
      job: "1",
      user: "root",
      state: "timeout",
      grant: "1M",
      peak: "-",
      retries: "0",
      time: "0:00:02",
      limit: "0:00:02",
      command: "align",
    }

    expect run_command("why 1").stdout == "job 1 ran out of its time limit of 0:00:02\n"
    expect queue.stderr().lines().last_items(2) == [
      "warn: ran out of time job=1 grant_kb=1024 peak_kb=0 retries=0 limit_s=2",
      "error: timeout job=1 grant_kb=1024 peak_kb=0 retries=0 limit_s=2",
    ]
  })
}

test "a job that exits just before its limit is done" {
  with_queue(_ => {
    wait(each(0..5) * 55ms)
    _ = run_command("submit -g 1M -t 2s sleep 1990ms")
    wait(1m)
    expect listed(1).state == "done" and Exec.signals.is_empty()
  })
}

test "a job that's out of time keeps its grant for 5 seconds more, which a cancel doesn't extend" {
  with_queue(_ => {
    start_deaf_job(limit: "2s")
    wait(4s)
    expect run_command("why 1").stdout
      == "job 1 is stopping: it ran out of time, and its processes haven't all exited\n"
    is_canceled = each(false, true)
    if is_canceled { _ = run_command("cancel 1") }
    wait(2900ms)
    expect not Exec.signals.has(:kill) and run_command("list").stdout.starts_with("1023M free")
    wait(400ms)
    expect listed(1).state == if is_canceled { "canceled" } else { "timeout" }
  })
}

test "a job that's canceled just before its limit is listed as canceled" {
  with_queue(queue => {
    start_deaf_job(limit: "2s")
    wait(1900ms)
    _ = run_command("cancel 1")
    wait(1m)
    expect listed(1).state == "canceled" and not queue.stderr().contains("out of time")
  })
}

test "a job that overruns after its limit is killed at once, and isn't retried" {
  with_queue(_ => {
    start_deaf_job(limit: "2s")
    wait(2010ms + each(0..5) * 930ms)
    expect_an_overrun_is_killed()
    hide(first_leader())
    wait(1m)
    expect listed(1).state == "timeout" and Exec.calls.size == 1
  })
}

test "a job that overruns first is retried, however slowly it dies, and gets its whole limit again" {
  with_queue(_ => {
    start_deaf_job(limit: "2s")
    wait(1s)
    expect_an_overrun_is_killed()
    wait(1m)
    hide(first_leader())
    while Exec.calls.size < 2 { wait(10ms) }
    wait(1980ms)
    expect listed(1).state == "running" and not Exec.signals.has(:term)
    wait(1m)
    expect listed(1)
      is Row { state: "timeout", grant: "2M", peak: "1.1M", retries: "1", time: "0:00:07", .. }
  })
}

test "short jobs pass a large one that's waiting, and each of the others is told why it can't" {
  with_long_jobs(["10G -t 60s", "16G", "4G -t 2m", "4G", "4G -t 30s", "4G -t 30s"], queue => {
    expect running_jobs() == ["1", "5"]
    expect [2, 4, 6].map(id => run_command("why {id}").stdout) == [
      "job 2 is waiting: it needs 16G, and only 2G of 16G is free, so it's due to start within 0:01:05\n",
      "job 4 is waiting: jobs start in order, and job 2 is next\n",
      "job 6 is waiting: it needs 4G, and only 2G of 16G is free\n",
    ]

    _ = run_command("cancel 5")
    wait(1s)
    expect running_jobs() == ["1", "6"]
    _ = run_command("cancel 6")
    wait(1s)
    expect running_jobs() == ["1"]
    expect run_command("why 3").stdout == "job 3 is waiting: starting it now could delay job 2\n"

    admissions = queue.stderr().lines().filter(line => line.contains("admitted"))
    expect admissions.map(line => line.ends_with(" first_in_line=2")) == [false, true, true]
  })
}

fn new_limit(id: Int, limit: Str) -> CommandResult {
  CommandResult { stdout: "job {id} now has a limit of {limit}\n" }
}

test "a job that's extended carries on to its end, however late that's asked, and it's logged" {
  with_queue(queue => {
    _ = run_command("submit -g 1G -t 2s sleep 4s")
    wait(each(0s, 1990ms))
    expect run_command("extend 1 3s") == new_limit(1, "0:00:05")
    wait(1m)
    expect listed(1) is Row {
      state: "done",
      grant: "1G",
      peak: "-",
      retries: "0",
      time: "0:00:04",
      limit: "0:00:05",
      ..,
    }

    expect Exec.signals.is_empty() and Exec.calls.size == 1
    expect queue.stderr()
      .lines()
      .has("info: extended job=1 grant_kb=1048576 peak_kb=0 retries=0 limit_s=5")
  })
}

test "extensions add up, and the new limit counts from the attempt's start" {
  with_long_jobs(["1G -t 2s"], _ => {
    wait(1s)
    for limit in ["0:00:03", "0:00:04"] { expect run_command("extend 1 1s") == new_limit(1, limit) }
    wait(2990ms)
    expect Exec.signals.is_empty()
    wait(20ms)
    expect Exec.signals.has(:term)
    wait(1s)
    expect run_command("why 1").stdout == "job 1 ran out of its time limit of 0:00:04\n"
    expect run_command("extend 1 1m") == refusal("that job has already ended")
  })
}

test "extensions that are asked for at once all count" {
  with_long_jobs(["1G -t 1h"], _ => {
    answers = simulate(only: [], () => tasks.map_index(3, _ => run_command("extend 1 1h").stdout))
    expect answers.sorted() == [2, 3, 4].map(hours => new_limit(1, "{hours}:00:00").stdout)
  })
}

test "an extension moves the reserved start, and the waiting jobs are tried again" {
  with_long_jobs(["10G -t 60s", "16G", "4G -t 90s"], _ => {
    expect running_jobs() == ["1"]
    expect run_command("extend 1 1m") == new_limit(1, "0:02:00")
    expect running_jobs() == ["1", "3"]
    expect run_command("why 2").stdout
      == "job 2 is waiting: it needs 16G, and only 2G of 16G is free, so it's due to start within 0:02:05\n"
  })
}

test "a job that has passed is told if more time could delay the first in line" {
  with_long_jobs(["10G -t 60s", "16G", "4G -t 30s"], _ => {
    expect run_command("extend 3 1m")
      == refusal("that job passed job 2, and that much more time could delay it")
    expect run_command("extend 3 20s") == new_limit(3, "0:00:50")
    wait(66s)
    expect running_jobs() == ["2"]
  })
}

test "a waiting job keeps its place when it's extended" {
  with_long_jobs(["16G -t 1h", "16G -t 1h", "16G -t 1h"], _ => {
    expect run_command("extend 2 30m") == new_limit(2, "1:30:00")
    _ = run_command("cancel 1")
    wait(1s)
    expect running_jobs() == ["2"] and listed(2).limit == "1:30:00"
    expect listed(3).state == "waiting" and listed(3).limit == "1:00:00"
  })
}

test "a limit can be extended up to 365 days, by a time that's written as for --time" {
  with_long_jobs(["1G -t 364d"], _ => {
    expect run_command("extend 1 2d") == refusal("a limit can't be over 365d")
    expect listed(1).limit == "8736:00:00"
    expect run_command("extend 1 1d") == new_limit(1, "8760:00:00")
    for time in ["0s", "30", "1.5h", "366d", "-1s", "1s 1s", ""] {
      expect run_command("extend 1 {time}".trim()).exit_code == 2
    }

    expect run_command("--help").stdout.contains("extend JOB TIME")
  })
}

test "a job can't be extended if it has no limit, is stopping or doesn't exist" {
  with_long_jobs(["1G"], _ => {
    _ = run_command("submit -g 1G -t 1s deaf")
    wait(2s)
    expect run_command("extend 1 1h") == refusal("that job has no time limit")
    expect run_command("extend 2 1h") == refusal("that job is already stopping")
    expect run_command("extend 3 1h") == refusal("there's no such job")
    wait(4300ms)
    expect listed(1).state == "running" and listed(1).limit == "-"
    expect listed(2) is Row {
      state: "timeout",
      grant: "1G",
      peak: "-",
      retries: "0",
      time: "0:00:06",
      limit: "0:00:01",
      ..,
    }
  })
}

// Each submission and each start is logged, so this makes them take a tenth of a second.
type SlowLog {}

SlowLog is Log {
  forward line, is_enabled

  fn record(self, record: LogRecord) {
    Sim.delay(100)
    Log.record(record)
  }
}

// Runs a scene beside a slow daemon, whose job 1 has a grant of 1M and whose job 2 has the rest.
fn with_slow_queue(scene: fn()) {
  with_machine(() => {
    tasks.cancel_when(
      () => {
        wait(1s)
        for grant in ["1M", "1023M"] { _ = run_command("submit -g {grant} long") }
        scene()
      },
      () => with Log = SlowLog {} {
        daemon.serve("/run/memq", 1 << 20) catch e { panic("{e}") }
      },
    )
  })
}

// Job 1 overruns just as a crowd arrives. The test can't read the clock while the daemon is busy,
// so it counts the slow lines that come before the kill.
fn expect_a_prompt_kill(release_crowd: fn()) {
  show_an_overrun()
  earlier = Log.line.calls.size
  release_crowd()
  wait(5s)
  kill = ProcessControl.signal_exact.calls[0]
  lines = Log.line.calls[earlier..]
  expect lines.size > 20 and lines.count(line => line.start_index < kill.start_index) <= 3
}

test "an overrun doesn't wait for a crowd of jobs to start" {
  with_slow_queue(() => {
    for _ in 0..30 { _ = run_command("submit -g 1M long") }
    _ = run_command("cancel 2")
    while Exec.calls.size < 3 { wait(10ms) }
    expect_a_prompt_kill(() => {})
  })
}

test "an overrun doesn't wait for a crowd of clients to be answered" {
  with_slow_queue(() => {
    request = bytes.encode(Request.submit(1024, Launch { words: ["long"], folder: "/work" }))
    clients = List.filled_by(20, _ => net.connect_at(protocol.socket_in("/run/memq")))
    for each in clients { each.add(request) }
    wait(1s)
    expect_a_prompt_kill(() => for each in clients { _ = Net.shutdown(each) })
  })
}

// Cancels job 2, which lets in a job with a limit of 1s, and then a crowd that takes 3s to start.
fn start_ahead_of_a_crowd(command: Str) {
  _ = run_command("submit -g 1M -t 1s {command}")
  for _ in 0..30 { _ = run_command("submit -g 1M long") }
  _ = run_command("cancel 2")
  wait(10s)
}

test "a limit doesn't wait for a crowd of jobs to start" {
  with_slow_queue(() => {
    start_ahead_of_a_crowd("long")
    expect listed(3).state == "timeout" and Exec.calls.size == 33
    stop = Exec.signal.calls.filter(call => call.args.kind == :term)[1]
    expect Exec.spawn.calls.count(start => start.start_index < stop.start_index) <= 3 + 11
  })
}

test "a job that exits in time is done, however slow the daemon is to start it and to notice" {
  with_slow_queue(() => {
    start_ahead_of_a_crowd("sleep 990ms")
    expect listed(3).state == "done"
  })
}
