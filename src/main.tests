// What the tests in scenes/ share. They run the real daemon and clients on a simulated machine,
// with fake jobs, and have a file for each subject.
import exec { Script }
import server/scenarios { CommandResult, HostProcess, run_command, start_command, wait }
import ./fake_proc { FakeProcessFiles, bare_fork, show }

with scenarios

const machine_files: [(Str, [u8])] = [
  ("/proc/meminfo", ""),
  ("/etc/passwd", "root:x:0:0::/root:/bin/sh\n"),
]

// A job's fake program goes by a word of its command. Any other command takes 10 seconds.
fn register_programs() {
  programs: List<(List<Text>, Script)> = [
    ([], Script { steps: [:sleep(10s)] }),
    (["long"], Script { steps: [:sleep(1h)] }),
    (["deaf"], Script { steps: [:sleep(1h)], ignores_signals: true }),
    (["sleep", "990ms"], Script { steps: [:sleep(990ms)] }),
    (["sleep", "1990ms"], Script { steps: [:sleep(1990ms)] }),
    (["sleep", "4s"], Script { steps: [:sleep(4s)] }),
  ]
  for (words, script) in programs { Exec.register("/bin/sh", script, words) }
}

// Runs a scene on a machine that has no daemon yet.
pub fn with_machine(scene: fn()) {
  scenarios.run(main, autostart: false, files: machine_files, () => {
    register_programs()
    scene()
  })
}

pub fn with_budget(budget: Str, scene: fn(HostProcess)) {
  with_machine(() => {
    queue = start_command("serve --budget {budget}")
    wait(1s)
    scene(queue)
  })
}

// Runs a scene beside a daemon that has a budget of 1G.
pub fn with_queue(scene: fn(HostProcess)) { with_budget("1G", scene) }

// Runs a scene beside a daemon that has a budget of 16G, and a long job for each set of options.
pub fn with_long_jobs(jobs: [Str], scene: fn(HostProcess)) {
  with_budget("16G", queue => {
    for options in jobs { _ = run_command("submit -g {options} long") }
    scene(queue)
  })
}

// Starts job 1, which has a grant of 1M and ignores SIGTERM.
pub fn start_deaf_job(limit: Str? = none) {
  option = limit.map(each => "-t {each} ") else ""
  _ = run_command("submit -g 1M {option}deaf")
}

pub fn refusal(why: Str) -> CommandResult {
  CommandResult { exit_code: 1, stderr: "memq: {why}\n" }
}

// A job's row in the list.
pub data Row {
  job: Text,
  user: Text,
  state: Text,
  grant: Text,
  peak: Text,
  retries: Text,
  time: Text,
  limit: Text,
  command: Text,
}

fn parse_row(line: Str) -> Row {
  words = line.words().list()
  [job, user, state, grant, peak, retries, time, limit, ..] = words else panic("a cell is missing")
  Row { job, user, state, grant, peak, retries, time, limit, command: words[8..].join(" ") }
}

fn rows() -> List<Row> { run_command("list --all").stdout.lines()[2..].map(parse_row) }

pub fn listed(id: Int) -> Row { rows()[id - 1] }

pub fn running_jobs() -> List<Text> {
  rows().filter(row => row.state == "running").map(row => row.job)
}

pub fn first_leader() -> Int { Exec.pid.calls[0].result else panic("job 1 has started") }

// Job 1, which has a grant of 1M, goes over it now.
pub fn show_an_overrun() {
  pid = first_leader()
  show(FakeProcessFiles { pid, group: pid, kilobytes: 1025 })
}

pub fn expect_an_overrun_is_killed() {
  expect not Exec.signals.has(:kill)
  show_an_overrun()
  wait(260ms)
  expect Exec.signals.has(:kill)
}

// Job 1's first process and a fork of it each have 600K, and share this much of it.
pub fn show_a_fork(shared: Int) {
  group = first_leader()
  leader = FakeProcessFiles { pid: group, group, kilobytes: 600, mapped: 9, shared }
  show(leader)
  show(FakeProcessFiles { ..leader, pid: 77, parent: group, mapped: 1, flags: bare_fork })
}
