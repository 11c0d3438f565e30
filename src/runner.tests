// These tests play the daemon's loop with fake commands, a fake /proc and simulated time.
import exec { FakeChildren, FakeExec, FakeStreams, Script, Scripts }
import io
import system { FakeDisk, FakeLog }
import tasks
import unix { Children, FakeProcess }
import ./fake_proc { FakeProcessFiles, bare_fork, hide, show, show_threads }
import ./report

fn programs() -> FakeExec {
  var fake = FakeExec.new()
  fake.register("/bin/sh", Script { steps: [:sleep(2s)] }, ["short"])
  fake.register("/bin/sh", Script { steps: [:sleep(1h)] }, ["long"])
  fake.register("/bin/sh", Script { steps: [:sleep(1h)], ignores_signals: true }, ["deaf"])
  fake
}

with Fs, Disk, FileInfo, FileControl = FakeDisk.new(),
  Exec, Scripts = programs(),
  Net = FakeStreams.new(),
  Children = FakeChildren.new(),
  Process, ProcessControl = FakeProcess.new(),
  Log = FakeLog.new()

const ann = 1000

fn Runner.add(edit self, program: Str, grant: Allowance, limit: Limit? = none) -> JobId {
  command = Launch { words: [program], folder: "/work" }
  @submit(:other(exec.User { id: ann, group: 100 }), grant, command, limit)
}

fn Runner.leader(self, id: JobId) -> Int? { Exec.pid(try @commands.child(id)) }

// Runs the queue for a while. Each command's first process has `size` for as long as it lives.
fn Runner.run_for(edit self, time: Duration, size: Int = 1) {
  io.make_folders("/proc")
  for _ in 0..time.ms() / poll_interval.ms() {
    while @start_next() {}
    leaders = @attempts.keys().filter_map(id => @leader(id))
    meter.run_beside(() => tasks.limit_waits(poll_interval, () => @wait()))
    while @collect_close_reading() {}
    for pid in leaders {
      if Children.is_running(pid) {
        show(FakeProcessFiles { pid, group: pid, kilobytes: size })
      } else {
        hide(pid)
      }
    }

    @poll()
    @advance_kills()
  }
}

fn Runner.state(self, id: JobId) -> job.State { @schedule.job(id).state }

test "a job starts once an earlier one has exited and left room" {
  var runner = Runner.new(100)
  for grant in [60, 40, 60] { _ = runner.add("short", grant) }
  runner.run_for(1s)
  expect Exec.calls.size == 2 and runner.state(3) == :waiting
  runner.run_for(5s)
  expect [1, 2, 3].all(id => runner.state(id) == :ended(:finished(:exited(0))))
  expect Log.lines.has("info: admitted job=2 grant_kb=40 peak_kb=0 retries=0 free_kb=0")
}

test "a job keeps its grant while a process that it left behind is alive" {
  var runner = Runner.new(100)
  for _ in 0..2 { _ = runner.add("short", 100) }
  runner.run_for(1s)
  show(FakeProcessFiles { pid: 77, group: runner.leader(1) else panic("it's running") })
  runner.run_for(1m)
  expect Exec.calls.size == 1
  expect ProcessControl.signal_exact(77, 500, :kill) called
  hide(77)
  runner.run_for(1s)
  expect Exec.calls.size == 2
}

test "a job is done exactly if the queue has killed none of its processes" {
  var runner = Runner.new(100)
  _ = runner.add("short", 100)
  runner.run_for(1s)

  // The tracker kills what's left, and the daemon kills whatever the tracker has missed.
  tracker_kills = each(false, true)
  daemon_kills = each(false, true)
  Exec.killed_leftovers.answer_next(tracker_kills)
  if daemon_kills {
    show(FakeProcessFiles { pid: 77, group: runner.leader(1) else panic("it's running") })
  }

  runner.run_for(10s)
  hide(77)
  runner.run_for(10s)
  was_killed = tracker_kills or daemon_kills
  expect report.list(runner.schedule, true, Map(), Clock.monotonic())
    .contains(if was_killed { " error " } else { " done " })
  expect logged("left processes running, which were killed").size == if was_killed { 1 } else { 0 }
  expect Exec.calls.size == 1
}

test "a job that can't be started ends with the reason, and frees its grant" {
  Exec.register("/bin/sh", Script { steps: [:stderr("can't cd\n")], code: 125 }, ["lost"])
  Exec.register("/bin/sh", Script { code: 125 }, ["odd"])
  Exec.spawn.answer_next(:failed(:busy))
  var runner = Runner.new(100)
  for program in ["short", "lost", "odd"] { _ = runner.add(program, 100) }
  runner.run_for(2s)
  expect runner.state(1) is :ended(:finished(:not_started(_)))
  expect runner.state(2) == :ended(:finished(:not_started("can't cd")))
  expect runner.state(3) == :ended(:finished(:exited(125)))
}

test "no grant is freed while /proc can't be read" {
  var runner = Runner.new(100)
  _ = runner.add("short", 100)
  show(FakeProcessFiles { pid: 77, group: 77 })
  io.save("/proc/77/stat", "garbage")
  runner.run_for(5s)
  expect runner.schedule.free() == 0
  hide(77)
  runner.run_for(1s)
  expect runner.schedule.free() == 100
}

fn logged(word: Str) -> List<Text> { Log.lines.filter(line => line.contains(word)) }

fn was_stopped_after(index: Int) -> Bool {
  signals = Exec.signal.calls.filter(call => call.start_index > index and call.args.kind != :stop)
  kill = signals.first_where(call => call.args.group) else return false
  signals.all(call => call.args.kind == :kill)
    and Exec.wait.calls.any(
      call => call.start_index > kill.start_index and call.result == :killed(9)
    )
}

// Each start but the first has to follow the kill, and then the exit, of the attempt before it.
fn expect_each_retry_follows_a_stop() {
  expect before Exec.spawn(_, _) {
    Exec.spawn.calls.all(start => was_stopped_after(start.start_index))
  }
}

test "an overrunning job is stopped before its retry starts, and fails after two retries" {
  var runner = Runner.new(100)
  _ = runner.add("long", 10)
  runner.run_for(1m, size: 50)
  expect_each_retry_follows_a_stop()
  expect Exec.calls.size == 3
  expect Log.lines == [
    "info: submitted job=1 user=1000 grant_kb=10",
    "info: admitted job=1 grant_kb=10 peak_kb=0 retries=0 free_kb=90",
    "warn: overrun job=1 grant_kb=10 peak_kb=50 retries=0 size_kb=50",
    "info: requeued job=1 grant_kb=20 peak_kb=50 retries=1",
    "info: admitted job=1 grant_kb=20 peak_kb=50 retries=1 free_kb=80",
    "warn: overrun job=1 grant_kb=20 peak_kb=50 retries=1 size_kb=50",
    "info: requeued job=1 grant_kb=40 peak_kb=50 retries=2",
    "info: admitted job=1 grant_kb=40 peak_kb=50 retries=2 free_kb=60",
    "warn: overrun job=1 grant_kb=40 peak_kb=50 retries=2 size_kb=50",
    "error: failed: no_retries_left job=1 grant_kb=40 peak_kb=50 retries=2",
  ]
}

test "a retry that fits its doubled grant runs to its end" {
  var runner = Runner.new(100)
  _ = runner.add("short", 10)
  runner.run_for(1m, size: 20)
  expect_each_retry_follows_a_stop()
  expect Exec.calls.size == 2 and runner.state(1) == :ended(:finished(:exited(0)))
}

test "the whole group is added up, and the retry waits for a process that's slow to die" {
  var runner = Runner.new(100)
  _ = runner.add("long", 10)
  runner.run_for(1s, size: 6)
  group = runner.leader(1) else panic("it's running")
  show(FakeProcessFiles { pid: 77, group, kilobytes: 5 })
  runner.run_for(1m, size: 6)
  expect runner.state(1) == :stopping(:overrun) and runner.schedule.job(1).peak == 11
  expect Exec.calls.size == 1 and logged("overrun").size == 1

  show(FakeProcessFiles { pid: 77, group, state: "Z" })
  runner.run_for(1s, size: 6)
  expect Exec.calls.size == 2
  expect_each_retry_follows_a_stop()
}

// Job 1 overruns, and its process 77 is slow to pause.
fn runner_amid_a_kill() -> Runner {
  var runner = Runner.new(100)
  _ = runner.add("long", 10)
  runner.run_for(1s)
  slow = FakeProcessFiles { pid: 77, group: runner.leader(1) else panic("it's running") }
  Process.live_pids.push(77)
  show(slow)
  show_threads(slow, "D")
  runner.run_for(poll_interval, size: 11)
  expect runner.state(1) == :stopping(:overrun) and not Exec.signals.has(:kill)
  runner
}

test "a job that's being paused isn't woken by a cancel or a shutdown" {
  var runner = runner_amid_a_kill()
  if each(false, true) { runner.cancel(1, ann) } else { runner.begin_shutdown() }
  runner.run_for(2s, size: 11)
  expect Exec.signals.has(:kill) and Exec.signals.all(signal => signal is :stop | :kill)
}

test "a job that ends while it's being paused leaves no kill for its retry" {
  var runner = runner_amid_a_kill()
  hide(77)
  _ = ProcessControl.signal(runner.leader(1) else panic("it's running"), :kill)
  runner.run_for(5s)
  expect runner.state(1) == :running and Exec.calls.size == 2
}

// Runs job 1 for 40 polls, each of which sees a different fork of its leader, which has 8K.
fn Runner.run_with_brief_forks(edit self, kilobytes: Int) {
  @run_for(1s, size: 8)
  group = @leader(1) else panic("it's running")
  for pid in 100..140 {
    show(FakeProcessFiles { pid, parent: group, group, kilobytes, flags: bare_fork })
    @run_for(poll_interval, size: 8)
    hide(pid)
  }
}

test "forks that are each seen once can overrun, and the retry waits for them" {
  var runner = Runner.new(100)
  _ = runner.add("long", 10)
  runner.run_with_brief_forks(11)
  expect runner.state(1) == :stopping(:overrun) and runner.schedule.job(1).peak == 11
  expect Exec.calls.size == 1 and ProcessControl.signal_exact(139, 500, :kill) called
  runner.run_for(1s)
  expect Exec.calls.size == 2
}

test "forks that only show their parent's memory don't stop a job" {
  var runner = Runner.new(100)
  _ = runner.add("long", 10)
  runner.run_with_brief_forks(8)
  expect runner.state(1) == :running and runner.schedule.job(1).peak == 8
}

test "workers add up even if each is only once seen without forks of its own" {
  var runner = Runner.new(100)
  _ = runner.add("long", 25)
  runner.run_for(1s)
  group = runner.leader(1) else panic("it's running")
  for glimpsed in [77, 0, 78, 0, 79] {
    expect logged("overrun").is_empty()
    for pid in 77..=79 {
      shared = if pid == glimpsed { 1 } else { 11 }
      show(FakeProcessFiles {
        pid,
        parent: group,
        group,
        kilobytes: 11,
        mapped: 1,
        flags: bare_fork,
        shared,
        sharers: 99,
      })
    }

    runner.run_for(2s)
  }

  expect logged("overrun job=1 grant_kb=25").size == 1
}

// A quick reading of processes that have this much mapped.
fn samples_of(sizes: [Kilobytes]) -> List<Sample> {
  entry = procfs.Entry { identity: procfs.Identity { pid: 7, start_time: 0 }, parent: 1, group: 7 }
  sizes.map(mapped => Sample.quick(entry, procfs.Usage { mapped }))
}

test "a close reading is needed if a job may be over its grant, or well past its peak" {
  expect not needs_close_reading(samples_of([50, 50]), grant: 100, peak: 100)
  expect needs_close_reading(samples_of([50, 51]), grant: 100, peak: 100)

  // 4M and 1% of 100,000K are 5,096K.
  expect not needs_close_reading(samples_of([100_000]), grant: 1 << 20, peak: 94_904)
  expect needs_close_reading(samples_of([100_000]), grant: 1 << 20, peak: 94_903)

  expect not needs_close_reading(samples_of([201, 201]), grant: 1 << 20, peak: 100)
  expect needs_close_reading(samples_of([202]), grant: 1 << 20, peak: 100)
}

test "a close reading of an earlier attempt isn't held against a retry" {
  var runner = Runner.new(100)
  _ = runner.add("long", 10)
  runner.run_for(500ms, size: 11)
  runner.run_for(1s)
  expect runner.state(1) == :running and Exec.calls.size == 2
  for attempt in [1, 2] {
    Meter.deliver(meter.Reading { subject: Subject { job: 1, attempt }, size: 21, problem: none })
    expect runner.collect_close_reading()
    expect runner.state(1) == if attempt == 1 { :running } else { :stopping(:overrun) }
  }
}

test "a share with a bad unit stops no job, and is logged once" {
  var runner = Runner.new(100)
  _ = runner.add("long", 10)
  runner.run_for(1s)
  group = runner.leader(1) else panic("it's running")
  show(FakeProcessFiles {
    pid: 77,
    parent: group,
    group,
    kilobytes: 8,
    mapped: 1,
    flags: bare_fork,
  })

  io.save("/proc/77/smaps_rollup", "Rss: 8 kB\nPss: 8 MB\nPrivate_Clean: 0 kB\nPrivate_Dirty: 8 kB")
  runner.run_for(10s, size: 8)
  expect Exec.signal never called
  expect logged("its unit isn't kB").size == 1
}

test "a size with a bad unit stops no job, and doesn't hide the other processes' overrun" {
  var runner = Runner.new(100)
  _ = runner.add("long", 10)
  runner.run_for(1s)
  show(FakeProcessFiles { pid: 77, group: runner.leader(1) else panic("it's running") })
  io.save("/proc/77/status", "VmRSS:\t 9999999 MB\nRssAnon:\t 9 kB\n")
  runner.run_for(1m)
  expect Exec.signal never called
  expect logged("its unit isn't kB").size == 1
  runner.run_for(1s, size: 11)
  expect runner.state(1) == :stopping(:overrun)
}

test "a canceled job keeps its grant through its grace period, and is then killed" {
  var runner = Runner.new(100)
  for program in ["deaf", "long"] { _ = runner.add(program, 100) }
  runner.run_for(1s)
  runner.cancel(1, ann)
  runner.run_for(4s)
  expect Exec.signals.has(:term) and not Exec.signals.has(:kill) and Exec.calls.size == 1
  runner.run_for(2s)
  expect runner.state(1) == :ended(:canceled) and runner.state(2) == :running
}

test "a canceled job that overruns is killed at once, and isn't retried" {
  var runner = Runner.new(100)
  _ = runner.add("deaf", 10)
  runner.run_for(1s)
  runner.cancel(1, ann)
  runner.run_for(1s, size: 11)
  expect runner.state(1) == :ended(:canceled) and Exec.calls.size == 1
}

test "a cancel that's refused signals nothing" {
  var runner = Runner.new(100)
  _ = runner.add("long", 10)
  runner.run_for(1s)
  expect runner.cancel(1, ann + 1) fails :not_yours
  runner.run_for(1m)
  expect Exec.signals.is_empty() and runner.state(1) == :running
}

test "a job isn't stopped for time if it has exited, though the daemon hasn't yet heard" {
  var runner = Runner.new(100)
  for program in ["short", "long"] { _ = runner.add(program, 10, 3s) }
  while runner.start_next() {}
  _ = tasks.sleep(1m)
  runner.enforce_time_limits()
  runner.run_for(1s)
  expect runner.state(1) == :ended(:finished(:exited(0))) and runner.state(2) == :ended(:timed_out)
}
