import exec { FakeChildren }
import io
import system { FakeDisk }
import tasks
import unix { Children, FakeProcess }
import ./fake_proc { FakeProcessFiles, hide, show, show_threads }

with Fs, Disk, FileInfo, FileControl = FakeDisk.new(),
  Children = FakeChildren.new(),
  Process, ProcessControl = FakeProcess { live_pids: [7, 8, 9, 10] }

// Process 9 is the oldest, and each of the others is the child of the one before.
const leader = FakeProcessFiles { pid: 9, group: 9, start_time: 500 }
const stage = FakeProcessFiles { pid: 7, parent: 9, group: 7, start_time: 501 }
const helper = FakeProcessFiles { pid: 8, parent: 7, group: 7, start_time: 501 }

fn show_with(process: FakeProcessFiles, states: Str) {
  show(process)
  show_threads(process, states)
}

// Begins to kill the processes that are shown.
fn new_kills() -> Map<Int, Kill> {
  var family = Family.new(2, leader.pid)
  family.update(Snapshot.new(procfs.processes()))
  Map.of_pairs([(1, Kill.begin(family))])
}

fn run_for(edit kills: Map<Int, Kill>, time: Duration) {
  end = Clock.monotonic() + time
  while Clock.monotonic() < end {
    _ = advance(edit kills)
    _ = tasks.sleep(1ms)
  }
}

fn sent(signal: SignalKind) -> List<Int> {
  ProcessControl.signal_exact.calls
    .filter(call => call.args.what == signal)
    .map(call => call.args.pid)
}

test "parents are paused before their children, and killed after them" {
  for process in [leader, stage, helper] { show_with(process, "T") }
  var kills = new_kills()
  expect sent(:stop) == [9, 7, 8] and sent(:kill) == []
  expect advance(edit kills) == [1] and sent(:kill) == [8, 7, 9] and kills.is_empty()
}

test "nothing is killed until every thread has paused, and so has whatever they forked meanwhile" {
  show_with(leader, "T")
  show_with(stage, each("RT", "TR", "TS", "TD", "ZR"))
  var kills = new_kills()
  run_for(edit kills, 20ms)
  show_with(stage, each("Tt", "ZT"))
  show_with(helper, "R")
  run_for(edit kills, 100ms)
  expect sent(:stop).has(8) and sent(:kill) == []
  show_with(helper, "T")
  run_for(edit kills, 300ms)
  expect sent(:kill) == [8, 7, 9]
}

test "a process that won't pause is killed first, after a second" {
  for process in [leader, helper] { show_with(process, "T") }
  show_with(stage, "D")
  var kills = new_kills()
  run_for(edit kills, 950ms)
  expect sent(:kill) == []
  run_for(edit kills, 100ms)
  expect sent(:kill) == [7, 8, 9]
}

test "a job is still killed if /proc can't be listed" {
  for process in [leader, stage] { show_with(process, "T") }
  var kills = new_kills()
  io.save("/proc/7/stat", "garbage")
  run_for(edit kills, 1100ms)
  expect sent(:kill) == [7, 9]
}

test "a process that ends by itself isn't waited for" {
  show_with(leader, "T")
  show_with(stage, "R")
  var kills = new_kills()
  hide(stage.pid)
  expect advance(edit kills) == [1] and sent(:kill) == [9]
}
