const daemon_pid = 10

fn process(pid: Pid, parent: Pid, group: Pid, start_time: Int = 500) -> Entry {
  Entry { identity: Identity { pid, start_time }, parent, group }
}

// Init, the daemon, someone else's shell, and another job with its tracker.
const others: List<Entry> = [
  process(1, 0, 1),
  process(daemon_pid, 1, 10),
  process(11, 1, 11),
  process(12, daemon_pid, 12),
  process(13, 12, 13),
]

const job_tracker = process(20, daemon_pid, 20)
const job_leader = process(21, 20, 21)

fn Family.see(edit self, entries: List<Entry>) -> List<Pid> {
  @update(Snapshot.new(others + entries))
  @alive.map(member => member.pid).sorted()
}

test "a job has its group, its descendants and its orphans, and nothing else" {
  var family = Family.new(daemon_pid, 21)
  in_group = process(22, 1, 21)
  left_group = process(23, 21, 23)
  grandchild = process(24, 23, 23)
  orphan = process(25, 20, 25)
  expect family.see([job_tracker, job_leader, in_group, left_group, grandchild, orphan])
    == [21, 22, 23, 24, 25]
}

test "a process is followed after the tracker and the leader are gone, until it exits" {
  var family = Family.new(daemon_pid, 21)
  expect family.see([job_tracker, job_leader, process(23, 21, 23)]) == [21, 23]
  expect family.see([process(23, 1, 23)]) == [23]
  expect family.see([Entry { ..process(23, 1, 23), has_exited: true }]) == []
}

test "init isn't taken for the tracker" {
  var family = Family.new(daemon_pid, 21)
  expect family.see([process(21, 1, 21)]) == [21]
}

test "strangers that get the job's old IDs aren't part of it" {
  var family = Family.new(daemon_pid, 21)
  expect family.see([job_tracker, job_leader, process(22, 21, 21)]) == [21, 22]
  expect family.see([process(20, 1, 20, 900), process(21, 20, 21, 900), process(22, 21, 21, 900)])
    == []
}

test "a fork only counts once it has lasted, or has run a program" {
  var family = Family.new(daemon_pid, 21)
  entries = [Entry { ..process(22, 21, 21), is_bare_fork: true }, process(23, 21, 21)]
  expect family.see([job_tracker, job_leader] + entries) == [21, 22, 23]
  expect family.counted.sorted() == [21, 23]
  _ = family.see([job_tracker, job_leader] + entries)
  expect family.counted.sorted() == [21, 22, 23]
}

// A snapshot isn't atomic, so a reused ID can make two processes look like each other's parent.
test "a cycle of parents is counted once" {
  var family = Family.new(daemon_pid, 21)
  _ = family.see([process(21, 22, 21), process(22, 21, 21)])
  expect family.counted.sorted() == [21, 22]
}
