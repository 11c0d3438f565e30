const daemon_pid = 10

fn process(pid: Pid, parent: Pid, group: Pid, start_time: Int = 500) -> Entry {
  Entry { identity: Identity { pid, start_time }, parent, group }
}

// Init, the daemon, someone else's shell, and another job with its tracker.
const others: List<Entry> = [
  process(1, 0, 1),
  process(daemon_pid, 1, 10),
  process(11, 1, 11),
  process(12, daemon_pid, 12),
  process(13, 12, 13),
]

const job_tracker = process(20, daemon_pid, 20)
const job_leader = process(21, 20, 21)

fn Family.see(edit self, entries: List<Entry>) -> List<Pid> {
  @update(Snapshot.new(others + entries))
  @alive.map(member => member.pid).sorted()
}

test "a job has its group, its descendants and its orphans, and nothing else" {
  var family = Family.new(daemon_pid, 21)
  in_group = process(22, 1, 21)
  left_group = process(23, 21, 23)
  grandchild = process(24, 23, 23)
  orphan = process(25, 20, 25)
  expect family.see([job_tracker, job_leader, in_group, left_group, grandchild, orphan])
    == [21, 22, 23, 24, 25]
}

test "a process is followed after the tracker and the leader are gone, until it exits" {
  var family = Family.new(daemon_pid, 21)
  expect family.see([job_tracker, job_leader, process(23, 21, 23)]) == [21, 23]
  expect family.see([process(23, 1, 23)]) == [23]
  expect family.see([Entry { ..process(23, 1, 23), has_exited: true }]) == []
}

test "init isn't taken for the tracker" {
  var family = Family.new(daemon_pid, 21)
  expect family.see([process(21, 1, 21)]) == [21]
}

test "strangers that get the job's old IDs aren't part of it" {
  var family = Family.new(daemon_pid, 21)
  expect family.see([job_tracker, job_leader, process(22, 21, 21)]) == [21, 22]
  expect family.see([process(20, 1, 20, 900), process(21, 20, 21, 900), process(22, 21, 21, 900)])
    == []
}

test "a stranger's group that gets the job's old ID isn't part of it, even without its leader" {
  var family = Family.new(daemon_pid, 21)
  first = each(job_leader, process(22, 1, 21))
  expect family.see([first, process(23, first.identity.pid, 23)]) == [first.identity.pid, 23]

  // Process 23 is stuck in a disk call, and outlasts the group.
  stuck = process(23, 1, 23)
  expect family.see([stuck]) == [23]
  expect family.see([stuck, process(21, 11, 21, 900), process(30, 11, 21, 900)]) == [23]
  expect family.see([stuck, process(30, 11, 21, 900)]) == [23]
}

// A snapshot isn't atomic, so a reused ID can make two processes look like each other's parent.
test "a cycle of parents is counted once" {
  var family = Family.new(daemon_pid, 21)
  expect family.see([process(21, 22, 21), process(22, 21, 21)]) == [21, 22]
}

type SmallPid = Int where 21 <= it <= 27
type SmallParent = Int where 19 <= it <= 27
data SmallProcess { pid: SmallPid, parent: SmallParent, is_in_group: Bool, has_exited: Bool }

test "a job's processes are those that a plain search finds" (processes: List<SmallProcess>) {
  var entries = [job_tracker, job_leader] + List<Entry>()
  for each in processes {
    if entries.any(entry => entry.identity.pid == each.pid) { continue }
    group = if each.is_in_group { 21 } else { each.pid }
    entries.push(Entry { ..process(each.pid, each.parent, group), has_exited: each.has_exited })
  }

  var found = List<Pid>()
  for _ in entries {
    for entry in entries {
      if entry.group == 21 or entry.parent == 20 or found.has(entry.parent) {
        found.push_unique(entry.identity.pid)
      }
    }
  }

  living =
    found.filter(pid => entries.any(entry => entry.identity.pid == pid and not entry.has_exited))
  var family = Family.new(daemon_pid, 21)
  expect family.see(entries) == living.sorted()
}
