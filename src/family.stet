// Works out which processes belong to one attempt of a job. That's its process group, and also
// whatever has left the group, as `timeout` and `setsid` do, since that memory is the job's too.
import ./procfs { Entry, Identity, Pid }
import ./sizes { Kilobytes }

// The smallest page that Linux uses.
const page_kilobytes = 4

// All of the machine's processes, from one pass over /proc.
pub type Snapshot {
  by_pid: Map<Pid, Entry>,
  by_parent: Map<Pid, List<Entry>>,
  by_group: Map<Pid, List<Entry>>,
}
  // All three hold the same processes.
  claim every pid, entry in @by_pid { entry.identity.pid == pid }
  claim every _, entry in @by_pid { (@by_parent.get(entry.parent) else []).has(entry) }
  claim every _, entry in @by_pid { (@by_group.get(entry.group) else []).has(entry) }
  claim every _, entries in @by_parent { are_in(@by_pid, entries) }
  claim every _, entries in @by_group { are_in(@by_pid, entries) }

spec fn are_in(by_pid: Map<Pid, Entry>, entries: [Entry]) -> Bool {
  every entry in entries { by_pid.get(entry.identity.pid) == entry }
}

pub fn Snapshot.new(entries: [Entry]) -> Snapshot {
  claim if entries.all_distinct(entry => entry.identity.pid) { are_in(result.by_pid, entries) }

  by_pid = Map.of(entries, entry => (entry.identity.pid, entry))
  distinct = by_pid.values()
  Snapshot {
    by_pid,
    by_parent: distinct.group_by(entry => entry.parent),
    by_group: distinct.group_by(entry => entry.group),
  }
}

fn Snapshot.find(self, identity: Identity) -> Entry? {
  entry = try @by_pid.get(identity.pid)
  if entry.identity == identity { entry } else { none }
}

fn Snapshot.children(self, pid: Pid) -> List<Entry> { @by_parent.get(pid) else [] }

pub type Family {
  daemon: Pid,
  group: Pid,
  // The job has outlived its group, as when a process that left it is stuck in a disk call.
  has_group_ended: Bool = false,
  leader: Identity? = none,
  // The process between the daemon and the leader, which adopts the job's orphans.
  tracker: Identity? = none,
  // The processes that were alive in the last snapshot.
  pub readonly alive: Set<Identity> = Set(),
  // Those of them that were seen for the first time, and were forks that hadn't run a program.
  new_forks: Map<Pid, Entry> = Map(),
}
  claim if @leader is none { @tracker is none }
  claim every method { @group == old @group }
  claim every method {
    if old @leader is not none { @leader == old @leader and @tracker == old @tracker }
  }

// Whether a process is plainly the job's: it was before, or it's in the job's group while that ID
// hasn't gone to a stranger, or the job's tracker has adopted it.
spec fn Family.owns(self, entry: Entry, snapshot: Snapshot) -> Bool {
  holder = snapshot.by_pid.get(@group)?.identity
  parent = snapshot.by_pid.get(entry.parent)?.identity
  is_jobs_group = not @has_group_ended and (holder is none or @leader is none or holder == @leader)
  @alive.has(entry.identity)
    or (entry.group == @group and is_jobs_group)
    or (parent is not none and parent == @tracker)
}

// Whether all of the job's processes that are in the snapshot have exited.
pub spec fn Family.is_gone_from(self, snapshot: Snapshot) -> Bool {
  opaque

  every _, entry in snapshot.by_pid {
    if @owns(entry, snapshot) { entry.has_exited }
  }
}

// Whether it's the same family, and has each of its processes that the snapshot shows alive.
pub spec fn Family.follows(self, earlier: Family, snapshot: Snapshot) -> Bool {
  @group == earlier.group and every _, entry in snapshot.by_pid {
    if earlier.owns(entry, snapshot) and not entry.has_exited { @alive.has(entry.identity) }
  }
}

pub fn Family.new(daemon: Pid, group: Pid) -> Family { Family { daemon, group } }

pub fn Family.update(edit self, snapshot: Snapshot) {
  // No living process of the job is missed, and nor is a living child of one.
  claim @follows(old self, snapshot)
  claim every _, entry in snapshot.by_pid {
    if snapshot.by_pid.get(entry.parent) is some(parent) and @alive.has(parent.identity) {
      entry.has_exited or @alive.has(entry.identity)
    }
  }

  claim if @alive.is_empty() { (old self).is_gone_from(snapshot) }

  // A process that has exited doesn't hold the job up.
  claim every member in @alive {
    snapshot.by_pid.get(member.pid) is some(entry)
      and entry.identity == member
      and not entry.has_exited
  }

  // The group is only given up once it has been seen empty.
  claim if @has_group_ended and not old @has_group_ended {
    every _, entry in snapshot.by_pid { entry.group != @group }
  }

  // A process is only taken for a new fork once.
  claim every pid, fork in @new_forks {
    snapshot.by_pid.get(pid) == fork and fork.is_bare_fork and not (old @alive).has(fork.identity)
  }

  @find_leader(snapshot)

  var alive = Set<Identity>(), new_forks = Map<Pid, Entry>()
  roots = @roots(snapshot)
  var pending = copy roots, visited = Set<Pid>()
  while pending.pop() is some(entry) {
    invariant are_in(snapshot.by_pid, pending)
    invariant every root in roots { visited.has(root.identity.pid) or pending.has(root) }
    invariant every pid, each in snapshot.by_pid {
      if visited.has(each.parent) { visited.has(pid) or pending.has(each) }
    }

    invariant every pid, each in snapshot.by_pid {
      if visited.has(pid) and not each.has_exited { alive.has(each.identity) }
    }

    invariant every member in alive {
      visited.has(member.pid)
        and snapshot.by_pid.get(member.pid) is some(each)
        and each.identity == member
        and not each.has_exited
    }

    if not visited.add(entry.identity.pid) { continue }
    pending.append(snapshot.children(entry.identity.pid))
    if entry.has_exited { continue }

    alive.add(entry.identity)
    if entry.is_bare_fork and not @alive.has(entry.identity) {
      new_forks[entry.identity.pid] = entry
    }
  }

  @alive = alive
  @new_forks = new_forks
  is_id_free = not snapshot.by_group.has(@group) and not snapshot.by_pid.has(@group)
  if is_id_free and not @alive.is_empty() { @has_group_ended = true }
}

// Adds up the job's size from the resident sizes of its processes.
pub fn Family.size(self, sizes: Map<Pid, Kilobytes>) -> Kilobytes {
  // It's never more than was seen, and only a new fork counts for less than its whole size.
  claim result <= sizes.entry_list().sum(each => each.value)
  claim result >= sizes.entry_list().sum(each => @least_share(each.key, each.value, sizes))

  largest =
    sizes.filter_map((pid, size) => if @new_forks.has(pid) { none } else { size }).max() else 0
  sizes.entry_list().sum(each => {
    fork = @new_forks.get(each.key) else return each.value

    // If its parent has gone, it may have been forked from any of the job's processes.
    inherited = if sizes.get(fork.parent) is some(size) and size > 0 { size } else { largest }
    own_part(each.value, inherited, fork.page_faults)
  })
}

// A new fork counts at least for the pages that it has touched, and for its growth over its parent.
spec fn Family.least_share(self, pid: Pid, size: Kilobytes, sizes: Map<Pid, Kilobytes>) -> Int {
  fork = @new_forks.get(pid) else return size
  parents_size = sizes.get(fork.parent) else 0
  max(min(size, 4 * fork.page_faults), if parents_size > 0 { size - parents_size } else { 0 })
}

// Between fork and exec, a child shows all of its parent's memory as its own, so its whole size
// would double that of a job that only runs a small command. But a worker may end before the next
// poll, so it can't be left out either. This is the part that it has taken since the fork. Its
// growth misses the inherited pages that it has rewritten, and its faults miss most of a huge page.
fn own_part(size: Kilobytes, inherited: Kilobytes, page_faults: Size) -> Kilobytes {
  claim size - inherited <= result <= size
  claim result >= min(size, 4 * page_faults)
  claim if size <= inherited { result <= 4 * page_faults }

  min(size, max(size - inherited, page_faults * page_kilobytes))
}

fn Family.find_leader(edit self, snapshot: Snapshot) {
  if @leader is not none or @has_group_ended { return }

  leader = snapshot.by_pid.get(@group) else return
  @leader = leader.identity

  // If the tracker has been killed, the parent may be init, whose other children aren't the job's.
  if snapshot.by_pid.get(leader.parent) is some(parent) and parent.parent == @daemon {
    @tracker = parent.identity
  }
}

// The family is these processes and their descendants.
fn Family.roots(self, snapshot: Snapshot) -> List<Entry> {
  require @leader is not none or @has_group_ended or not snapshot.by_pid.has(@group)

  claim are_in(snapshot.by_pid, result)
  claim every _, entry in snapshot.by_pid {
    if @owns(entry, snapshot) { result.has(entry) }
  }

  var roots = @alive.filter_map(member => snapshot.find(member))
  if @tracker is some(tracker) and snapshot.find(tracker) is not none {
    roots.append(snapshot.children(tracker.pid))
  }

  // Once a group is empty, its ID may go to a stranger.
  is_reused =
    @has_group_ended or (snapshot.by_pid.get(@group) is some(holder) and holder.identity != @leader)
  if not is_reused and snapshot.by_group.get(@group) is some(members) { roots.extend(members) }
  roots
}
