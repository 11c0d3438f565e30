// Works out which processes belong to one attempt of a job. That's its process group, and also
// whatever has left the group, as `timeout` and `setsid` do, since that memory is the job's too.
import ./procfs { Entry, Identity, Pid }

// All of the machine's processes, from one pass over /proc.
pub type Snapshot {
  by_pid: Map<Pid, Entry>,
  by_parent: Map<Pid, List<Entry>>,
  by_group: Map<Pid, List<Entry>>,
}
  // All three hold the same processes.
  claim every pid, entry in @by_pid { entry.identity.pid == pid }
  claim every _, entry in @by_pid { (@by_parent.get(entry.parent) else []).has(entry) }
  claim every _, entry in @by_pid { (@by_group.get(entry.group) else []).has(entry) }
  claim every _, entries in @by_parent { are_in(@by_pid, entries) }
  claim every _, entries in @by_group { are_in(@by_pid, entries) }

spec fn are_in(by_pid: Map<Pid, Entry>, entries: [Entry]) -> Bool {
  every entry in entries { by_pid.get(entry.identity.pid) == entry }
}

pub fn Snapshot.new(entries: [Entry]) -> Snapshot {
  claim if entries.all_distinct(entry => entry.identity.pid) { are_in(result.by_pid, entries) }

  by_pid = Map.of(entries, entry => (entry.identity.pid, entry))
  distinct = by_pid.values()
  Snapshot {
    by_pid,
    by_parent: distinct.group_by(entry => entry.parent),
    by_group: distinct.group_by(entry => entry.group),
  }
}

pub fn Snapshot.find(self, identity: Identity) -> Entry? {
  entry = try @by_pid.get(identity.pid)
  if entry.identity == identity { entry } else { none }
}

fn Snapshot.children(self, pid: Pid) -> List<Entry> { @by_parent.get(pid) else [] }

pub type Family {
  daemon: Pid,
  group: Pid,
  // The job has outlived its group, as when a process that left it is stuck in a disk call.
  has_group_ended: Bool = false,
  leader: Identity? = none,
  // The process between the daemon and the leader, which adopts the job's orphans.
  tracker: Identity? = none,
  // The processes that were alive in the last snapshot.
  pub readonly alive: Set<Identity> = Set(),
}
  claim if @leader is none { @tracker is none }
  claim every method { @group == old @group }
  claim every method {
    if old @leader is not none { @leader == old @leader and @tracker == old @tracker }
  }

// Whether a process is plainly the job's: it was before, or it's in the job's group while that ID
// hasn't gone to a stranger, or the job's tracker has adopted it.
spec fn Family.owns(self, entry: Entry, snapshot: Snapshot) -> Bool {
  holder = snapshot.by_pid.get(@group)?.identity
  parent = snapshot.by_pid.get(entry.parent)?.identity
  is_jobs_group = not @has_group_ended and (holder is none or @leader is none or holder == @leader)
  @alive.has(entry.identity)
    or (entry.group == @group and is_jobs_group)
    or (parent is not none and parent == @tracker)
}

// Whether all of the job's processes that are in the snapshot have exited.
pub spec fn Family.is_gone_from(self, snapshot: Snapshot) -> Bool {
  opaque

  every _, entry in snapshot.by_pid {
    if @owns(entry, snapshot) { entry.has_exited }
  }
}

// Whether it's the same family, and has each of its processes that the snapshot shows alive.
pub spec fn Family.follows(self, earlier: Family, snapshot: Snapshot) -> Bool {
  @group == earlier.group and every _, entry in snapshot.by_pid {
    if earlier.owns(entry, snapshot) and not entry.has_exited { @alive.has(entry.identity) }
  }
}

pub fn Family.new(daemon: Pid, group: Pid) -> Family { Family { daemon, group } }

pub fn Family.update(edit self, snapshot: Snapshot) {
  // No living process of the job is missed, and nor is a living child of one.
  claim @follows(old self, snapshot)
  claim every _, entry in snapshot.by_pid {
    if snapshot.by_pid.get(entry.parent) is some(parent) and @alive.has(parent.identity) {
      entry.has_exited or @alive.has(entry.identity)
    }
  }

  claim if @alive.is_empty() { (old self).is_gone_from(snapshot) }

  // A process that has exited doesn't hold the job up.
  claim every member in @alive {
    snapshot.by_pid.get(member.pid) is some(entry)
      and entry.identity == member
      and not entry.has_exited
  }

  // The group is only given up once it has been seen empty.
  claim if @has_group_ended and not old @has_group_ended {
    every _, entry in snapshot.by_pid { entry.group != @group }
  }

  @find_leader(snapshot)

  var alive = Set<Identity>()
  roots = @roots(snapshot)
  var pending = copy roots, visited = Set<Pid>()
  while pending.pop() is some(entry) {
    invariant are_in(snapshot.by_pid, pending)
    invariant every root in roots { visited.has(root.identity.pid) or pending.has(root) }
    invariant every pid, each in snapshot.by_pid {
      if visited.has(each.parent) { visited.has(pid) or pending.has(each) }
    }

    invariant every pid, each in snapshot.by_pid {
      if visited.has(pid) and not each.has_exited { alive.has(each.identity) }
    }

    invariant every member in alive {
      visited.has(member.pid)
        and snapshot.by_pid.get(member.pid) is some(each)
        and each.identity == member
        and not each.has_exited
    }

    if not visited.add(entry.identity.pid) { continue }
    pending.append(snapshot.children(entry.identity.pid))
    if not entry.has_exited { alive.add(entry.identity) }
  }

  @alive = alive
  is_id_free = not snapshot.by_group.has(@group) and not snapshot.by_pid.has(@group)
  if is_id_free and not @alive.is_empty() { @has_group_ended = true }
}

fn Family.find_leader(edit self, snapshot: Snapshot) {
  if @leader is not none or @has_group_ended { return }

  leader = snapshot.by_pid.get(@group) else return
  @leader = leader.identity

  // If the tracker has been killed, the parent may be init, whose other children aren't the job's.
  if snapshot.by_pid.get(leader.parent) is some(parent) and parent.parent == @daemon {
    @tracker = parent.identity
  }
}

// The family is these processes and their descendants.
fn Family.roots(self, snapshot: Snapshot) -> List<Entry> {
  require @leader is not none or @has_group_ended or not snapshot.by_pid.has(@group)

  claim are_in(snapshot.by_pid, result)
  claim every _, entry in snapshot.by_pid {
    if @owns(entry, snapshot) { result.has(entry) }
  }

  var roots = @alive.filter_map(member => snapshot.find(member))
  if @tracker is some(tracker) and snapshot.find(tracker) is not none {
    roots.append(snapshot.children(tracker.pid))
  }

  // Once a group is empty, its ID may go to a stranger.
  is_reused =
    @has_group_ended or (snapshot.by_pid.get(@group) is some(holder) and holder.identity != @leader)
  if not is_reused and snapshot.by_group.get(@group) is some(members) { roots.extend(members) }
  roots
}
