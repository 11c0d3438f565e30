// Kills a job so that none of its processes can act on the death of another. Linux can't kill them
// all in one step, so they're paused first, and only killed once /proc shows that they all are.
import unix { SignalKind }
import ./family { Family, Snapshot }
import ./procfs { Identity }

// A process that's stuck in a disk call may never pause, and mustn't keep the others alive.
const patience = 1s

// The steps begin this far apart, and then each waits as long as all the earlier ones did.
const first_delay = 2ms

pub type Kill { family: Family, began: MonotonicTime, pub readonly next_step: MonotonicTime }

// Tells the processes to pause, so that they take no more memory. `advance` does the rest.
pub fn Kill.begin(take family: Family) -> Kill {
  _ = pause(family)
  now = Clock.monotonic()
  Kill { family, began: now, next_step: now }
}

// Takes the next step of each kill that's due one, and returns the keys of those that are done. It
// never waits, and they all share one listing of /proc.
pub fn advance(edit kills: Map<Int, Kill>) -> List<Int> {
  now = Clock.monotonic()
  due = kills.filter_map((key, each) => if each.next_step <= now { key } else { none })
  if due.is_empty() { return [] }

  // Only a listing that's begun once they have all paused is sure to have all that they've forked.
  paused = due.map(key => pause(kills[key].family))
  snapshot: Snapshot? = Snapshot.new(procfs.processes()) catch _ { none }
  var done = List<Int>()
  for at, key in due {
    if kills[key].step(paused[at], snapshot, now) {
      kills.swap_remove(key)
      done.push(key)
    }
  }

  done
}

// Returns whether it has sent SIGKILL. `snapshot` is none if /proc couldn't be listed.
fn Kill.step(edit self, paused: Set<Identity>, snapshot: Snapshot?, now: MonotonicTime) -> Bool {
  if snapshot is some(listed) { @family.update(listed) }
  is_still = snapshot is not none and paused.has_all(@family.alive)
  if not is_still {
    _ = pause(@family)
    if now < @began + patience {
      @next_step = min(now + max(now - @began, first_delay), @began + patience)
      return false
    }
  }

  // Any that hasn't paused goes first. Then it's the youngest, since the kernel wakes a paused
  // group or session, to hang it up, when the older process that it hangs from dies.
  for member in oldest_first(@family).reversed().sorted_by(each => paused.has(each)) {
    _ = send(member, :kill)
  }

  true
}

// Returns the processes that there's no need to wait for: those that have paused by now, and those
// that are gone or can't be signaled.
fn pause(family: Family) -> Set<Identity> {
  // A parent goes before its children, since a shell may take a paused child for a finished one.
  signaled = Set.of(oldest_first(family).filter(member => send(member, :stop)))

  // This reaches the forks that haven't been listed yet. Most of these processes lead no group.
  for member in signaled { _ = ProcessControl.signal_group(member.pid, :stop) }
  Set.of(family.alive.keys().filter(member => not signaled.has(member) or has_paused(member)))
}

fn has_paused(member: Identity) -> Bool {
  states = procfs.thread_states(member.pid) catch _ { return false }
  states.all(state => state is :paused | :exited)
}

fn oldest_first(family: Family) -> List<Identity> {
  family.alive.keys().sorted_by(member => (member.start_time, member.pid))
}

fn send(member: Identity, signal: SignalKind) -> Bool {
  ProcessControl.signal_exact(member.pid, member.start_time, signal) is :done
}
