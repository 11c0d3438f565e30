// Follows each attempt's processes in /proc, and ends the attempt once they have all exited.
part of runner

pub const poll_interval = 250ms

// Whether the command's exit has been reported, and the snapshot has none of its processes alive.
spec fn Attempt.is_over(self, snapshot: Snapshot) -> Bool {
  @exit is not none and if @family is some(members) { members.is_gone_from(snapshot) }
}

spec fn Attempt.follows(self, earlier: Attempt, snapshot: Snapshot) -> Bool {
  if earlier.family is some(known) {
    @family is some(members) and members.follows(known, snapshot)
  }
}

// Looks at every running job in /proc. Call it once in each `poll_interval`.
pub fn Runner.poll(edit self) {
  // A job only loses its attempt, and so can only be retried, once all its processes have exited.
  claim every id, attempt in old @attempts {
    @attempts.has(id) or (last Snapshot.new returned snapshot and attempt.is_over(snapshot))
  }

  // An attempt that goes on forgets none of its living processes.
  claim every id, attempt in old @attempts {
    if @attempts.get(id) is some(now) {
      identical(now, attempt)
        or (last Snapshot.new returned snapshot and now.follows(attempt, snapshot))
    }
  }

  claim before Snapshot.new(entries) { last procfs.processes returned listed and listed == entries }

  if @attempts.is_empty() { return }

  snapshot = Snapshot.new(procfs.processes()) catch e {
    job_log.could_not_list_processes("{e}")
    return
  }

  ids = @attempts.keys()
  for at, id in ids {
    invariant @schedule.budget == old @schedule.budget
      and keeps_each_job(old @schedule.jobs, @schedule.jobs)
    invariant every later in ids[at..] {
      @attempts.has(later)
        and identical(@attempts[later], (old @attempts)[later])
        and @schedule.job(later) == (old @schedule).job(later)
    }

    invariant every each, attempt in old @attempts {
      @attempts.has(each) or attempt.is_over(snapshot)
    }

    invariant every each, attempt in old @attempts {
      if @attempts.get(each) is some(now) {
        identical(now, attempt) or now.follows(attempt, snapshot)
      }
    }

    invariant every each, attempt in old @attempts {
      if attempt.killed_leftovers { @remembers_kill(each) }
    }

    invariant keeps_submissions(old @submissions, @submissions, old @schedule.jobs.size)

    @poll_attempt(id, snapshot)
  }
}

// Finds the attempt's processes, and then measures them, or ends it if its command has exited.
fn Runner.poll_attempt(edit self, id: JobId, snapshot: Snapshot) {
  require @attempts.has(id)

  claim @attempts.has(id) or (old @attempts)[id].is_over(snapshot)
  claim if @attempts.get(id) is some(now) { now.follows((old @attempts)[id], snapshot) }

  // Once its command has exited, only a living process can keep an attempt from ending.
  claim if @attempts.get(id) is some(attempt) and attempt.exit is not none {
    attempt.family is some(members) and not members.alive.is_empty()
  }

  // Until then, it's measured each time.
  claim if (old @attempts)[id].exit is none { Runner.take_quick_reading called }

  claim changes_only(id, old @schedule.jobs, @schedule.jobs)
  claim keeps_others(id, old @attempts, @attempts)

  if edit @attempts[id].family is some(members) { members.update(snapshot) }
  if @attempts[id].exit is some(exit) {
    @finish_if_gone(id, exit)
  } else {
    @take_quick_reading(id, snapshot)
  }
}

// A command is reported as exited even if some of its processes couldn't be killed in time, as when
// one is stuck in a disk call. They still have their memory, so the job keeps its grant.
fn Runner.finish_if_gone(edit self, id: JobId, exit: Exit) {
  require @attempts.has(id)

  claim @attempts.has(id)
    == old (@attempts[id].family is some(members) and not members.alive.is_empty())
  claim if @attempts.get(id) is some(now) {
    identical(now, Attempt {
      ..(old @attempts)[id],
      killed_leftovers: true,
      last_seen: now.last_seen,
    })
  }

  claim changes_only(id, old @schedule.jobs, @schedule.jobs)
  claim keeps_others(id, old @attempts, @attempts)

  if @attempts[id].family is some(members) and not members.alive.is_empty() {
    @attempts[id].killed_leftovers = true
    @attempts[id].last_seen = Clock.monotonic()
    return @kill(id)
  }

  killed_leftovers = @attempts[id].killed_leftovers
  ended_at = @attempts[id].last_seen
  @attempts.swap_remove(id)
  @kills.swap_remove(id)
  @schedule.finish(id, exit, ended_at, killed_leftovers)
  match @schedule.job(id).state {
    :waiting => job_log.requeued(@schedule, id)
    :ended(outcome) => @record_end(id, outcome)
    :running | :stopping(_) => panic("the attempt has finished")
  }
}
