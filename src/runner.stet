// Runs the jobs that the schedule admits, and tells it when they're gone. This file has the state,
// the rules that hold of it and the users' requests. The rest of the work is in its parts.
part runner/commands
part runner/polling
part runner/memory
part runner/time_limits
part runner/kills
part runner/shutdown

import children
import exec
import unix
import ./accounts { Account }
import ./family { Family, Snapshot }
import ./footprint { Inheritances, Sample }
import ./job { Exit, Outcome, UserId, grace }
import ./job_log
import ./kill { Kill }
import ./launch { Launch }
import ./meter { Meter, Order, Subject }
import ./procfs
import ./schedule {
  Capacity, JobId, Schedule, any_number, changes_only, keeps_each_job, keeps_limits,
}
import ./sizes { Allowance, Kilobytes }
import ./times { Limit }

// One run of a job's command. It lasts until the last of its processes has exited.
type Attempt {
  family: Family? = none,  // This is none if the command didn't start.
  exit: Exit? = none,
  // Its limit counts from here, so that it loses no time if the daemon is slow to start it.
  launched_at: MonotonicTime,
  ended_in_time: Bool = false,  // At its limit, there was no command left to stop.
  // When it was last known to be running. It ends at a poll, which may be a little later.
  last_seen: MonotonicTime,
  killed_leftovers: Bool = false,
  complaint: List<u8> = [],
  has_warned: Bool = false,
  inheritances: Inheritances = Map(),  // from the last close reading
}

spec fn keeps_others(id: JobId, before: Map<JobId, Attempt>, after: Map<JobId, Attempt>) -> Bool {
  every other, attempt in before {
    other == id or (after.has(other) and identical(after[other], attempt))
  }
}

type Submission { command: Launch, account: Account }

// The jobs up to `last` may have lost their submissions, but haven't got different ones.
spec fn keeps_submissions(
  before: Map<JobId, Submission>,
  after: Map<JobId, Submission>,
  last: JobId,
) -> Bool {
  every id, submission in after {
    id > last or (before.has(id) and identical(before[id], submission))
  }
}

pub type Runner {
  pub readonly schedule: Schedule,
  submissions: Map<JobId, Submission> = Map(),  // for each job that hasn't ended
  attempts: Map<JobId, Attempt> = Map(),
  kills: Map<JobId, Kill> = Map(),  // for each attempt that's being paused to be killed
  commands: children.Children<JobId>,
}
  // A job has its grant, and so isn't waiting to start again, for just as long as it has an
  // attempt.
  claim every id, _ in @attempts { @schedule.has(id) and @schedule.job(id).is_active() }
  claim every at, each in @schedule.jobs {
    if each.is_active() { @attempts.has(at + 1) }
  }
  // A kill never outlasts its attempt, and so can't hit a retry. Nor can that attempt end as done.
  claim every id, _ in @kills {
    @attempts.has(id)
      and (@schedule.job(id).state is :stopping(_) or @attempts[id].killed_leftovers)
  }
  // Only a poll ends an attempt, or changes which processes are known to be its own.
  claim every method except [poll, poll_attempt, finish_if_gone] {
    every id, attempt in old @attempts {
      @attempts.has(id) and identical(@attempts[id].family, attempt.family)
    }
  }
  // The moment that an attempt's limit counts from never moves.
  claim every method {
    every id, attempt in old @attempts {
      if @attempts.get(id) is some(now) { now.launched_at == attempt.launched_at }
    }
  }
  // An attempt whose leftovers were killed never ends as if they had finished.
  claim every method {
    every id, attempt in old @attempts {
      if attempt.killed_leftovers { @remembers_kill(id) }
    }
  }
  // Until a job ends, each attempt has the command and the account that were submitted.
  claim every at, each in @schedule.jobs { each.state is :ended(_) or @submissions.has(at + 1) }
  claim every id, _ in @submissions { @schedule.has(id) }
  claim every method {
    keeps_submissions(old @submissions, @submissions, old @schedule.jobs.size)
  }
  // The schedule is never swapped for another, or put back as it was.
  claim every method {
    @schedule.budget == old @schedule.budget and keeps_each_job(old @schedule.jobs, @schedule.jobs)
  }
  claim every method except [extend] { keeps_limits(old @schedule.jobs, @schedule.jobs) }

spec fn Runner.remembers_kill(self, id: JobId) -> Bool {
  match @attempts.get(id) {
    some(attempt) => attempt.killed_leftovers
    none => @schedule.has(id) and @schedule.job(id).state is not :ended(:finished(_))
  }
}

pub fn Runner.new(budget: Allowance, capacity: Capacity = any_number) -> Runner {
  Runner { schedule: Schedule.new(budget, capacity), commands: children.Children<JobId>.new(0) }
}

pub fn Runner.submit(
  edit self,
  take account: Account,
  grant: Allowance,
  take command: Launch,
  limit: Limit?,
) -> JobId {
  claim if succeeds {
    identical(@submissions[result], Submission { command: old command, account: old account })
  }

  claim if succeeds and old account is :other(user) { @schedule.job(result).owner == user.id }
  claim if succeeds { @schedule.job(result).limit == limit }

  id = @schedule.submit(account.user(), command.command_line(), grant, limit)
  @submissions[id] = Submission { command, account }
  job_log.submitted(@schedule, id)
  id
}

pub fn Runner.cancel(edit self, id: JobId, user: UserId) {
  claim before Schedule.cancel(_, canceled, asker) { canceled == id and asker == user }
  claim before children.Children<JobId>.stop(_, stopped) {
    stopped == id and Schedule.cancel returned _
  }

  was_running = @schedule.has(id) and @schedule.job(id).state is :running
  @schedule.cancel(id, user)
  if was_running { @commands.stop(id) }
  if @schedule.job(id).state is :ended(outcome) { @record_end(id, outcome) }
}

// A running attempt needn't be told, since its deadline is always worked out from the job's limit.
pub fn Runner.extend(edit self, id: JobId, user: UserId, more: Limit) {
  claim before Schedule.extend(_, extended, asker) { extended == id and asker == user }
  claim if succeeds {
    (old @schedule).job(id).limit is some(had)
      and @schedule.job(id).limit is some(limit)
      and limit == had + more
      and changes_only(id, old @schedule.jobs, @schedule.jobs)
  }

  claim if fails { identical(self, old self) } else { identical(@attempts, old @attempts) }

  @schedule.extend(id, user, more)
  job_log.extended(@schedule, id)
}

fn Runner.record_end(edit self, id: JobId, outcome: Outcome) {
  require @schedule.has(id) and @schedule.job(id).state is :ended(_)

  @submissions.swap_remove(id)
  job_log.ended(@schedule, id, outcome)
}
