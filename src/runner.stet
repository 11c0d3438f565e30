// Runs the jobs that the schedule admits, and tells it when they're gone.
import children
import exec
import unix
import ./accounts { Account }
import ./family { Family, Snapshot }
import ./footprint { Inheritances, Sample }
import ./job { Exit, Outcome, UserId, grace }
import ./job_log
import ./kill { Kill }
import ./launch { Launch }
import ./meter { Meter, Order, Subject }
import ./procfs
import ./schedule {
  Capacity, JobId, Schedule, any_number, changes_only, keeps_each_job, keeps_limits,
}
import ./sizes { Allowance, Kilobytes }
import ./times { Limit }

pub const poll_interval = 250ms

// The daemon keeps one open to talk to a job's tracker, one to wait for its exit, and one for what
// its shell may complain of.
pub const files_per_job = 3

const max_complaint_bytes = 1000

// A close reading slows a job down, so it isn't taken just to raise the peak by this much and 1%.
const peak_tolerance: Kilobytes = 4 << 10

// One run of a job's command. It lasts until the last of its processes has exited.
type Attempt {
  family: Family? = none,  // This is none if the command didn't start.
  exit: Exit? = none,
  // Its limit counts from here, so that it loses no time if the daemon is slow to start it.
  launched_at: MonotonicTime,
  ended_in_time: Bool = false,  // At its limit, there was no command left to stop.
  // When it was last known to be running. It ends at a poll, which may be a little later.
  last_seen: MonotonicTime,
  killed_leftovers: Bool = false,
  complaint: List<u8> = [],
  has_warned: Bool = false,
  inheritances: Inheritances = Map(),  // from the last close reading
}

// Whether the command's exit has been reported, and the snapshot has none of its processes alive.
spec fn Attempt.is_over(self, snapshot: Snapshot) -> Bool {
  @exit is not none and if @family is some(members) { members.is_gone_from(snapshot) }
}

spec fn Attempt.follows(self, earlier: Attempt, snapshot: Snapshot) -> Bool {
  if earlier.family is some(known) {
    @family is some(members) and members.follows(known, snapshot)
  }
}

spec fn keeps_others(id: JobId, before: Map<JobId, Attempt>, after: Map<JobId, Attempt>) -> Bool {
  every other, attempt in before {
    other == id or (after.has(other) and identical(after[other], attempt))
  }
}

type Submission { command: Launch, account: Account }

// The jobs up to `last` may have lost their submissions, but haven't got different ones.
spec fn keeps_submissions(
  before: Map<JobId, Submission>,
  after: Map<JobId, Submission>,
  last: JobId,
) -> Bool {
  every id, submission in after {
    id > last or (before.has(id) and identical(before[id], submission))
  }
}

pub type Runner {
  pub readonly schedule: Schedule,
  submissions: Map<JobId, Submission> = Map(),  // for each job that hasn't ended
  attempts: Map<JobId, Attempt> = Map(),
  kills: Map<JobId, Kill> = Map(),  // for each attempt that's being paused to be killed
  commands: children.Children<JobId>,
}
  // A job has its grant, and so isn't waiting to start again, for just as long as it has an
  // attempt.
  claim every id, _ in @attempts { @schedule.has(id) and @schedule.job(id).is_active() }
  claim every at, each in @schedule.jobs {
    if each.is_active() { @attempts.has(at + 1) }
  }
  // A kill never outlasts its attempt, and so can't hit a retry. Nor can that attempt end as done.
  claim every id, _ in @kills {
    @attempts.has(id)
      and (@schedule.job(id).state is :stopping(_) or @attempts[id].killed_leftovers)
  }
  // Only a poll ends an attempt, or changes which processes are known to be its own.
  claim every method except [poll, poll_attempt, finish_if_gone] {
    every id, attempt in old @attempts {
      @attempts.has(id) and identical(@attempts[id].family, attempt.family)
    }
  }
  // The moment that an attempt's limit counts from never moves.
  claim every method {
    every id, attempt in old @attempts {
      if @attempts.get(id) is some(now) { now.launched_at == attempt.launched_at }
    }
  }
  // An attempt whose leftovers were killed never ends as if they had finished.
  claim every method {
    every id, attempt in old @attempts {
      if attempt.killed_leftovers { @remembers_kill(id) }
    }
  }
  // Until a job ends, each attempt has the command and the account that were submitted.
  claim every at, each in @schedule.jobs { each.state is :ended(_) or @submissions.has(at + 1) }
  claim every id, _ in @submissions { @schedule.has(id) }
  claim every method {
    keeps_submissions(old @submissions, @submissions, old @schedule.jobs.size)
  }
  // The schedule is never swapped for another, or put back as it was.
  claim every method {
    @schedule.budget == old @schedule.budget and keeps_each_job(old @schedule.jobs, @schedule.jobs)
  }
  claim every method except [extend] { keeps_limits(old @schedule.jobs, @schedule.jobs) }

spec fn Runner.remembers_kill(self, id: JobId) -> Bool {
  match @attempts.get(id) {
    some(attempt) => attempt.killed_leftovers
    none => @schedule.has(id) and @schedule.job(id).state is not :ended(:finished(_))
  }
}

pub fn Runner.new(budget: Allowance, capacity: Capacity = any_number) -> Runner {
  Runner { schedule: Schedule.new(budget, capacity), commands: children.Children<JobId>.new(0) }
}

pub fn Runner.submit(
  edit self,
  take account: Account,
  grant: Allowance,
  take command: Launch,
  limit: Limit?,
) -> JobId {
  claim if succeeds {
    identical(@submissions[result], Submission { command: old command, account: old account })
  }

  claim if succeeds and old account is :other(user) { @schedule.job(result).owner == user.id }
  claim if succeeds { @schedule.job(result).limit == limit }

  id = @schedule.submit(account.user(), command.command_line(), grant, limit)
  @submissions[id] = Submission { command, account }
  job_log.submitted(@schedule, id)
  id
}

pub fn Runner.cancel(edit self, id: JobId, user: UserId) {
  claim before Schedule.cancel(_, canceled, asker) { canceled == id and asker == user }
  claim before children.Children<JobId>.stop(_, stopped) {
    stopped == id and Schedule.cancel returned _
  }

  was_running = @schedule.has(id) and @schedule.job(id).state is :running
  @schedule.cancel(id, user)
  if was_running { @commands.stop(id) }
  if @schedule.job(id).state is :ended(outcome) { @record_end(id, outcome) }
}

// A running attempt needn't be told, since its deadline is always worked out from the job's limit.
pub fn Runner.extend(edit self, id: JobId, user: UserId, more: Limit) {
  claim before Schedule.extend(_, extended, asker) { extended == id and asker == user }
  claim if succeeds {
    (old @schedule).job(id).limit is some(had)
      and @schedule.job(id).limit is some(limit)
      and limit == had + more
      and changes_only(id, old @schedule.jobs, @schedule.jobs)
  }

  claim if fails { identical(self, old self) } else { identical(@attempts, old @attempts) }

  @schedule.extend(id, user, more)
  job_log.extended(@schedule, id)
}

// The queue isn't saved, so the log names each job that will have to be submitted again.
pub fn Runner.begin_shutdown(edit self) {
  for id in @submissions.keys().sorted() {
    job_log.dropped(@schedule, id, @submissions[id].command.command_line())
  }

  // All of them are told first, so that their grace periods overlap. One that's paused stays so.
  for id in @attempts.keys() {
    if not @kills.has(id) { @commands.stop(id) }
  }
}

pub fn Runner.has_commands(self) -> Bool { not @commands.is_empty() }

// Stands in for `wait` after `begin_shutdown`, when recording an exit could only requeue its job.
pub fn Runner.wait_in_shutdown(edit self) {
  meter.until_reading(() => @commands.wait())
  while @commands.next() is not none {}
}

// Kills whatever has outlasted its grace period, and waits for it.
pub fn Runner.finish_shutdown(edit self) { @commands.stop_all() }

// Starts the next job, and returns false if none can start now.
pub fn Runner.start_next(edit self) -> Bool {
  // No command is started unless the schedule has just admitted it, and its last attempt is over.
  claim before Launch.start(_, started) {
    last Schedule.start_next returned some(id) and id == started
  }

  claim before Launch.start(_, started) { not (old @attempts).has(started) }
  claim before Launch.start(command, started, account) {
    identical((old @submissions)[started], Submission { command, account })
  }

  // Its limit counts from a reading of the clock that's taken once its command has been started.
  claim after Launch.start(_, started) returned _ {
    last Clock.monotonic returned time and @attempts[started].launched_at == time
  }

  claim Launch.start.calls.size <= 1
  claim never uses Exec.spawn except [Launch.start]

  now = Clock.monotonic()
  id = @schedule.start_next(now) else return false
  @attempts[id] = Attempt { launched_at: now, last_seen: now }
  job_log.admitted(@schedule, id)
  started = @submissions[id].command.start(id, @submissions[id].account)
  @attempts[id].launched_at = Clock.monotonic()
  if not @commands.add(id, started, stop: exec.StopOptions { grace }) {
    panic("a job only has one attempt at a time")
  }

  @attempts[id].family = @new_family(id)
  true
}

fn Runner.new_family(self, id: JobId) -> Family? {
  leader = Exec.pid(try @commands.child(id))
  if leader == 0 { none } else { Family.new(Process.pid(), leader) }
}

// Waits until a command exits or complains, a close reading is ready or the task is canceled, and
// records what the commands have done.
pub fn Runner.wait(edit self) {
  meter.until_reading(() => @commands.wait())
  while @commands.next() is some(event) {
    invariant every id, attempt in old @attempts {
      @attempts.has(id) and (@attempts[id].killed_leftovers or not attempt.killed_leftovers)
    }

    match event {
      :error(id, bytes) => {
        @attempts[id].complaint.extend(bytes)
        @attempts[id].complaint.truncate(max_complaint_bytes)
      }
      :exited(id, result) => {
        @attempts[id].exit = launch.exit_of(result.status, @attempts[id].complaint)
        @attempts[id].last_seen = Clock.monotonic()
        if launch.killed_leftovers(result) { @attempts[id].killed_leftovers = true }
      }
      :output(_, _) | :writable(_) => panic("only a job's standard error is a pipe")
    }
  }
}

// When a job has to be stopped for time. It's none if it has no limit, or is already ending.
fn Runner.deadline(self, id: JobId) -> MonotonicTime? {
  require @attempts.has(id)

  if @schedule.job(id).state is not :running or @attempts[id].ended_in_time { return none }
  @attempts[id].launched_at + (try @schedule.job(id).limit)
}

pub fn Runner.next_deadline(self) -> MonotonicTime? {
  @attempts.keys().filter_map(id => @deadline(id)).min()
}

// Begins to stop each job that has had its whole limit.
pub fn Runner.enforce_time_limits(edit self) {
  for id in @attempts.keys() { @stop_if_out_of_time(id) }
}

fn Runner.stop_if_out_of_time(edit self, id: JobId) {
  require @attempts.has(id)

  // No job is stopped for time before its attempt has had its whole limit.
  claim before Schedule.time_out(_, stopped) {
    stopped == id
      and (old @schedule).job(id).limit is some(limit)
      and last Clock.monotonic returned now
      and now >= (old @attempts)[id].launched_at + limit
  }

  claim before children.Children<JobId>.stop(_, stopped) {
    stopped == id and Schedule.time_out returned _
  }

  claim changes_only(id, old @schedule.jobs, @schedule.jobs)
  claim keeps_others(id, old @attempts, @attempts)

  deadline = @deadline(id) else return
  if Clock.monotonic() < deadline { return }

  // `exit` wouldn't do, since a daemon that's busy may not have heard of it yet.
  if @commands.child(id) is some(child) and not Exec.has_ended(child) {
    @schedule.time_out(id)
    @commands.stop(id)
    job_log.ran_out_of_time(@schedule, id)
  } else {
    @attempts[id].ended_in_time = true
  }
}

// Looks at every running job in /proc. Call it once in each `poll_interval`.
pub fn Runner.poll(edit self) {
  // A job only loses its attempt, and so can only be retried, once all its processes have exited.
  claim every id, attempt in old @attempts {
    @attempts.has(id) or (last Snapshot.new returned snapshot and attempt.is_over(snapshot))
  }

  // An attempt that goes on forgets none of its living processes.
  claim every id, attempt in old @attempts {
    if @attempts.get(id) is some(now) {
      identical(now, attempt)
        or (last Snapshot.new returned snapshot and now.follows(attempt, snapshot))
    }
  }

  claim before Snapshot.new(entries) { last procfs.processes returned listed and listed == entries }

  if @attempts.is_empty() { return }

  snapshot = Snapshot.new(procfs.processes()) catch e {
    job_log.could_not_list_processes("{e}")
    return
  }

  ids = @attempts.keys()
  for at, id in ids {
    invariant @schedule.budget == old @schedule.budget
      and keeps_each_job(old @schedule.jobs, @schedule.jobs)
    invariant every later in ids[at..] {
      @attempts.has(later)
        and identical(@attempts[later], (old @attempts)[later])
        and @schedule.job(later) == (old @schedule).job(later)
    }

    invariant every each, attempt in old @attempts {
      @attempts.has(each) or attempt.is_over(snapshot)
    }

    invariant every each, attempt in old @attempts {
      if @attempts.get(each) is some(now) {
        identical(now, attempt) or now.follows(attempt, snapshot)
      }
    }

    invariant every each, attempt in old @attempts {
      if attempt.killed_leftovers { @remembers_kill(each) }
    }

    invariant keeps_submissions(old @submissions, @submissions, old @schedule.jobs.size)

    @poll_attempt(id, snapshot)
  }
}

// Finds the attempt's processes, and then measures them, or ends it if its command has exited.
fn Runner.poll_attempt(edit self, id: JobId, snapshot: Snapshot) {
  require @attempts.has(id)

  claim @attempts.has(id) or (old @attempts)[id].is_over(snapshot)
  claim if @attempts.get(id) is some(now) { now.follows((old @attempts)[id], snapshot) }

  // Once its command has exited, only a living process can keep an attempt from ending.
  claim if @attempts.get(id) is some(attempt) and attempt.exit is not none {
    attempt.family is some(members) and not members.alive.is_empty()
  }

  // Until then, it's measured each time.
  claim if (old @attempts)[id].exit is none { Runner.take_quick_reading called }

  claim changes_only(id, old @schedule.jobs, @schedule.jobs)
  claim keeps_others(id, old @attempts, @attempts)

  if edit @attempts[id].family is some(members) { members.update(snapshot) }
  if @attempts[id].exit is some(exit) {
    @finish_if_gone(id, exit)
  } else {
    @take_quick_reading(id, snapshot)
  }
}

// Takes a quick reading, and orders a close one if that leaves the job's size in doubt.
fn Runner.take_quick_reading(edit self, id: JobId, snapshot: Snapshot) {
  require @attempts.has(id)

  claim before footprint.size(samples) {
    last Runner.sample_processes(_, id) returned taken and taken == samples
  }

  claim before Runner.kill_if_over_grant(_, enforced, size) {
    enforced == id and last footprint.size returned measured and measured == size
  }

  claim Runner.kill_if_over_grant called
  claim changes_only(id, old @schedule.jobs, @schedule.jobs)
  claim keeps_others(id, old @attempts, @attempts)

  // If its processes add up to more than its grant, it's either killed or looked at closely.
  claim last Runner.sample_processes returned samples
    and if samples.sum(each => each.after.resident()) > @schedule.job(id).grant {
      Runner.kill called or Meter.order called
    }

  samples = @sample_processes(id, snapshot)
  size = footprint.size(samples)
  @kill_if_over_grant(id, size)

  current = @schedule.job(id)
  if size <= current.grant and needs_close_reading(samples, current.grant, current.peak) {
    Meter.order(Order { subject: Subject { job: id, attempt: current.starts }, samples })
  }
}

// Whether a quick reading leaves a doubt that's worth the cost of a close one.
fn needs_close_reading(samples: [Sample], grant: Allowance, peak: Kilobytes) -> Bool {
  most = samples.sum(each => each.after.resident())
  may_be_over_grant = most > grant
  may_have_passed_peak = most - peak > peak_tolerance + most / 100

  // A small program is mostly its libraries, which a quick reading leaves out.
  may_have_doubled_peak = samples.any(each => each.after.resident() / 2 > peak)
  may_be_over_grant or may_have_passed_peak or may_have_doubled_peak
}

// A process whose size can't be read is left out, so the total is never more than was really seen.
fn Runner.sample_processes(edit self, id: JobId, snapshot: Snapshot) -> List<Sample> {
  require @attempts.has(id)

  claim identical(@schedule, old @schedule)
  claim keeps_others(id, old @attempts, @attempts)

  // Each size was read for one of the job's own processes.
  claim every sample in result {
    (old @attempts)[id].family is some(members)
      and members.alive.has(sample.entry.identity)
      and any procfs.usage(pid) returned usage {
        pid == sample.entry.identity.pid
          and sample == Sample.quick(
            sample.entry,
            usage,
            (old @attempts)[id].inheritances.get(sample.entry.identity),
          )
      }
  }

  // None of them is left out, unless its size couldn't be read.
  claim if (old @attempts)[id].family is some(members) {
    every member in members.alive {
      result.any(sample => sample.entry.identity == member) or procfs.usage(member.pid) failed _
    }
  }

  edit attempt = @attempts[id]
  members = attempt.family else return []
  var samples = List<Sample>(), problem: Text? = none
  for member in members.alive {
    entry = snapshot.find(member) else panic("the family has just been updated from this snapshot")
    usage = procfs.usage(member.pid) catch e {
      problem = "{e}"
      continue
    }

    samples.push(Sample.quick(entry, usage, attempt.inheritances.get(member)))
  }

  if problem is some(why) { attempt.warn_once(id, why) }
  samples
}

fn Attempt.warn_once(edit self, id: JobId, why: Str) {
  if not @has_warned { job_log.could_not_measure(id, why) }
  @has_warned = true
}

// Acts on the next close reading, and returns false if none is ready.
pub fn Runner.collect_close_reading(edit self) -> Bool {
  // A reading is only held against the attempt that it was taken of.
  claim before Runner.kill_if_over_grant(_, id, size) {
    last Meter.next_reading returned some(reading)
      and reading.subject == Subject { job: id, attempt: (old @schedule).job(id).starts }
      and reading.size == size
  }

  reading = Meter.next_reading() else return false
  id = reading.subject.job
  edit attempt = @attempts.get(id) else return true
  if attempt.exit is not none or reading.subject.attempt != @schedule.job(id).starts { return true }

  if reading.problem is some(why) { attempt.warn_once(id, why) }
  attempt.inheritances = reading.inheritances
  @kill_if_over_grant(id, reading.size)
  true
}

// Records a reading of either kind, which may raise the job's peak, and acts on an overrun.
fn Runner.kill_if_over_grant(edit self, id: JobId, size: Kilobytes) {
  require @attempts.has(id)

  // A job is killed exactly when the size that has been measured is over its grant.
  claim before Schedule.observe(_, observed, seen) { observed == id and seen == size }
  claim (Runner.kill called) == (size > @schedule.job(id).grant)
  claim before Runner.kill(_, killed) { killed == id }
  claim changes_only(id, old @schedule.jobs, @schedule.jobs)
  claim identical(@attempts, old @attempts)

  was_running = @schedule.job(id).state is :running
  if not @schedule.observe(id, size) { return }

  // There's no grace period, since a job that's ballooning would use it to take more.
  @kill(id)
  if was_running { job_log.overran(@schedule, id, size) }
}

// A command is reported as exited even if some of its processes couldn't be killed in time, as when
// one is stuck in a disk call. They still have their memory, so the job keeps its grant.
fn Runner.finish_if_gone(edit self, id: JobId, exit: Exit) {
  require @attempts.has(id)

  claim @attempts.has(id)
    == old (@attempts[id].family is some(members) and not members.alive.is_empty())
  claim if @attempts.get(id) is some(now) {
    identical(now, Attempt {
      ..(old @attempts)[id],
      killed_leftovers: true,
      last_seen: now.last_seen,
    })
  }

  claim changes_only(id, old @schedule.jobs, @schedule.jobs)
  claim keeps_others(id, old @attempts, @attempts)

  if @attempts[id].family is some(members) and not members.alive.is_empty() {
    @attempts[id].killed_leftovers = true
    @attempts[id].last_seen = Clock.monotonic()
    return @kill(id)
  }

  killed_leftovers = @attempts[id].killed_leftovers
  ended_at = @attempts[id].last_seen
  @attempts.swap_remove(id)
  @kills.swap_remove(id)
  @schedule.finish(id, exit, ended_at, killed_leftovers)
  match @schedule.job(id).state {
    :waiting => job_log.requeued(@schedule, id)
    :ended(outcome) => @record_end(id, outcome)
    :running | :stopping(_) => panic("the attempt has finished")
  }
}

fn Runner.record_end(edit self, id: JobId, outcome: Outcome) {
  require @schedule.has(id) and @schedule.job(id).state is :ended(_)

  @submissions.swap_remove(id)
  job_log.ended(@schedule, id, outcome)
}

// A process that can't be signaled is found again by the next poll.
fn Runner.kill(edit self, id: JobId) {
  // Either of these keeps the attempt from ending as done.
  proved require @attempts.has(id)
    and (@schedule.job(id).state is :stopping(_) or @attempts[id].killed_leftovers)

  if not @kills.has(id) and @attempts[id].family is some(members) {
    @kills[id] = Kill.begin(members)
  }
}

pub fn Runner.next_kill_step(self) -> MonotonicTime? {
  @kills.map((_, each) => each.next_step).min()
}

// Carries on with the kills that are under way. Call it after a poll or a reading, and again by
// `next_kill_step`.
pub fn Runner.advance_kills(edit self) {
  // The tracker has to be told last, since it kills in its own order.
  for id in kill.advance(edit @kills) {
    if @commands.child(id) is some(child) { _ = Exec.signal(child, :kill, true) }
  }
}
