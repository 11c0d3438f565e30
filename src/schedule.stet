// Decides which jobs run. It uses no ports, so its rules can be proved.
must only panic explicitly

import ./job { Exit, Job, UserId }
import ./reservation { Reservation, due_by }
import ./sizes { Allowance, Kilobytes }
import ./times { Limit }

// Jobs are numbered from 1, in the order that they were submitted.
pub type JobId = Int

pub type Refusal =
  | over_budget
  | no_such_job
  | not_yours
  | already_ended
  | already_stopping
  | no_limit
  | limit_too_long
  | would_delay(first: JobId)

// Why a waiting job hasn't started.
pub type Obstacle =
  | behind(first: JobId)
  | too_little_free(free: Kilobytes)
  | too_many_running
  | could_delay(first: JobId)

// How many jobs the daemon can watch at once.
pub type Capacity = Int where it >= 1

pub const any_number: Capacity = Int.max_value()

// The sum of the grants of the jobs that may have processes.
spec fn granted(jobs: [Job]) -> Int {
  jobs.sum(each => if each.state is :waiting | :ended(_) { 0 } else { each.grant })
}

// Whether one change can turn a job from `before` into `after`.
pub spec fn is_step(before: Job, after: Job) -> Bool {
  is_requeued = before.state is not :waiting and after.state is :waiting
  is_started = before.state is :waiting and after.state is :running
  is_same_job = after.owner == before.owner and after.title == before.title
  keeps_its_time = match before.limit {
    some(had) => after.limit is some(limit) and limit >= had
    none => after.limit is none
  }

  is_counted = after.retries == before.retries + (if is_requeued { 1 } else { 0 })
    and after.starts == before.starts + (if is_started { 1 } else { 0 })
  is_allowed = match before.state {
    :waiting => after.state is :waiting | :running | :ended(:canceled)
    :running => after.state is :running | :stopping(_) | :ended(:finished(_) | :cut_short(_))
    :stopping(:overrun) =>
      after.state is :stopping(:overrun | :cancel) | :waiting | :ended(:failed(_))
    :stopping(:timeout) => after.state is :stopping(:timeout | :cancel) | :ended(:timed_out)
    :stopping(:cancel) => after.state is :stopping(:cancel) | :ended(:canceled)
    :ended(_) => after.state == before.state
  }

  is_same_job
    and keeps_its_time
    and is_counted
    and is_allowed
    and after.grant == (if is_requeued { 2 * before.grant } else { before.grant })
    and after.peak >= before.peak
    and (is_started or after.started_at == before.started_at)
}

// Each number still names the same job, which is at most one step further on.
pub spec fn keeps_each_job(before: [Job], after: [Job]) -> Bool {
  before.size <= after.size and every at in 0..before.size { is_step(before[at], after[at]) }
}

pub spec fn keeps_limits(before: [Job], after: [Job]) -> Bool {
  before.size <= after.size and every at in 0..before.size { after[at].limit == before[at].limit }
}

// No job has been added or removed, and only this one may have changed.
pub spec fn changes_only(id: JobId, before: [Job], after: [Job]) -> Bool {
  before.size == after.size
    and every at in 0..before.size { at == id - 1 or after[at] == before[at] }
}

// What every waiting job is judged by, worked out once for them all.
type Front { first: JobId, free: Kilobytes, is_full: Bool, reservation: Reservation? }

// A stream of small jobs mustn't keep a large one waiting forever, so a job only passes the first
// in line if that's sure not to delay it.
fn Front.obstacle(self, id: JobId, waiting: Job, now: MonotonicTime) -> Obstacle? {
  is_later = id != @first
  if is_later and waiting.limit is none { return :behind(@first) }
  if waiting.grant > @free { return :too_little_free(@free) }
  if @is_full { return :too_many_running }
  is_allowed = @reservation is some(reserved) and reserved.allows(waiting, now)
  if is_later and not is_allowed { :could_delay(@first) } else { none }
}

pub type Schedule {
  pub readonly budget: Allowance,
  pub readonly capacity: Capacity,
  pub readonly jobs: List<Job> = [],
  admissions: Int = 0,
}
  // The grants of the running jobs never add up to more than the budget.
  claim granted(@jobs) <= @budget
  // No job waits for more memory than there can ever be.
  claim every each in @jobs { each.grant <= @budget }
  claim @jobs.count(each => each.is_active()) <= @capacity
  claim every method { @budget == old @budget and @capacity == old @capacity }
  // Job's own claims would allow a job to be swapped for a new one, with its retries back at 0.
  claim every method { keeps_each_job(old @jobs, @jobs) }
  claim every method except [extend] { keeps_limits(old @jobs, @jobs) }
  // A job passes all the older ones that are waiting when it starts, and no others. Each pass lasts
  // for as long as the one job runs and the other waits.
  claim @admissions >= 0 and every each in @jobs { each.turn <= @admissions }
  claim every method {
    every id in 1..=(old @jobs).size {
      every older in 1..id {
        @has_passed(id, older)
          == (@job(id).is_active()
            and @job(older).state is :waiting
            and ((old self).job(id).state is :waiting or (old self).has_passed(id, older)))
      }
    }
  }

spec fn Schedule.is_first(self, id: JobId) -> Bool {
  @has(id)
    and @job(id).state is :waiting
    and every earlier in @jobs[..id - 1] { earlier.state is not :waiting }
}

// Whether this much would be free at that moment, if every job stayed until it's due. A reserved
// start is the earliest such moment.
spec fn Schedule.has_room_at(self, size: Int, moment: MonotonicTime) -> Bool {
  granted(@jobs) - due_by(@jobs, moment) + size <= @budget
}

// Whether `first` has a reserved start, by which `later` would be due or there's room for both.
spec fn Schedule.may_pass(self, later: Job, first: Job, now: MonotonicTime) -> Bool {
  later.limit is some(limit)
    and granted(@jobs) + first.grant > @budget
    and @has_room_at(first.grant, MonotonicTime.distant_future())
    and every moment: MonotonicTime {
      if @has_room_at(first.grant, moment) {
        now + limit + 5s <= moment or @has_room_at(first.grant + later.grant, moment)
      }
    }
}

// Whether there's a moment at which the first in line would fit, but not if this job, which has
// passed it, were to stay for that much longer.
spec fn Schedule.would_delay(self, id: JobId, more: Duration) -> Bool {
  @first_waiting() is some(first)
    and @has_passed(id, first)
    and @job(id).limit is some(limit)
    and any moment: MonotonicTime {
      due = @job(id).started_at + limit + 5s
      due <= moment < due + more
        and @has_room_at(@job(first).grant, moment)
        and not @has_room_at(@job(first).grant + @job(id).grant, moment)
    }
}

spec fn Schedule.may_start(self, id: JobId, now: MonotonicTime) -> Bool {
  @has(id)
    and @job(id).state is :waiting
    and granted(@jobs) + @job(id).grant <= @budget
    and @jobs.count(each => each.is_active()) < @capacity
    and @first_waiting() is some(first)
    and (id == first or @may_pass(@job(id), @job(first), now))
}

pub fn Schedule.new(budget: Allowance, capacity: Capacity = any_number) -> Schedule {
  Schedule { budget, capacity }
}

pub fn Schedule.has(self, id: JobId) -> Bool { 1 <= id <= @jobs.size }

pub fn Schedule.job(self, id: JobId) -> read Job {
  require @has(id)

  @jobs[id - 1]
}

// The part of the budget that isn't granted to a running job.
pub fn Schedule.free(self) -> Kilobytes {
  claim result == @budget - granted(@jobs)

  var free: Kilobytes = @budget
  for each in @jobs { free -= each.held() }

  free
}

pub fn Schedule.submit(
  edit self,
  owner: UserId,
  command: Str,
  grant: Allowance,
  limit: Limit? = none,
) -> JobId {
  claim fails == (grant > @budget)
  claim if fails { @jobs == old @jobs }
  claim if succeeds {
    @jobs == old @jobs + [Job.new(owner, command, grant, limit)] and result == @jobs.size
  }

  if grant > @budget { fail Refusal.over_budget }
  @jobs.push(Job.new(owner, command, grant, limit))
  @jobs.size
}

pub fn Schedule.first_waiting(self) -> JobId? {
  claim every id in 1..=@jobs.size { (result == id) == @is_first(id) }
  claim if result is some(id) { @has(id) }

  (try @jobs.find_where(each => each.state is :waiting)) + 1
}

// The reservation of the first in line. It's none if that job fits now, or can't without the memory
// of a job that has no limit.
pub fn Schedule.reservation(self) -> Reservation? {
  claim if @first_waiting() is some(id) and granted(@jobs) + @job(id).grant > @budget {
    every moment: MonotonicTime {
      @has_room_at(@job(id).grant, moment) == (result is some(found) and found.start <= moment)
    }
  }

  first = @job(try @first_waiting())
  reservation.reserve(@jobs, try Allowance.of(first.grant - @free()))
}

fn Schedule.front(self) -> Front? {
  Front {
    first: try @first_waiting(),
    free: @free(),
    is_full: @jobs.count(each => each.is_active()) >= @capacity,
    reservation: @reservation(),
  }
}

// Returns none if the job can start now.
pub fn Schedule.obstacle(self, id: JobId, now: MonotonicTime) -> Obstacle? {
  require @has(id) and @job(id).state is :waiting

  claim (result is none) == @may_start(id, now)

  front = @front() else panic("this job is waiting")
  front.obstacle(id, @job(id), now)
}

fn Schedule.next_to_start(self, now: MonotonicTime) -> JobId? {
  claim if result is some(id) { @may_start(id, now) }
  claim every id in 1..(result else @jobs.size + 1) { not @may_start(id, now) }

  front = try @front()
  for at, each in @jobs {
    if each.state is :waiting and front.obstacle(at + 1, each, now) is none { return at + 1 }
  }

  none
}

// Marks the oldest job that has nothing in its way as running, and returns it.
pub fn Schedule.start_next(edit self, now: MonotonicTime) -> JobId? {
  // It now counts as running.
  claim if result is some(id) {
    @has(id)
      and (old self).job(id).state is :waiting
      and @job(id).state is :running
      and @job(id).started_at == now
  }

  claim if result is some(id) { changes_only(id, old @jobs, @jobs) } else { @jobs == old @jobs }

  // It's the oldest of those that may start, and none is left waiting that may.
  claim if result is some(id) { (old self).may_start(id, now) }
  claim every id in 1..(result else @jobs.size + 1) { not (old self).may_start(id, now) }

  // The next two follow from `may_start` as it's written today, but they don't rely on it. So they
  // would still catch a mistake that was made in both that rule and the code.

  // A job only passes an older one if it has a limit.
  claim if result is some(id) {
    @job(id).limit is not none or every earlier in @jobs[..id - 1] { earlier.state is not :waiting }
  }

  // The oldest waiting job is only held back if its grant doesn't fit, or no more can be watched.
  claim if result is none and @jobs.first_where(each => each.state is :waiting) is some(next) {
    granted(@jobs) + next.grant > @budget or @jobs.count(each => each.is_active()) == @capacity
  }

  // A job that's still first in line would fit at every moment that it would have before.
  claim every id in 1..=@jobs.size {
    if (old self).is_first(id) and result != id {
      every moment: MonotonicTime {
        if (old self).has_room_at(@job(id).grant, moment) { @has_room_at(@job(id).grant, moment) }
      }
    }
  }

  // The queue is never stuck: nothing waits on an idle machine.
  claim if @jobs.any(each => each.state is :waiting) { @jobs.any(each => each.is_active()) }

  id = try @next_to_start(now)
  @admissions += 1
  @jobs[id - 1].start(now, @admissions)
  id
}

// Records a job's resident size. Returns true if that's over its grant, so it has to be killed.
pub fn Schedule.observe(edit self, id: JobId, size: Kilobytes) -> Bool {
  require @has(id) and @job(id).is_active()

  claim result == (size > @job(id).grant)
  claim @job(id).peak == max(old @job(id).peak, size)
  claim @job(id).state
    == if result and old @job(id).state is :running {
      :stopping(:overrun)
    } else {
      old @job(id).state
    }

  claim changes_only(id, old @jobs, @jobs)

  @jobs[id - 1].observe(size)
}

// Marks a job as out of time. It keeps its grant until `finish`.
pub fn Schedule.time_out(edit self, id: JobId) {
  require @has(id) and @job(id).state is :running and @job(id).limit is not none

  claim @job(id).state is :stopping(:timeout)
  claim changes_only(id, old @jobs, @jobs)

  @jobs[id - 1].time_out()
}

// Ends a job's attempt and frees its grant. Call it only once all its processes have exited. A job
// that's requeued keeps its place, ahead of those that were submitted after it.
pub fn Schedule.finish(
  edit self,
  id: JobId,
  exit: Exit,
  ended_at: MonotonicTime,
  killed_leftovers: Bool = false,
) {
  require @has(id) and @job(id).is_active()

  // An overrun is retried whenever the rules allow it.
  claim (@job(id).state is :waiting)
    == old (@job(id).state is :stopping(:overrun)
      and @job(id).retries < 2
      and 2 * @job(id).grant <= @budget)
  claim (@job(id).state is :ended(:finished(_)))
    == (old @job(id).state is :running and not killed_leftovers)
  claim not @job(id).is_active() and @job(id).peak == old @job(id).peak
  claim changes_only(id, old @jobs, @jobs)

  @jobs[id - 1].finish(exit, ended_at, killed_leftovers, @budget, @admissions)
}

// Cancels a job. If it's running, it keeps its grant until `finish`.
pub fn Schedule.cancel(edit self, id: JobId, user: UserId) {
  // Only its owner or root can cancel a job, and they always can until it has ended.
  claim succeeds
    == old (@has(id) and (user == @job(id).owner or user == 0) and @job(id).state is not :ended(_))
  claim if succeeds { @job(id).state is :stopping(:cancel) | :ended(:canceled) }
  claim if succeeds { @job(id).is_active() == old @job(id).is_active() }
  claim if succeeds { changes_only(id, old @jobs, @jobs) } else { @jobs == old @jobs }

  @check_may_change(id, user)
  @jobs[id - 1].cancel()
}

// Adds to a job's limit, for the attempt that's running and for any that follow.
pub fn Schedule.extend(edit self, id: JobId, user: UserId, more: Limit) {
  // Only its owner or root can extend a job, and they're only refused for one of these reasons.
  claim succeeds
    == old (@has(id)
      and (user == @job(id).owner or user == 0)
      and @job(id).state is :waiting | :running
      and @job(id).limit is some(limit)
      and limit + more <= 8760h
      and not @would_delay(id, more))
  claim if fails { identical(self, old self) }
  claim if succeeds {
    (old self).job(id).limit is some(had)
      and @job(id).limit is some(limit)
      and limit == had + more
      and @job(id).state == (old self).job(id).state
      and changes_only(id, old @jobs, @jobs)
  }

  // Unless the job is running and hasn't passed it, the first in line would fit at every moment
  // that it would have before.
  claim every first in 1..=@jobs.size {
    if succeeds and @is_first(first) and (@job(id).state is :waiting or @has_passed(id, first)) {
      every moment: MonotonicTime {
        if (old self).has_room_at(@job(first).grant, moment) {
          @has_room_at(@job(first).grant, moment)
        }
      }
    }
  }

  @check_may_change(id, user)
  if @job(id).state is :stopping(_) { fail Refusal.already_stopping }
  current = @job(id).limit else fail Refusal.no_limit
  limit = Limit.of(current + more) else fail Refusal.limit_too_long

  // Otherwise a job could pass on a short limit, and then take as long as it liked.
  if @first_waiting() is some(first) and @has_passed(id, first) {
    if @reservation() is some(reserved) and not reserved.allows_more(@job(id), more) {
      fail Refusal.would_delay(first)
    }
  }

  @jobs[id - 1].extend(limit)
}

// Whether a job's attempt started while an older job was waiting, as that one still is.
fn Schedule.has_passed(self, id: JobId, older: JobId) -> Bool {
  require @has(id) and @has(older)

  older < id
    and @job(id).is_active()
    and @job(older).state is :waiting
    and @job(older).turn < @job(id).turn
}

fn Schedule.check_may_change(self, id: JobId, user: UserId) {
  if not @has(id) { fail Refusal.no_such_job }
  if user != @job(id).owner and user != job.root { fail Refusal.not_yours }
  if @job(id).state is :ended(_) { fail Refusal.already_ended }
}
