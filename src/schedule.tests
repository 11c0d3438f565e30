import random

const ann = 1000
const bob = 1001
const noon = MonotonicTime.distant_past() + 12h

fn with_timed_jobs(budget: Allowance, jobs: [(Allowance, Limit?)]) -> Schedule {
  var schedule = Schedule.new(budget)
  for (grant, limit) in jobs { _ = schedule.submit(ann, "job", grant, limit) }
  schedule
}

fn with_jobs(budget: Allowance, grants: [Allowance]) -> Schedule {
  with_timed_jobs(budget, grants.map(grant => (grant, none)))
}

fn Schedule.start_all(edit self, now: MonotonicTime = noon) -> List<JobId> {
  var started = List<JobId>()
  while @start_next(now) is some(id) { started.push(id) }
  started
}

test "jobs start while their grants fit, up to the exact budget" {
  var schedule = with_jobs(100, [60, 40, 1])
  expect schedule.start_all() == [1, 2] and schedule.free() == 0
  schedule.finish(2, :exited(0), noon)
  expect schedule.start_all() == [3] and schedule.free() == 39
}

test "a small job with no limit doesn't pass a large one, and each knows why it waits" {
  var schedule = with_jobs(100, [60, 50, 10])
  expect schedule.start_all() == [1]
  expect schedule.obstacle(2, noon) == :too_little_free(40)
    and schedule.obstacle(3, noon) == :behind(2)
  schedule.finish(1, :exited(0), noon)
  expect schedule.start_all() == [2, 3]
}

test "a job that could never start is refused" {
  var schedule = Schedule.new(100)
  expect schedule.submit(ann, "job", 101) fails :over_budget
  expect schedule.start_next(noon) is none
  expect schedule.submit(ann, "job", 100) == 1
}

test "the largest grants don't overflow" {
  var schedule = with_jobs(Int.max_value(), [Int.max_value(), Int.max_value()])
  expect schedule.start_all() == [1]
}

fn Schedule.overrun(edit self, id: JobId, size: Kilobytes) {
  expect @observe(id, size)
  @finish(id, :killed(9), noon)
}

test "a job may use all of its grant" {
  var schedule = with_jobs(100, [10])
  expect schedule.start_all() == [1] and not schedule.observe(1, 10)
  schedule.finish(1, :exited(3), noon)
  expect schedule.job(1).state == :ended(:finished(:exited(3))) and schedule.job(1).peak == 10
}

test "a job that keeps overrunning gets double twice, and then fails with its peak" {
  var schedule = with_jobs(100, [10])
  for (grant, size) in [(10, 11), (20, 90), (40, 41)] {
    expect schedule.start_all() == [1] and schedule.job(1).grant == grant
    schedule.overrun(1, size)
  }

  expect schedule.job(1).state == :ended(:failed(:no_retries_left)) and schedule.job(1).peak == 90
  expect schedule.start_next(noon) is none and schedule.free() == 100
}

test "a job that's stopping keeps its grant, and its retry goes ahead of later jobs" {
  var schedule = with_jobs(100, [50, 60])
  expect schedule.start_all() == [1] and schedule.observe(1, 51)
  expect schedule.start_next(noon) is none and schedule.free() == 50
  schedule.finish(1, :killed(9), noon)
  expect schedule.start_all() == [1] and schedule.free() == 0
}

test "a job fails at once if double its grant is over the budget" {
  budget = each(101, Int.max_value())
  var schedule = with_jobs(budget, [budget / 2 + 1, 1])
  expect schedule.start_all() == [1, 2]
  schedule.overrun(1, budget)
  expect schedule.job(1).state == :ended(:failed(:double_is_over_budget))
}

test "a job that something else killed isn't retried" {
  var schedule = with_jobs(100, [10])
  expect schedule.start_all() == [1]
  schedule.finish(1, :killed(9), noon)
  expect schedule.job(1).state == :ended(:finished(:killed(9)))
}

test "canceling a waiting job lets the next one start" {
  var schedule = with_jobs(100, [60, 50, 10])
  expect schedule.start_all() == [1]
  schedule.cancel(2, each(ann, job.root))
  expect schedule.start_all() == [3] and schedule.job(2).state == :ended(:canceled)
}

test "a canceled job keeps its grant until it's gone, and an overrun doesn't bring it back" {
  var schedule = with_jobs(100, [10])
  expect schedule.start_all() == [1]
  if each(true, false) { expect schedule.observe(1, 11) }
  schedule.cancel(1, ann)
  expect schedule.observe(1, 12) and schedule.free() == 90
  schedule.finish(1, :killed(9), noon)
  expect schedule.job(1).state == :ended(:canceled) and schedule.start_next(noon) is none
}

test "a cancel is refused for a job that's missing, someone else's or over" {
  var schedule = with_jobs(100, [10])
  expect schedule.cancel(each(Int.min_value(), 0, 2), ann) fails :no_such_job
  expect schedule.cancel(1, bob) fails :not_yours
  schedule.cancel(1, ann)
  expect schedule.cancel(1, ann) fails :already_ended
}

test "a grant of any size is doubled twice and no more" {
  declared = each(1, 1 << 20, (1 << 20) + 1, 1 << 40, Int.max_value() / 8)
  var schedule = with_jobs(Int.max_value(), [declared])
  for retries, factor in [1, 2, 4] {
    expect schedule.start_all() == [1]
    expect schedule.job(1).grant == factor * declared and schedule.job(1).retries == retries
    schedule.overrun(1, factor * declared + 1)
  }

  expect schedule.job(1).state == :ended(:failed(:no_retries_left))
  expect schedule.job(1).peak == 4 * declared + 1 and schedule.start_all() == []
}

test "the reserved start is when just enough jobs are due, with all that are due at that moment" {
  for (grant, limit, spare) in [(2, 1m, 1), (3, 1m, 0), (4, 2m, 6), (10, 2m, 0), (11, 1h, 4)] {
    var schedule =
      with_timed_jobs(16, [(5, 1h), (3, 2m), (1, none), (2, 1m), (4, 2m), (grant, none)])
    expect schedule.start_all() == [1, 2, 3, 4, 5]
    expect schedule.reservation() == Reservation { start: noon + limit + 5s, spare }
  }
}

test "a job that needs the memory of one with no limit has no reserved start" {
  var schedule = with_timed_jobs(16, [(2, none), (8, 1m), (15, none)])
  expect schedule.start_all() == [1, 2] and schedule.reservation() is none
  schedule.cancel(1, ann)
  expect schedule.reservation() is none
  schedule.finish(1, :stopped, noon)
  expect schedule.reservation() == Reservation { start: noon + 65s, spare: 1 }
}

test "a job passes if it's due by the reserved start, and not if it's a moment later" {
  var schedule = with_timed_jobs(16, [(10, 1m), (16, none)])
  expect schedule.start_all() == [1]
  for _ in 0..2 { _ = schedule.submit(ann, "job", 1, 30s) }
  expect schedule.start_next(noon + 30s) == 3
  expect schedule.start_all(noon + 30s + 1us) == []
}

test "jobs that outlast the reserved start share what the first in line leaves" {
  var schedule = with_timed_jobs(16, [(10, 1m), (12, none), (3, 1h), (2, 1h), (1, 1h)])
  expect schedule.start_all() == [1, 3, 5] and schedule.free() == 2
  expect schedule.obstacle(4, noon) == :could_delay(2)
  schedule.cancel(1, ann)
  schedule.finish(1, :stopped, noon)
  expect schedule.start_all() == [2]
}

test "nobody passes a job that has no reserved start" {
  var schedule = with_timed_jobs(16, [(2, none), (8, 1m), (15, none), (1, 10s)])
  expect schedule.start_all() == [1, 2] and schedule.obstacle(4, noon) == :could_delay(3)
  schedule.cancel(1, ann)
  schedule.finish(1, :stopped, noon)
  expect schedule.start_all() == [4]
}

test "a job doesn't pass on the memory of one that was due after the reserved start" {
  var schedule = with_timed_jobs(16, [(8, 1m), (4, 2m), (12, none), (4, 1h)])
  expect schedule.start_all() == [1, 2]
  expect schedule.start_all(noon + each(90s, 1h)) == []
}

test "a requeued job has to earn its pass again, unless it has become first in line" {
  var schedule = with_timed_jobs(16, [(8, 1m), (13, none), (2, 1h)])
  expect schedule.start_all() == [1, 3]
  schedule.overrun(3, 3)
  expect schedule.start_all() == [] and schedule.obstacle(3, noon) == :could_delay(2)
  schedule.overrun(1, 9)
  expect schedule.start_all() == [1]
}

test "a job that could pass is still bound by how many can be watched" {
  var schedule = Schedule.new(16, capacity: 2)
  for grant in [10, 16, 1, 1] { _ = schedule.submit(ann, "job", grant, 1m) }
  expect schedule.start_all() == [1, 3] and schedule.obstacle(4, noon) == :too_many_running
}

test "an extension moves a running job's due time, and its retry gets the new limit" {
  var schedule = with_timed_jobs(16, [(1, 1m)])
  expect schedule.start_all() == [1]
  for _ in 0..2 { schedule.extend(1, each(ann, job.root), 30s) }
  expect schedule.job(1).state == :running and schedule.job(1).due() == noon + 125s
  schedule.overrun(1, 2)
  expect schedule.start_all(noon + 1m) == [1] and schedule.job(1).due() == noon + 185s
}

test "a waiting job that's extended keeps its place, and needs a pass for its new limit" {
  var schedule = with_timed_jobs(16, [(10, 1m), (16, 1m), (16, 1m), (1, 1m)])
  schedule.extend(2, ann, 1h)
  schedule.extend(4, ann, 1s)
  expect schedule.start_all() == [1] and schedule.obstacle(4, noon) == :could_delay(2)
  schedule.finish(1, :exited(0), noon)
  expect schedule.start_all() == [2]
}

fn Schedule.expect_refusal(edit self, id: JobId, user: UserId, more: Limit, reason: Refusal) {
  before = copy @jobs
  @extend(id, user, more) catch e {
    expect e == reason and @jobs == before
    return
  }

  panic("the extension was accepted")
}

test "an extension is refused for the first reason that applies, and changes nothing" {
  limit: Limit? = each(none, 8759h)
  var schedule = with_timed_jobs(16, [(1, limit)])
  schedule.expect_refusal(each(Int.min_value(), 0, 2), bob, 2h, :no_such_job)
  expect schedule.start_all() == [1]
  schedule.expect_refusal(1, bob, 2h, :not_yours)
  schedule.expect_refusal(1, ann, 1h + 1s, if limit is none { :no_limit } else { :limit_too_long })
  match each(0..3) {
    0 => expect schedule.observe(1, 2)
    1 if limit is not none => schedule.time_out(1)
    else => schedule.cancel(1, ann)
  }

  schedule.expect_refusal(1, ann, 2h, :already_stopping)
  schedule.cancel(1, ann)
  schedule.finish(1, :stopped, noon)
  schedule.expect_refusal(1, bob, 2h, :not_yours)
  schedule.expect_refusal(1, ann, 2h, :already_ended)
}

test "a job that has passed can be extended up to the reserved start, and no further" {
  var schedule = with_timed_jobs(16, [(10, 1m), (16, none), (4, 30s)])
  expect schedule.start_all() == [1, 3]
  schedule.expect_refusal(3, each(ann, job.root), 31s, :would_delay(2))
  schedule.expect_refusal(3, ann, 8760h, :limit_too_long)
  schedule.extend(3, ann, 30s)
  schedule.expect_refusal(3, ann, 1s, :would_delay(2))

  // Job 1 passed nobody, so it may put off the reserved start.
  schedule.extend(1, ann, 1m)
  schedule.extend(3, ann, 1m)
  expect schedule.reservation()?.start == noon + 125s
}

test "jobs that have passed can outlast the reserved start, while there's room for them then" {
  var schedule = with_timed_jobs(16, [(10, 1m), (12, none), (4, 30s), (1, 30s)])
  expect schedule.start_all() == [1, 3, 4]
  for _ in 0..2 { schedule.extend(3, ann, 1h) }
  schedule.expect_refusal(4, ann, 1h, :would_delay(2))
  expect schedule.reservation() == Reservation { start: noon + 65s, spare: 0 }
}

test "a job has passed each older one that was waiting, and can't delay whichever is first" {
  var schedule = with_timed_jobs(16, [(10, 1m), (12, 1m), (16, none), (4, 1h)])
  expect schedule.start_all() == [1, 4]
  schedule.extend(4, ann, 1h)
  schedule.finish(1, :exited(0), noon)
  expect schedule.start_all() == [2]
  schedule.expect_refusal(4, ann, 1s, :would_delay(3))
}

test "a job has only passed a requeued one if it started after the requeue" {
  var schedule = with_timed_jobs(16, [(7, none), (4, 1m)])
  expect schedule.start_all() == [1, 2]
  schedule.overrun(1, 8)
  schedule.extend(2, ann, 1h)
  _ = schedule.submit(ann, "job", 4, 1h)
  expect schedule.start_all() == [3]
  schedule.expect_refusal(3, ann, 1h, :would_delay(1))
  schedule.extend(2, ann, 1h)
}

test "a pass is over once the job that was passed has started" {
  var schedule = with_timed_jobs(16, [(10, 1m), (8, none), (4, 1m)])
  expect schedule.start_all() == [1, 3]
  schedule.finish(1, :exited(0), noon)
  expect schedule.start_all() == [2]
  schedule.overrun(2, 9)
  schedule.extend(3, ann, 1h)
  expect schedule.reservation()?.start == noon + 1h + 65s
}

// A slow, plain model of who starts when. Its times are whole seconds after noon.
type ModelJob {
  grant: Int,
  limit: Int?,
  is_waiting: Bool = true,
  since: Int? = none,
  passed_by: List<Int> = [],  // the jobs that have started ahead of it during this wait
}

type Model { budget: Int, capacity: Int, jobs: List<ModelJob> = [], now: Int = 0 }

fn ModelJob.is_there_at(self, second: Int) -> Bool {
  since = @since else return false
  limit = @limit else return true
  second < since + limit + 5
}

fn Model.fits_now(self, at: Int) -> Bool {
  running = @jobs.filter(each => each.since is not none)
  running.size < @capacity and running.sum(each => each.grant) + @jobs[at].grant <= @budget
}

fn Model.reserved_start(self, first: Int) -> Int? {
  longest = @jobs.filter_map(each => each.limit).max() else 0
  for second in 0..@now + longest + 30 {
    held = @jobs.sum(each => if each.is_there_at(second) { each.grant } else { 0 })
    if held + @jobs[first].grant <= @budget { return second }
  }

  none
}

fn Model.start_all(edit self) -> List<JobId> {
  var started = List<JobId>()
  for at in 0..@jobs.size {
    if not @jobs[at].is_waiting or not @fits_now(at) { continue }
    first = @jobs.find_where(each => each.is_waiting) else panic("this one is")
    var trial = copy self
    trial.jobs[at] = ModelJob { ..@jobs[at], is_waiting: false, since: @now }
    if at != first {
      before = @reserved_start(first) else continue
      after = trial.reserved_start(first) else continue
      if @jobs[at].limit is none or after > before { continue }
    }

    @jobs = trial.jobs
    for edit older in @jobs[..at] {
      if older.is_waiting { older.passed_by.push(at) }
    }

    started.push(at + 1)
  }

  started
}

// Returns false if it's refused. Whether the job is stopping is left to the caller.
fn Model.extend(edit self, at: Int, seconds: Int) -> Bool {
  var trial = copy self
  trial.jobs[at].limit = (@jobs[at].limit else return false) + seconds
  if @jobs.find_where(each => each.is_waiting) is some(first) and @jobs[first].passed_by.has(at) {
    if trial.reserved_start(first) != @reserved_start(first) { return false }
  }

  @jobs = trial.jobs
  true
}

fn Schedule.accepts_extension(edit self, id: JobId, seconds: Int) -> Bool {
  @extend(id, ann, 1s * seconds) catch _ { return false }
  true
}

test "jobs start, and are extended, just when a plain model says so" (seed: u32) {
  var rng = random.new(seed), model = Model { budget: 16, capacity: 2 + rng.below(6) }
  var schedule = Schedule.new(16, model.capacity)
  for _ in 0..60 {
    model.now += rng.below(3)
    now = noon + 1s * model.now
    live = List
      .filled_by(model.jobs.size, at => at)
      .filter(at => schedule.jobs[at].state is not :ended(_))
    if rng.below(5) < 3 or live.is_empty() {
      grant = 1 + rng.below(if rng.below(3) == 0 { 16 } else { 4 })
      seconds: Int? = if rng.below(6) == 0 { none } else { 1 + rng.below(20) }
      _ = schedule.submit(ann, "job", grant, seconds.map(each => Limit(1s * each)))
      model.jobs.push(ModelJob { grant, limit: seconds })
    } else {
      at = live[rng.below(min(live.size, 5))]
      match (schedule.jobs[at].state, rng.below(4)) {
        (:running, 0) => expect schedule.observe(at + 1, 99)
        (:running, 1) if model.jobs[at].limit is not none => schedule.time_out(at + 1)
        (:waiting, _) | (_, 2) => schedule.cancel(at + 1, ann)
        else => schedule.finish(at + 1, :exited(0), now)
      }

      // The model is told of ends and retries, which other tests check.
      changed = schedule.jobs[at]
      if not changed.is_active() {
        is_waiting = changed.state is :waiting
        model.jobs[at] = ModelJob { grant: changed.grant, limit: model.jobs[at].limit, is_waiting }
      }
    }

    expect schedule.start_all(now) == model.start_all()
    for at in live {
      if rng.below(8) != 0 { continue }
      seconds = 1 + rng.below(10)
      is_allowed = schedule.jobs[at].state is :waiting | :running and model.extend(at, seconds)
      expect schedule.accepts_extension(at + 1, seconds) == is_allowed
      expect schedule.start_all(now) == model.start_all()
    }

    if model.jobs.find_where(each => each.is_waiting) is some(first) {
      if model.jobs[first].grant <= schedule.free() { continue }
      expect schedule.reservation()?.start == model.reserved_start(first).map(at => noon + 1s * at)
    }
  }
}
