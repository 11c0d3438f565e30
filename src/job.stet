// One job's life, from waiting to its end. It knows nothing of processes or of other jobs.
must only panic explicitly

import ./sizes { Allowance, Kilobytes }
import ./times { Limit }

pub const max_retries = 2

// How long a job that's canceled or out of time has to clean up, between SIGTERM and SIGKILL.
pub const grace = 5s

pub type UserId = Int
pub const root: UserId = 0

// How an attempt's command ended.
pub type Exit =
  | exited(code: Int)
  | killed(signal: Int)
  | not_started(why: Text)
  | needed_terminal
  | stopped

// Why a job that overran isn't retried.
pub type GivenUp = no_retries_left | double_is_over_budget

pub type Outcome =
  | finished(Exit)   // All of its processes ended without the queue killing any.
  | cut_short(Exit)  // Its first process ended, and the queue killed others that were left running.
  | failed(GivenUp)
  | timed_out
  | canceled

// A job that's stopping keeps its grant, since its processes may still hold that memory.
pub type Stop = overrun | timeout | cancel
pub type State = waiting | running | stopping(Stop) | ended(Outcome)

const max_title_chars = 200

// As much of a job's command as the list shows. It's kept for as long as the daemon runs.
pub type Title = Text where it.char_count() <= max_title_chars

fn title_of(command: Str) -> Title {
  if command.char_count() <= max_title_chars { return command }
  "{command.first_chars(max_title_chars - "...".size)}..."
}

pub type Job {
  pub readonly owner: UserId,
  pub readonly title: Title,
  pub readonly declared: Allowance,
  pub readonly grant: Allowance,
  pub readonly limit: Limit?,
  pub readonly retries: Size = 0,
  pub readonly starts: Size = 0,
  pub readonly peak: Kilobytes = 0,  // The largest size that was seen in any attempt.
  pub readonly state: State = :waiting,
  // These are when its latest attempt was admitted, and when the latest one to end did so.
  pub readonly started_at: MonotonicTime = MonotonicTime.distant_past(),
  pub readonly ended_at: MonotonicTime = MonotonicTime.distant_past(),
  // How many attempts the queue had admitted in all when this job's latest one began or ended.
  // Those times can't say which came first, since they may tie, and an end is noticed late.
  pub readonly turn: Int = 0,
}
  // No job is retried more than twice, so no command is started more than three times.
  claim @retries <= 2 and @starts <= 3
  claim @starts <= @retries + (if @state is :waiting { 0 } else { 1 })
  // Each retry has doubled the grant, and nothing else has changed it.
  claim @grant == @declared * [1, 2, 4][@retries]
  // The two claims above can't be met by rewriting a job's past, or by a start that isn't counted.
  claim every method { @declared == old @declared and @retries >= old @retries }
  claim every method {
    @starts == old @starts + (if old @state is :waiting and @state is :running { 1 } else { 0 })
  }
  // A job only fails for memory if it was seen over its grant.
  claim if @state is :stopping(:overrun) | :ended(:failed(_)) { @peak > @grant }
  // A job that has ended stays as it ended, and one that's being canceled never runs again.
  claim every method {
    if old @state is :ended(_) { @state == old @state }
  }
  claim every method {
    if old @state is :stopping(:cancel) { @state is :stopping(:cancel) | :ended(:canceled) }
  }
  // Only a job that has a limit is stopped for time. It's never retried, and never ends as done.
  claim if @state is :stopping(:timeout) | :ended(:timed_out) { @limit is not none }
  claim every method {
    if old @state is :stopping(:timeout) {
      @state is :stopping(:timeout | :cancel) | :ended(:timed_out)
    }
  }

pub fn Job.new(owner: UserId, command: Str, grant: Allowance, limit: Limit?) -> Job {
  Job { owner, title: title_of(command), declared: grant, grant, limit }
}

pub fn Job.is_active(self) -> Bool { @state is :running | :stopping(_) }

// How much of the budget the job takes up now.
pub fn Job.held(self) -> Kilobytes {
  if @is_active() { @grant } else { 0 }
}

// When it's due to be gone. It's none if it has no limit, or isn't running or stopping.
pub fn Job.due(self) -> MonotonicTime? {
  if @is_active() { @due_if_started(@started_at) } else { none }
}

pub fn Job.due_if_started(self, start: MonotonicTime) -> MonotonicTime? {
  start + (try @limit) + grace
}

// How long its current or last attempt has run. It's none if it's waiting, or has never started.
pub fn Job.time_run(self, now: MonotonicTime) -> Duration? {
  if @state is :waiting or @starts == 0 { return none }
  if @state is :ended(:finished(:not_started(_))) and @starts == 1 { return none }
  (if @is_active() { now } else { @ended_at }) - @started_at
}

pub fn Job.start(edit self, now: MonotonicTime, turn: Int) {
  require @state is :waiting

  @starts += 1
  @started_at = now
  @turn = turn
  @state = :running
}

// Records the job's resident size. Returns true if that's over its grant, so it has to be killed.
pub fn Job.observe(edit self, size: Kilobytes) -> Bool {
  require @is_active()

  claim result == (size > @grant)
  claim @peak == max(old @peak, size) and @grant == old @grant
  claim @state == if result and old @state is :running { :stopping(:overrun) } else { old @state }

  @peak = max(@peak, size)
  is_over = size > @grant
  if is_over and @state is :running { @state = :stopping(:overrun) }
  is_over
}

pub fn Job.extend(edit self, limit: Limit) {
  require @state is :waiting | :running and @limit is some(current) and current < limit

  @limit = limit
}

pub fn Job.time_out(edit self) {
  require @state is :running and @limit is not none

  @state = :stopping(:timeout)
}

// Ends the current attempt. Call it only once all of the attempt's processes have exited.
pub fn Job.finish(
  edit self,
  exit: Exit,
  ended_at: MonotonicTime,
  killed_leftovers: Bool,
  budget: Allowance,
  turn: Int,
) {
  require @is_active()

  // A job is requeued exactly when it overran, has a retry left and could run with twice the grant.
  claim (@state is :waiting)
    == old (@state is :stopping(:overrun) and @retries < 2 and 2 * @grant <= budget)
  claim @grant == if @state is :waiting { 2 * old @grant } else { old @grant }
  claim if old @state is :stopping(:overrun) { @state is :waiting | :ended(:failed(_)) }
  claim @peak == old @peak
  claim if old @state is :running {
    @state == :ended(if killed_leftovers { :cut_short(exit) } else { :finished(exit) })
  }

  @ended_at = ended_at
  @turn = turn
  match @state {
    :stopping(:overrun) => @retry_or_fail(budget)
    :stopping(:timeout) => @state = :ended(:timed_out)
    :stopping(:cancel) => @state = :ended(:canceled)
    else => @state = :ended(if killed_leftovers { :cut_short(exit) } else { :finished(exit) })
  }
}

fn Job.retry_or_fail(edit self, budget: Allowance) {
  require @state is :stopping(:overrun)

  if @retries == max_retries {
    @state = :ended(:failed(:no_retries_left))
  } else if @grant > budget / 2 {
    @state = :ended(:failed(:double_is_over_budget))
  } else {
    @retries += 1
    @grant *= 2
    @state = :waiting
  }
}

pub fn Job.cancel(edit self) {
  require @state is not :ended(_)

  @state = if @is_active() { :stopping(:cancel) } else { :ended(:canceled) }
}
