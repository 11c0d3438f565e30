// One job's life, from waiting to its end. It knows nothing of processes or of other jobs.
import ./sizes { Allowance, Kilobytes }

pub type UserId = Int

pub type Outcome = exited(code: Int) | killed(signal: Int) | not_started(why: Text)
pub type State = waiting | running | ended(Outcome)

pub type Job {
  pub readonly owner: UserId,
  pub readonly title: Text,
  pub readonly grant: Allowance,
  pub readonly state: State = :waiting,
}

pub fn Job.new(owner: UserId, title: Str, grant: Allowance) -> Job { Job { owner, title, grant } }

pub fn Job.is_active(self) -> Bool { @state is :running }

// How much of the budget the job takes up now.
pub fn Job.held(self) -> Kilobytes {
  if @is_active() { @grant } else { 0 }
}

pub fn Job.start(edit self) {
  require @state is :waiting

  @state = :running
}

// Ends the current attempt. Call it only once all of the attempt's processes have exited.
pub fn Job.finish(edit self, outcome: Outcome) {
  require @is_active()

  @state = :ended(outcome)
}
