// Runs the jobs that the schedule admits, and tells it when they're gone.
import children
import exec
import logging
import unix
import ./accounts { Account }
import ./family { Family, Snapshot }
import ./job { Exit, Outcome, UserId }
import ./launch { Launch }
import ./procfs { Pid }
import ./schedule { JobId, Schedule }
import ./sizes { Allowance, Kilobytes }

pub const poll_interval = 250ms

// How long a canceled job has to clean up, between SIGTERM and SIGKILL.
pub const grace = 5s

const max_complaint_bytes = 1000

// One run of a job's command. It lasts until the last of its processes has exited.
type Attempt {
  family: Family?,  // This is none if the command didn't start.
  exit: Exit? = none,
  complaint: List<u8> = [],
  has_warned: Bool = false,
}

type Submission { command: Launch, account: Account }

pub type Runner {
  pub readonly schedule: Schedule,
  submissions: Map<JobId, Submission> = Map(),  // for each job that hasn't ended
  attempts: Map<JobId, Attempt> = Map(),
  commands: children.Children<JobId>,
}

pub fn Runner.new(budget: Allowance) -> Runner {
  Runner { schedule: Schedule.new(budget), commands: children.Children<JobId>.new(0) }
}

pub fn Runner.submit(
  edit self,
  take account: Account,
  grant: Allowance,
  take command: Launch,
) -> JobId {
  owner = account.user()
  id = @schedule.submit(owner, command.title(), grant)
  @submissions[id] = Submission { command, account }
  logging.log(:info, "submitted", numbers: [("job", id), ("user", owner), ("grant_kb", grant)])
  id
}

pub fn Runner.cancel(edit self, id: JobId, user: UserId) {
  was_running = @schedule.has(id) and @schedule.job(id).state is :running
  @schedule.cancel(id, user)
  if was_running { @commands.stop(id) }
  if @schedule.job(id).state is :ended(outcome) { @record_end(id, outcome) }
}

// The queue isn't saved, so the log names each job that will have to be submitted again.
pub fn Runner.shut_down(edit self) {
  for id in @submissions.keys().sorted() {
    dropped = @schedule.job(id)
    logging.log(
      :warn,
      "dropped",
      [("command", "{dropped.title}")],
      [("job", id), ("user", dropped.owner)],
    )
  }

  // All of them are told first, so that their grace periods overlap.
  for id in @attempts.keys() { @commands.stop(id) }
  @commands.stop_all()
}

// Starts the next job, and returns false if none can start now.
pub fn Runner.start_next(edit self) -> Bool {
  // No command is started unless the schedule has just admitted it.
  claim before Launch.start(_, started) {
    last Schedule.start_next returned some(id) and id == started
  }

  id = @schedule.start_next() else return false
  @log(:info, "admitted", id, [("free_kb", @schedule.free())])
  started = @submissions[id].command.start(id, @submissions[id].account)
  if not @commands.add(id, started, stop: exec.StopOptions { grace }) {
    panic("a job only has one attempt at a time")
  }

  @attempts[id] = Attempt { family: @new_family(id) }
  true
}

fn Runner.new_family(self, id: JobId) -> Family? {
  leader = Exec.pid(try @commands.child(id))
  if leader == 0 { none } else { Family.new(Process.pid(), leader) }
}

// Waits until a command exits or complains, or the task is canceled, and records what happened.
pub fn Runner.wait(edit self) {
  @commands.wait()
  while @commands.next() is some(event) {
    match event {
      :error(id, bytes) => {
        @attempts[id].complaint.extend(bytes)
        @attempts[id].complaint.truncate(max_complaint_bytes)
      }
      :exited(id, result) =>
        @attempts[id].exit = launch.exit_of(result.status, @attempts[id].complaint)
      :output(_, _) | :writable(_) => panic("only a job's standard error is a pipe")
    }
  }
}

// Looks at every running job in /proc. Call it once in each `poll_interval`.
pub fn Runner.poll(edit self) {
  if @attempts.is_empty() { return }

  snapshot = Snapshot.new(procfs.processes()) catch e {
    logging.error("can't list the processes", [("reason", "{e}")])
    return
  }

  for id in @attempts.keys() {
    if edit @attempts[id].family is some(members) { members.update(snapshot) }
    if @attempts[id].exit is some(exit) { @finish_if_gone(id, exit) } else { @check_size(id) }
  }
}

fn Runner.check_size(edit self, id: JobId) {
  size = @measure(id)
  was_running = @schedule.job(id).state is :running
  if not @schedule.observe(id, size) { return }

  // There's no grace period, since a job that's ballooning would use it to take more.
  @kill(id)
  if was_running { @log(:warn, "overrun", id, [("size_kb", size)]) }
}

// A process whose size can't be read is left out, so the total is never more than was really seen.
fn Runner.measure(edit self, id: JobId) -> Kilobytes {
  edit attempt = @attempts[id]
  members = attempt.family else return 0
  var sizes = Map<Pid, Kilobytes>()
  for member in members.alive {
    sizes[member.pid] = procfs.resident_size(member.pid) catch e {
      if not attempt.has_warned {
        logging.log(:error, "can't measure a process", [("reason", "{e}")], [("job", id)])
      }

      attempt.has_warned = true
      continue
    }
  }

  members.size(sizes)
}

// A command is reported as exited even if some of its processes couldn't be killed in time, as when
// one is stuck in a disk call. They still have their memory, so the job keeps its grant.
fn Runner.finish_if_gone(edit self, id: JobId, exit: Exit) {
  if @attempts[id].family is some(members) and not members.alive.is_empty() { return @kill(id) }

  @attempts.swap_remove(id)
  @schedule.finish(id, exit)
  match @schedule.job(id).state {
    :waiting => @log(:info, "requeued", id)
    :ended(outcome) => @record_end(id, outcome)
    :running | :stopping(_) => panic("the attempt has finished")
  }
}

fn Runner.record_end(edit self, id: JobId, outcome: Outcome) {
  @submissions.swap_remove(id)
  match outcome {
    :finished(exit) => @log(:info, "finished: {exit}", id)
    :failed(why) => @log(:error, "failed: {why}", id)
    :canceled => @log(:info, "canceled", id)
  }
}

// A process that can't be signaled is found again by the next poll.
fn Runner.kill(self, id: JobId) {
  if @commands.child(id) is some(child) { _ = Exec.signal(child, :kill, true) }
  if @attempts[id].family is some(members) {
    for member in members.alive {
      _ = ProcessControl.signal_exact(member.pid, member.start_time, :kill)
    }
  }
}

fn Runner.log(
  self,
  level: logging.Level,
  message: LogLine,
  id: JobId,
  more: [(LogLine, Int)] = [],
) {
  current = @schedule.job(id)
  var numbers: List<(LogLine, Int)> = [
    ("job", id),
    ("grant_kb", current.grant),
    ("peak_kb", current.peak),
    ("retries", current.retries),
  ]
  numbers.extend(more)
  logging.log(level, message, numbers: numbers)
}
