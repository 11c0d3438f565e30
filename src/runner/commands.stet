// Starts each job's command, and hears of its exit.
part of runner

// The daemon keeps one open to talk to a job's tracker, one to wait for its exit, and one for what
// its shell may complain of.
pub const files_per_job = 3

const max_complaint_bytes = 1000

// Starts the next job, and returns false if none can start now.
pub fn Runner.start_next(edit self) -> Bool {
  // No command is started unless the schedule has just admitted it, and its last attempt is over.
  claim before Launch.start(_, started) {
    last Schedule.start_next returned some(id) and id == started
  }

  claim before Launch.start(_, started) { not (old @attempts).has(started) }
  claim before Launch.start(command, started, account) {
    identical((old @submissions)[started], Submission { command, account })
  }

  // Its limit counts from a reading of the clock that's taken once its command has been started.
  claim after Launch.start(_, started) returned _ {
    last Clock.monotonic returned time and @attempts[started].launched_at == time
  }

  claim Launch.start.calls.size <= 1
  claim never uses Exec.spawn except [Launch.start]

  now = Clock.monotonic()
  id = @schedule.start_next(now) else return false
  @attempts[id] = Attempt { launched_at: now, last_seen: now }
  job_log.admitted(@schedule, id)
  started = @submissions[id].command.start(id, @submissions[id].account)
  @attempts[id].launched_at = Clock.monotonic()
  if not @commands.add(id, started, stop: exec.StopOptions { grace }) {
    panic("a job only has one attempt at a time")
  }

  @attempts[id].family = @new_family(id)
  true
}

fn Runner.new_family(self, id: JobId) -> Family? {
  leader = Exec.pid(try @commands.child(id))
  if leader == 0 { none } else { Family.new(Process.pid(), leader) }
}

// Waits until a command exits or complains, a close reading is ready or the task is canceled, and
// records what the commands have done.
pub fn Runner.wait(edit self) {
  meter.until_reading(() => @commands.wait())
  while @commands.next() is some(event) {
    invariant every id, attempt in old @attempts {
      @attempts.has(id) and (@attempts[id].killed_leftovers or not attempt.killed_leftovers)
    }

    match event {
      :error(id, bytes) => {
        @attempts[id].complaint.extend(bytes)
        @attempts[id].complaint.truncate(max_complaint_bytes)
      }
      :exited(id, result) => {
        @attempts[id].exit = launch.exit_of(result.status, @attempts[id].complaint)
        @attempts[id].last_seen = Clock.monotonic()
        if launch.killed_leftovers(result) { @attempts[id].killed_leftovers = true }
      }
      :output(_, _) | :writable(_) => panic("only a job's standard error is a pipe")
    }
  }
}
