// Stops all of the jobs, when the daemon itself is stopping.
part of runner

// The queue isn't saved, so the log names each job that will have to be submitted again.
pub fn Runner.begin_shutdown(edit self) {
  for id in @submissions.keys().sorted() {
    job_log.dropped(@schedule, id, @submissions[id].command.command_line())
  }

  // All of them are told first, so that their grace periods overlap. One that's paused stays so.
  for id in @attempts.keys() {
    if not @kills.has(id) { @commands.stop(id) }
  }
}

pub fn Runner.has_commands(self) -> Bool { not @commands.is_empty() }

// Stands in for `wait` after `begin_shutdown`, when recording an exit could only requeue its job.
pub fn Runner.wait_in_shutdown(edit self) {
  meter.until_reading(() => @commands.wait())
  while @commands.next() is not none {}
}

// Kills whatever has outlasted its grace period, and waits for it.
pub fn Runner.finish_shutdown(edit self) { @commands.stop_all() }
