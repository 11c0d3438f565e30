// Stops each attempt that has had its whole time limit.
part of runner

// When a job has to be stopped for time. It's none if it has no limit, or is already ending.
fn Runner.deadline(self, id: JobId) -> MonotonicTime? {
  require @attempts.has(id)

  if @schedule.job(id).state is not :running or @attempts[id].ended_in_time { return none }
  @attempts[id].launched_at + (try @schedule.job(id).limit)
}

pub fn Runner.next_deadline(self) -> MonotonicTime? {
  @attempts.keys().filter_map(id => @deadline(id)).min()
}

// Begins to stop each job that has had its whole limit.
pub fn Runner.enforce_time_limits(edit self) {
  for id in @attempts.keys() { @stop_if_out_of_time(id) }
}

fn Runner.stop_if_out_of_time(edit self, id: JobId) {
  require @attempts.has(id)

  // No job is stopped for time before its attempt has had its whole limit.
  claim before Schedule.time_out(_, stopped) {
    stopped == id
      and (old @schedule).job(id).limit is some(limit)
      and last Clock.monotonic returned now
      and now >= (old @attempts)[id].launched_at + limit
  }

  claim before children.Children<JobId>.stop(_, stopped) {
    stopped == id and Schedule.time_out returned _
  }

  claim changes_only(id, old @schedule.jobs, @schedule.jobs)
  claim keeps_others(id, old @attempts, @attempts)

  deadline = @deadline(id) else return
  if Clock.monotonic() < deadline { return }

  // `exit` wouldn't do, since a daemon that's busy may not have heard of it yet.
  if @commands.child(id) is some(child) and not Exec.has_ended(child) {
    @schedule.time_out(id)
    @commands.stop(id)
    job_log.ran_out_of_time(@schedule, id)
  } else {
    @attempts[id].ended_in_time = true
  }
}
