// Words the queue's state for people.
import printf
import unicode
import ./job { Exit, Job, State, UserId }
import ./schedule { JobId, Refusal, Schedule }
import ./sizes { format, format_peak }
import ./times

// `names` gives users' names by their IDs.
pub fn list(
  queue: Schedule,
  includes_ended: Bool,
  names: Map<UserId, Text>,
  now: MonotonicTime,
) -> Text {
  var rows: List<List<Text>> = [
    ["JOB", "USER", "STATE", "GRANT", "PEAK", "RETRIES", "TIME", "LIMIT", "COMMAND"],
  ]
  for at, each in queue.jobs {
    if each.state is :ended(_) and not includes_ended { continue }
    rows.push([
      "{at + 1}",
      names.get(each.owner) else "{each.owner}",
      label(each.state),
      format(each.grant),
      if each.peak == 0 { "-" } else { format_peak(each.peak) },
      "{each.retries}",
      format_time(each.time_run(now)),
      format_time(each.limit),
      printf.replace_control_chars(each.title),
    ])
  }

  "{format(queue.free())} free of {format(queue.budget)}\n" + unicode.format_table(rows, [
    :right,
    :left,
    :left,
    :right,
    :right,
    :right,
    :right,
    :right,
    :left,
  ])
}

fn format_time(time: Duration?) -> Text { time.map(each => times.format(each)) else "-" }

table label(state: State) -> Str {
  :waiting                      => "waiting"
  :running                      => "running"
  :stopping(_)                  => "stopping"
  :ended(:finished(:exited(0))) => "done"
  :ended(:finished(_))          => "error"
  :ended(:cut_short(_))         => "error"
  :ended(:failed(_))            => "failed"
  :ended(:timed_out)            => "timeout"
  :ended(:canceled)             => "canceled"
}

claim every state: State {
  (label(state) == "done") == (state == :ended(:finished(:exited(0))))
}

// Says why a job is waiting, or else what has become of it.
pub fn why(queue: Schedule, id: JobId, now: MonotonicTime) -> Text {
  if not queue.has(id) { fail Refusal.no_such_job }

  subject = queue.job(id)
  grant = format(subject.grant)
  peak = format_peak(subject.peak)
  explanation: Text = match subject.state {
    :waiting => "is waiting{retry_note(subject)}: {obstacle(queue, id, now)}"
    :running => "is running with a grant of {grant}"
    :stopping(:overrun) =>
      "is stopping: it reached {peak} with a grant of {grant}, and its processes haven't all exited"
    :stopping(:timeout) => "is stopping: it ran out of time, and its processes haven't all exited"
    :stopping(:cancel) => "is stopping: it was canceled, and its processes haven't all exited"
    :ended(:finished(exit)) => describe(exit)
    :ended(:cut_short(exit)) => "{describe(exit)}, and left processes running, which were killed"
    :ended(:failed(:no_retries_left)) =>
      "failed with a peak of {peak}: it overran a grant of {grant}, after {subject.retries} retries"
    :ended(:failed(:double_is_over_budget)) => "failed with a peak of {peak}: it overran a grant of {grant}, and twice that is over the budget"
    :ended(:timed_out) => "ran out of its time limit of {format_time(subject.limit)}"
    :ended(:canceled) => "was canceled"
  }

  "job {id} {explanation}\n"
}

pub fn extended(queue: Schedule, id: JobId) -> Text {
  "job {id} now has a limit of {format_time(queue.job(id).limit)}\n"
}

fn retry_note(subject: Job) -> Text {
  if subject.retries == 0 { "" } else { " for retry {subject.retries} of {job.max_retries}" }
}

fn start_note(queue: Schedule, id: JobId, now: MonotonicTime) -> Text {
  if queue.first_waiting() != id { return "" }
  reservation = queue.reservation() else return ""
  ", so it's due to start within {times.format(max(reservation.start - now, 0s).round_up(1s))}"
}

fn obstacle(queue: Schedule, id: JobId, now: MonotonicTime) -> Text {
  match queue.obstacle(id, now) {
    some(:behind(first)) => "jobs start in order, and job {first} is next"
    some(:too_little_free(free)) => "it needs {format(queue.job(id).grant)}, and only {format(free)} of {format(queue.budget)} is free"
      + start_note(queue, id, now)
    some(:too_many_running) => "the queue's limit on open files only lets it run {queue.capacity.with_noun("job", "jobs")} at once"
    some(:could_delay(first)) => "starting it now could delay job {first}"
    none => "it's about to start"
  }
}

fn describe(exit: Exit) -> Text {
  match exit {
    :exited(code) => "exited with code {code}"
    :killed(signal) => "was killed by signal {signal}"
    :not_started(why) => "couldn't start: {printf.replace_control_chars(why)}"
    :needed_terminal => "was stopped, because it asked for a terminal"
    :stopped => "was stopped"
  }
}

pub fn refusal(reason: Refusal, queue: Schedule) -> Text {
  match reason {
    :over_budget => "the grant is over the whole budget of {format(queue.budget)}"
    :no_such_job => "there's no such job"
    :not_yours => "that job is another user's"
    :already_ended => "that job has already ended"
    :already_stopping => "that job is already stopping"
    :no_limit => "that job has no time limit"
    :limit_too_long => "a limit can't be over 365d"
    :would_delay(first) => "that job passed job {first}, and that much more time could delay it"
  }
}
