// Words the log's lines about jobs. Each is written once the schedule has recorded its event.
import logging
import system { LogField, LogRecord }
import ./job { Outcome }
import ./schedule { JobId, Schedule }
import ./sizes { Kilobytes }

pub fn submitted(queue: Schedule, id: JobId) {
  added = queue.job(id)
  numbers: List<(LogLine, Int)> = [("job", id), ("user", added.owner), ("grant_kb", added.grant)]
  logging.log(:info, "submitted", numbers: numbers)
}

pub fn admitted(queue: Schedule, id: JobId) {
  var numbers: List<(LogLine, Int)> = [("free_kb", queue.free())]
  if queue.first_waiting() is some(first) and first < id { numbers.push(("first_in_line", first)) }
  write(queue, id, :info, "admitted", numbers)
}

pub fn extended(queue: Schedule, id: JobId) { write(queue, id, :info, "extended") }

pub fn overran(queue: Schedule, id: JobId, size: Kilobytes) {
  write(queue, id, :warn, "overrun", [("size_kb", size)])
}

pub fn ran_out_of_time(queue: Schedule, id: JobId) { write(queue, id, :warn, "ran out of time") }

pub fn requeued(queue: Schedule, id: JobId) { write(queue, id, :info, "requeued") }

pub fn ended(queue: Schedule, id: JobId, outcome: Outcome) {
  match outcome {
    :finished(exit) => write(queue, id, :info, "finished: {exit}")
    :cut_short(exit) =>
      write(queue, id, :warn, "finished: {exit}, and left processes running, which were killed")
    :failed(why) => write(queue, id, :error, "failed: {why}")
    :timed_out => write(queue, id, :error, "timeout")
    :canceled => write(queue, id, :info, "canceled")
  }
}

pub fn dropped(queue: Schedule, id: JobId, command: Str) {
  fields = [
    LogField.text("command", command),
    LogField.number("job", id),
    LogField.number("user", queue.job(id).owner),
  ]

  // `logging.log` would cut a long command short.
  Log.record(LogRecord.new("dropped", :warn, fields, :event, max_text_bytes: system.no_limit))
}

pub fn could_not_measure(id: JobId, why: Str) {
  logging.log(:error, "can't measure a process", [("reason", "{why}")], [("job", id)])
}

pub fn could_not_list_processes(why: LogLine) {
  logging.error("can't list the processes", [("reason", why)])
}

// Writes the message with the job's own numbers, and then any others.
fn write(
  queue: Schedule,
  id: JobId,
  level: logging.Level,
  message: LogLine,
  more: [(LogLine, Int)] = [],
) {
  current = queue.job(id)
  var numbers: List<(LogLine, Int)> = [
    ("job", id),
    ("grant_kb", current.grant),
    ("peak_kb", current.peak),
    ("retries", current.retries),
  ]
  if current.limit is some(limit) { numbers.push(("limit_s", limit.seconds())) }
  numbers.extend(more)
  logging.log(level, message, numbers: numbers)
}
