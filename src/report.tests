const noon = MonotonicTime.distant_past() + 12h

fn busy_queue() -> Schedule {
  var queue = Schedule.new(4096)
  for grant in [1024, 2048, 2048, 512] { _ = queue.submit(1000, "align", grant) }
  expect queue.start_next(noon) == 1 and queue.start_next(noon) == 2
  queue
}

test "a waiting job is told what it's waiting for" {
  queue = busy_queue()
  expect why(queue, 3, noon) == "job 3 is waiting: it needs 2M, and only 1M of 4M is free\n"
  expect why(queue, 4, noon) == "job 4 is waiting: jobs start in order, and job 3 is next\n"
  expect why(queue, each(0, 5), noon) fails :no_such_job
}

test "the first in line is told when it's due to start, rounded up and never below zero" {
  var queue = Schedule.new(4096)
  _ = queue.submit(1000, "align", 3072, 1m)
  _ = queue.submit(1000, "sort", 4096)
  expect queue.start_next(noon) == 1
  words = "job 2 is waiting: it needs 4M, and only 1M of 4M is free, so it's due to start within"
  expect why(queue, 2, noon + each(0s, 999ms)) == "{words} 0:01:05\n"
  expect why(queue, 2, noon + 65s - 1us) == "{words} 0:00:01\n"
  expect why(queue, 2, noon + each(65s, 66s, 9h)) == "{words} 0:00:00\n"
}

test "a job is told if it only waits because no more can be watched" {
  var queue = Schedule.new(4096, capacity: 2)
  for _ in 0..3 { _ = queue.submit(1000, "align", 1) }
  expect queue.start_next(noon) == 1
    and queue.start_next(noon) == 2
    and queue.start_next(noon) is none
  expect why(queue, 3, noon)
    == "job 3 is waiting: the queue's limit on open files only lets it run 2 jobs at once\n"
  queue.finish(1, :exited(0), noon)
  expect queue.start_next(noon) == 3
}

test "an overrun is explained at each stage" {
  var queue = busy_queue()
  expect queue.observe(2, 2049)
  expect why(queue, 2, noon)
    == "job 2 is stopping: it reached 2.1M with a grant of 2M, and its processes haven't all exited\n"
  queue.finish(2, :killed(9), noon)
  expect why(queue, 2, noon)
    == "job 2 is waiting for retry 1 of 2: it needs 4M, and only 3M of 4M is free\n"
  queue.finish(1, :exited(3), noon)
  expect why(queue, 1, noon) == "job 1 exited with code 3\n"
  expect queue.start_next(noon) == 2 and queue.observe(2, 5000)
  queue.finish(2, :killed(9), noon)
  expect why(queue, 2, noon)
    == "job 2 failed with a peak of 4.9M: it overran a grant of 4M, and twice that is over the budget\n"
}

test "the list leaves out ended jobs unless it's asked for them" {
  var queue = busy_queue()
  _ = queue.observe(2, 700)
  queue.finish(1, :exited(0), noon)
  queue.cancel(3, 1000)
  expect list(queue, false, Map.of_pairs([(1000, "ann")]), noon + 65s) == """
    2M free of 4M
    JOB  USER  STATE    GRANT  PEAK  RETRIES     TIME  LIMIT  COMMAND
      2  ann   running     2M  700K        0  0:01:05      -  align
      4  ann   waiting   512K     -        0        -      -  align

    """
  expect list(queue, true, Map(), noon)
      .lines()
      .map(line => line.words().list().first_items(3).join(" "))[2..]
    == ["1 1000 done", "2 1000 running", "3 1000 canceled", "4 1000 waiting"]
}

// The TIME of each job.
fn times_listed(queue: Schedule, now: MonotonicTime) -> List<Text> {
  list(queue, true, Map(), now).lines()[2..].map(line => copy line.words().list()[6])
}

test "the list says how long each job's current or last attempt has run" {
  var queue = busy_queue()
  expect times_listed(queue, noon + 1999ms) == ["0:00:01", "0:00:01", "-", "-"]
  expect queue.observe(1, 1025)
  queue.finish(1, :killed(9), noon + 1m)
  queue.cancel(3, 1000)
  expect times_listed(queue, noon + 90m) == ["-", "1:30:00", "-", "-"]

  expect queue.start_next(noon + 2h) == 1 and queue.observe(1, 2049)
  expect times_listed(queue, noon + 2h + 5s) == ["0:00:05", "2:00:05", "-", "-"]
  queue.finish(1, :killed(9), noon + 2h + 6s)
  queue.cancel(1, 1000)
  queue.finish(2, :exited(0), noon + 3h)
  expect queue.start_next(noon + 3h) == 4
  queue.finish(4, :not_started("can't cd"), noon + 3h)
  expect times_listed(queue, noon + 9h) == ["0:00:06", "3:00:00", "-", "-"]
}

test "a command can't add a row to the list, or control the reader's terminal" {
  var queue = Schedule.new(1)
  _ = queue.submit(1000, "a\nb\u{1b}[2J", 1)
  text = list(queue, false, Map(), noon)
  expect text.lines().size == 3 and not text.contains("\u{1b}")
}

test "any command is listed whole or cut to 200 characters, and no more of it is kept" (
  piece: Text,
  copies: u8,
) {
  padding = each("x", "é", "語", "🧬", "\n").repeat(each(0, 195, 198, 199))
  command = "a{padding}{piece.repeat(copies)}z"
  var queue = Schedule.new(1)
  queue.cancel(queue.submit(1000, command, 1), 1000)

  whole = printf.replace_control_chars(command).char_list()
  lines = list(queue, true, Map(), noon).lines()
  shown = lines[2][lines[1].size - "COMMAND".size..].char_list()
  expect shown == if whole.size <= 200 { whole } else { whole[..197] + "...".char_list() }
  expect queue.job(1).title.char_count() == shown.size
}
