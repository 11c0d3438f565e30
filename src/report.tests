fn busy_queue() -> Schedule {
  var queue = Schedule.new(4096)
  for grant in [1024, 2048, 2048, 512] { _ = queue.submit(1000, "align", grant) }
  expect queue.start_next() == 1 and queue.start_next() == 2
  queue
}

test "a waiting job is told what it's waiting for" {
  queue = busy_queue()
  expect why(queue, 3) == "job 3 is waiting: it needs 2M, and only 1M of 4M is free\n"
  expect why(queue, 4) == "job 4 is waiting: jobs start in order, and job 3 is next\n"
  expect why(queue, each(0, 5)) fails :no_such_job
}

test "a job is told if it only waits because no more can be watched" {
  var queue = Schedule.new(4096, capacity: 2)
  for _ in 0..3 { _ = queue.submit(1000, "align", 1) }
  expect queue.start_next() == 1 and queue.start_next() == 2 and queue.start_next() is none
  expect why(queue, 3)
    == "job 3 is waiting: the queue's limit on open files only lets it run 2 jobs at once\n"
  queue.finish(1, :exited(0))
  expect queue.start_next() == 3
}

test "an overrun is explained at each stage" {
  var queue = busy_queue()
  expect queue.observe(2, 2049)
  expect why(queue, 2)
    == "job 2 is stopping: it reached 2.1M with a grant of 2M, and its processes haven't all exited\n"
  queue.finish(2, :killed(9))
  expect why(queue, 2)
    == "job 2 is waiting for retry 1 of 2: it needs 4M, and only 3M of 4M is free\n"
  queue.finish(1, :exited(3))
  expect why(queue, 1) == "job 1 exited with code 3\n"
  expect queue.start_next() == 2 and queue.observe(2, 5000)
  queue.finish(2, :killed(9))
  expect why(queue, 2)
    == "job 2 failed with a peak of 4.9M: it overran a grant of 4M, and twice that is over the budget\n"
}

test "the list leaves out ended jobs unless it's asked for them" {
  var queue = busy_queue()
  _ = queue.observe(2, 700)
  queue.finish(1, :exited(0))
  queue.cancel(3, 1000)
  expect list(queue, false, Map.of_pairs([(1000, "ann")])) == """
    2M free of 4M
    JOB  USER  STATE    GRANT  PEAK  RETRIES  LIMIT  COMMAND
      2  ann   running     2M  700K        0      -  align
      4  ann   waiting   512K     -        0      -  align

    """
  expect list(queue, true, Map())
      .lines()
      .map(line => line.words().list().first_items(3).join(" "))[2..]
    == ["1 1000 done", "2 1000 running", "3 1000 canceled", "4 1000 waiting"]
}

test "a command can't add a row to the list, or control the reader's terminal" {
  var queue = Schedule.new(1)
  _ = queue.submit(1000, "a\nb\u{1b}[2J", 1)
  text = list(queue, false, Map())
  expect text.lines().size == 3 and not text.contains("\u{1b}")
}

test "any command is listed whole or cut to 200 characters, and no more of it is kept" (
  piece: Text,
  copies: u8,
) {
  padding = each("x", "é", "語", "🧬", "\n").repeat(each(0, 195, 198, 199))
  command = "a{padding}{piece.repeat(copies)}z"
  var queue = Schedule.new(1)
  queue.cancel(queue.submit(1000, command, 1), 1000)

  whole = printf.replace_control_chars(command).char_list()
  lines = list(queue, true, Map()).lines()
  shown = lines[2][lines[1].size - "COMMAND".size..].char_list()
  expect shown == if whole.size <= 200 { whole } else { whole[..197] + "...".char_list() }
  expect queue.job(1).title.char_count() == shown.size
}
