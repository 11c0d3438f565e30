const ann = 1000

fn with_jobs(budget: Allowance, grants: [Allowance]) -> Schedule {
  var schedule = Schedule.new(budget)
  for grant in grants { _ = schedule.submit(ann, "job", grant) }
  schedule
}

fn Schedule.start_all(edit self) -> List<JobId> {
  var started = List<JobId>()
  while @start_next() is some(id) { started.push(id) }
  started
}

test "jobs start while their grants fit, up to the exact budget" {
  var schedule = with_jobs(100, [60, 40, 1])
  expect schedule.start_all() == [1, 2] and schedule.free() == 0
  schedule.finish(2, :exited(0))
  expect schedule.start_all() == [3] and schedule.free() == 39
}

test "a small job doesn't pass a large one, and each knows why it waits" {
  var schedule = with_jobs(100, [60, 50, 10])
  expect schedule.start_all() == [1]
  expect schedule.obstacle(2) == :too_little_free(40) and schedule.obstacle(3) == :behind(2)
  schedule.finish(1, :exited(0))
  expect schedule.start_all() == [2, 3]
}

test "a job that could never start is refused" {
  var schedule = Schedule.new(100)
  expect schedule.submit(ann, "job", 101) fails :over_budget
  expect schedule.start_next() is none
  expect schedule.submit(ann, "job", 100) == 1
}

test "the largest grants don't overflow" {
  var schedule = with_jobs(Int.max_value(), [Int.max_value(), Int.max_value()])
  expect schedule.start_all() == [1]
}
