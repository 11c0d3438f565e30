import io
import sim
import system { FakeDisk }
import ./fake_proc { FakeProcessFiles, bare_fork, hide, show, show_threads }

with Fs, Disk, FileInfo, FileControl = FakeDisk.new()

const first_attempt = Subject { job: 1, attempt: 1 }

// Process 7 and its fork, process 8, share 600K, and each has 100K of its own.
const parent = FakeProcessFiles { pid: 7, group: 7, kilobytes: 700, shared: 600, mapped: 5 }
const worker = FakeProcessFiles { ..parent, pid: 8, parent: 7, flags: bare_fork, mapped: 1 }

fn order_for(subject: Subject) -> Order {
  show(parent)
  show(worker)
  order_of_all(subject)
}

fn order_of_all(subject: Subject) -> Order {
  samples = procfs.processes().map(entry => Sample.quick(entry, procfs.usage(entry.identity.pid)))
  Order { subject, samples }
}

fn readings_of(orders: [Order]) -> List<Reading> {
  for order in orders { Meter.order(order) }
  run_beside(() => _ = tasks.sleep(10s))
  var readings = List<Reading>()
  while Meter.next_reading() is some(reading) { readings.push(reading) }
  readings
}

test "a close reading counts what's shared once" {
  expect readings_of([order_for(first_attempt)])
      is [Reading { size: 800, problem: none, subject, .. }]
    and subject == first_attempt
}

test "the process that has mapped most counts each page once, and in full if strangers share it" {
  views = each(1, 6)
  show(FakeProcessFiles { ..parent, kilobytes: 40, shared: 0 })
  show(FakeProcessFiles {
    pid: 8,
    group: 7,
    kilobytes: 10 + 100 * views,
    mapped: 100 * views,
    views,
    shared: 100 * views,
    sharers: 50,
  })

  expect readings_of([order_of_all(first_attempt)]) is [Reading { size: 150, .. }]
}

test "a child that has as much mapped as its parent only adds up if it's plainly a fork" {
  lender = FakeProcessFiles { ..parent, shared: 2 }
  child = FakeProcessFiles { ..lender, pid: 8, parent: 7, flags: bare_fork, page_faults: 9 }
  show(lender)
  show_threads(lender, "SR")
  show(child)
  expect readings_of([order_of_all(first_attempt)]) is [Reading { size: 1398, .. }]

  match each(0..3) {
    0 => show_threads(lender, each("DS", "RD"))
    1 => show(FakeProcessFiles { ..child, page_faults: 8 })
    else => show(FakeProcessFiles { ..child, shared: 0 })
  }

  expect readings_of([order_of_all(first_attempt)]) is [reading] and reading.size <= 700 + 4 * 9
}

test "an attempt has one reading under way at a time, however many others have theirs" {
  orders = List.filled_by(2 * max_reads, at => order_for(Subject { job: at / 2, attempt: at % 2 }))
  readings = simulate(only: [], () => readings_of(orders + orders))
  expect readings.size == orders.size and readings.all(each => each.size == 800)
  expect readings_of(orders).size == orders.size
}

test "a long reading reports what it has found so far, beginning with the youngest workers" {
  show(FakeProcessFiles { ..parent, kilobytes: 600, sharers: 9 })
  for age in 1..=8 {
    show(FakeProcessFiles {
      ..worker,
      pid: 10 + age,
      start_time: 600 - age,
      kilobytes: 600 + age,
      sharers: 9,
    })
  }

  // Each worker has as many private kilobytes as its age. An unread one has 607K, besides its file.
  sizes = readings_of([order_of_all(first_attempt)]).map(each => each.size)
  expect sizes == [607 + (1 + 2 + 3 + 4), 600 + 36, 600 + 36]
}

test "a process that exits, runs a program or loses its ID in a reading is left out" {
  order = order_for(first_attempt)
  match each(0..4) {
    0 => hide(8)
    1 => show(FakeProcessFiles { ..worker, state: "Z" })
    2 => show(FakeProcessFiles { ..worker, image: 99 })
    else => show(FakeProcessFiles { ..worker, start_time: 900 })
  }

  if each(false, true) { io.remove("/proc/8/smaps_rollup") }
  expect readings_of([order]) is [Reading { size: 700, problem: none, .. }]
}

test "a process whose sizes can't be read is left out, and the reading says why" {
  order = order_for(first_attempt)
  io.save("/proc/8/{each("smaps_rollup", "status")}", "Rss: 9 MB\nVmRSS: 9 kB\nRssAnon: 9 MB\n")
  [reading] = readings_of([order]) else panic("there's one order")
  expect reading.size == 700 and reading.problem is some(why) and why.contains("unit isn't kB")
}
