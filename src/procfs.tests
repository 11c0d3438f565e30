import system { FakeDisk }
import ./fake_proc { FakeProcessFiles, bare_fork, show, show_threads }

with Fs, Disk, FileInfo, FileControl = FakeDisk.new()

test "a process is read whatever it calls itself" {
  name = each("python", "a b", ") Z 1 1 (", "VmRSS: 9 kB")
  show(FakeProcessFiles { pid: 7, parent: 5, group: 6, kilobytes: 1756, name })
  io.save("/proc/meminfo", "")
  expect processes()
    == [Entry { identity: Identity { pid: 7, start_time: 500 }, parent: 5, group: 6 }]
  expect usage(7).resident() == 1756
}

test "a fork is known by its flags, and has its own page faults and its parent's image" {
  show(FakeProcessFiles { pid: 7, group: 7, flags: bare_fork, page_faults: 102, image: 1 << 46 })
  expect processes() is [Entry { is_bare_fork: true, page_faults: 102, .. }]
  expect process(7)?.image == 1 << 46
}

test "a process's memory is told apart by its kind, and by who else has it" {
  show(FakeProcessFiles {
    pid: 7,
    group: 7,
    kilobytes: 900,
    mapped: 100,
    shared: 600,
    sharers: 3,
    swapped: 50,
  })

  expect usage(7) == Usage { anonymous: 800, mapped: 100 }
  expect sharing(7)
    == Sharing { resident: 900, private: 300, share: 500, shared_written: 600, swapped: 50 }
}

test "a process's mappings are read with their files, and without their anonymous pages" {
  show(FakeProcessFiles { pid: 7, group: 7, kilobytes: 900, mapped: 600, views: 2 })
  view = Mapping {
    file: FileId { device: "fe:00", inode: "77" },
    start: 12,
    length: 308,
    resident: 300,
  }

  expect file_mappings(7) == [view, view] and file_mappings(8) == []

  rewritten = "0-1 rw-p fffffffffffff000 00:05 9\nSize: 40 kB\nRss: 24 kB\nAnonymous: 8 kB\n"
  expect parse_mapping(7, rewritten) is Mapping { resident: 16, .. }
}

test "a zombie has exited, and has no size" {
  show(FakeProcessFiles { pid: 7, group: each(7, -1), state: "Z" })
  expect processes()[0].has_exited and usage(7) == Usage {} and sharing(7) == Sharing {}
}

test "a process whose first thread has exited is alive, and has its other threads' size" {
  show(FakeProcessFiles { pid: 7, group: 7, state: "Z", threads: 2 })
  io.make_folders("/proc/7/task/8")
  thread = FakeProcessFiles { pid: 8, group: 7, kilobytes: 900 }
  io.save("/proc/7/task/8/status", thread.status())
  io.save("/proc/7/task/8/smaps_rollup", thread.rollup())
  expect not processes()[0].has_exited and usage(7).resident() == 900 and sharing(7).share == 900
}

test "each thread has its own state" {
  show_threads(FakeProcessFiles { pid: 1, group: 7, name: ") T (" }, "ZRSDTt")
  expect thread_states(1) == [:exited, :active, :active, :blocked, :paused, :paused]
  expect thread_states(8) == []
}

test "a process that exits while it's read is left out" {
  io.make_folders("/proc/7")
  expect processes() == [] and usage(7) == Usage {} and usage(8) == Usage {}
  expect sharing(each(7, 8)) == Sharing {}
}

// Gives one of process 7's sizes a bad unit.
fn spoil(file: Str, name: Str) {
  show(FakeProcessFiles { pid: 7, group: 7 })
  unit = each("", " MB")
  lines = io.read_text("/proc/7/{file}").lines().map(line => {
    if line.starts_with("{name}:") { "{name}:\t 12{unit}" } else { "{line}" }
  })

  io.save("/proc/7/{file}", lines.join("\n"))
}

test "a size with a bad unit is rejected, and isn't taken for 0" {
  spoil("status", each("VmRSS", "RssAnon"))
  expect usage(7) fails Malformed { pid: 7, .. }
}

test "a share with a bad unit is rejected too" {
  spoil(
    "smaps_rollup",
    each("Rss", "Pss", "Private_Clean", "Private_Dirty", "Shared_Dirty", "Swap"),
  )
  expect sharing(7) fails Malformed { pid: 7, .. }
}

test "a mapping with a bad unit is rejected too" {
  spoil("smaps", each("Size", "Rss", "Anonymous"))
  expect file_mappings(7) fails Malformed { pid: 7, .. }
}

test "a stat that's cut short is rejected" {
  show(FakeProcessFiles { pid: 7, group: 7 })
  io.save("/proc/7/stat", each("7 (job", "7 (job) S 1 7"))
  expect processes() fails Malformed { pid: 7, .. }
}

test "no stat makes the parser panic" (stat: List<u8>) { _ = parse_stat(7, stat) }
