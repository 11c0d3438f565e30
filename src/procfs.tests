import system { FakeDisk }
import ./fake_proc { FakeProcessFiles, bare_fork, show }

with Fs, Disk, FileInfo, FileControl = FakeDisk.new()

test "a process is read whatever it calls itself" {
  name = each("python", "a b", ") Z 1 1 (", "VmRSS: 9 kB")
  show(FakeProcessFiles { pid: 7, parent: 5, group: 6, kilobytes: 1756, name })
  io.save("/proc/meminfo", "")
  expect processes()
    == [Entry { identity: Identity { pid: 7, start_time: 500 }, parent: 5, group: 6 }]
  expect resident_size(7) == 1756
}

test "a fork is known by its flags, and has its own page faults" {
  show(FakeProcessFiles { pid: 7, group: 7, flags: bare_fork, page_faults: 102 })
  expect processes() is [Entry { is_bare_fork: true, page_faults: 102, .. }]
}

test "a zombie has exited, and has no size" {
  show(FakeProcessFiles { pid: 7, group: each(7, -1), state: "Z" })
  expect processes()[0].has_exited and resident_size(7) == 0
}

test "a process whose first thread has exited is alive, and has its other threads' size" {
  show(FakeProcessFiles { pid: 7, group: 7, state: "Z", threads: 2 })
  io.make_folders("/proc/7/task/8")
  io.save("/proc/7/task/8/status", "VmRSS:\t  900 kB\n")
  expect not processes()[0].has_exited and resident_size(7) == 900
}

test "a process that exits while it's read is left out" {
  io.make_folders("/proc/7")
  expect processes() == [] and resident_size(7) == 0 and resident_size(8) == 0
}

test "a size with a bad unit is rejected, and isn't taken for 0" {
  show(FakeProcessFiles { pid: 7, group: 7 })
  io.save("/proc/7/status", each("VmRSS:\t 12\n", "VmRSS:\t 12 MB\n"))
  expect resident_size(7) fails Malformed { pid: 7, .. }
}

test "a stat that's cut short is rejected" {
  show(FakeProcessFiles { pid: 7, group: 7 })
  io.save("/proc/7/stat", each("7 (job", "7 (job) S 1 7"))
  expect processes() fails Malformed { pid: 7, .. }
}

test "no stat makes the parser panic" (stat: List<u8>) { _ = parse_stat(7, stat) }
