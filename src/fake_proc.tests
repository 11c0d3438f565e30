// Writes the files that the kernel would show in /proc.
import io

// The flags of a process that has been forked, and hasn't run a program of its own.
pub const bare_fork = 0x400040

pub data FakeProcessFiles {
  pid: Int,
  parent: Int = 1,
  group: Int,
  kilobytes: Int = 0,
  start_time: Int = 500,
  name: Text = "job",
  state: Text = "S",
  flags: Int = 0x400000,
  threads: Int = 1,
  page_faults: Int = 0,
  image: Int = 0,
  mapped: Int = 0,  // This much of `kilobytes` is files.
  views: Int = 1,   // They're this many mappings of the same pages.
  shared: Int = 0,  // This much of it is shared, by `sharers` processes.
  sharers: Int = 2,
  swapped: Int = 0,
}

pub fn FakeProcessFiles.stat(self) -> Text {
  "{@pid} ({@name}) {@state} {@parent} {@group} 1422 0 -1 {@flags} {@page_faults} 9 8 7 "
    + "0 0 0 0 20 0 {@threads} 0 {@start_time} 3133440 387 18446744073709551615 1 2 {@image} 0 0\n"
}

// Nothing reads VmHWM or VmSwap. They're huge, so that a test fails if one is taken for the size.
pub fn FakeProcessFiles.status(self) -> Text {
  memory = if @state == "Z" {
    ""
  } else {
    "VmHWM:\t99999999 kB\nVmRSS:\t  {@kilobytes} kB\n"
      + "RssAnon:\t  {@kilobytes - @mapped} kB\nVmSwap:\t88888888 kB\n"
  }

  "Name:\t{@name}\nState:\t{@state}\n{memory}Threads:\t{@threads}\n"
}

pub fn FakeProcessFiles.rollup(self) -> Text {
  private = @kilobytes - @shared
  "5623c7489000-7ffffabfe000 ---p 00000000 00:00 0      [rollup]\n"
    + "Rss:     {@kilobytes} kB\nPss_Dirty:     7 kB\nPss:     {private + @shared / @sharers} kB\n"
    + "Private_Clean:     {private / 3} kB\nPrivate_Dirty:     {private - private / 3} kB\n"
    + "Shared_Dirty:     {@shared} kB\nSwap:     {@swapped} kB\nSwapPss:     0 kB\n"
}

pub fn FakeProcessFiles.smaps(self) -> Text {
  anonymous = @kilobytes - @mapped
  mapping("00000000 00:00 0      [heap]", anonymous, anonymous)
    + mapping("00003000 fe:00 77      /my data", @mapped / @views, 0).repeat(@views)
}

fn mapping(place: Str, resident: Int, anonymous: Int) -> Text {
  "5623c7489000-7ffffabfe000 rw-p {place}\nSize:     {resident + 8} kB\nKernelPageSize:     4 kB\n"
    + "Rss:     {resident} kB\nAnonymous:     {anonymous} kB\nVmFlags: rd wr \n"
}

pub fn show(process: FakeProcessFiles) {
  io.make_folders("/proc/{process.pid}")
  io.save("/proc/{process.pid}/stat", process.stat())
  io.save("/proc/{process.pid}/status", process.status())
  io.save("/proc/{process.pid}/smaps", process.smaps())
  io.save("/proc/{process.pid}/smaps_rollup", process.rollup())
}

// Shows the process's threads, with one letter for the state of each.
pub fn show_threads(process: FakeProcessFiles, states: Str) {
  for at, state in states.char_list() {
    folder: Path = "/proc/{process.pid}/task/{process.pid + at}"
    io.make_folders(folder)
    io.save("{folder}/stat", FakeProcessFiles { ..process, state: "{state}" }.stat())
  }
}

pub fn hide(pid: Int) { io.remove_tree("/proc/{pid}") }
