// Writes the files that the kernel would show in /proc.
import io

// The flags of a process that has been forked, and hasn't run a program of its own.
pub const bare_fork = 0x400040

pub data FakeProcessFiles {
  pid: Int,
  parent: Int = 1,
  group: Int,
  kilobytes: Int = 0,
  start_time: Int = 500,
  name: Text = "job",
  state: Text = "S",
  flags: Int = 0x400000,
  threads: Int = 1,
  page_faults: Int = 0,
}

pub fn FakeProcessFiles.stat(self) -> Text {
  "{@pid} ({@name}) {@state} {@parent} {@group} 1422 0 -1 {@flags} {@page_faults} 9 8 7 "
    + "0 0 0 0 20 0 {@threads} 0 {@start_time} 3133440 387 18446744073709551615 0 0\n"
}

pub fn FakeProcessFiles.status(self) -> Text {
  memory = if @state == "Z" {
    ""
  } else {
    "VmHWM:\t99999999 kB\nVmRSS:\t  {@kilobytes} kB\nVmSwap:\t88888888 kB\n"
  }

  "Name:\t{@name}\nState:\t{@state}\n{memory}Threads:\t{@threads}\n"
}

pub fn show(process: FakeProcessFiles) {
  io.make_folders("/proc/{process.pid}")
  io.save("/proc/{process.pid}/stat", process.stat())
  io.save("/proc/{process.pid}/status", process.status())
}

pub fn hide(pid: Int) { io.remove_tree("/proc/{pid}") }
