// Reads processes and their sizes from /proc. Any process may exit at any point while it's read.
import io
import ./sizes { Kilobytes }
import ./status_line

pub type Pid = Int where it >= 0

// Names one process, even after its ID has been reused.
pub data Identity { pid: Pid, start_time: Int }

pub data Entry {
  identity: Identity,
  parent: Pid,
  group: Pid,
  has_exited: Bool = false,
  // It has been forked, and hasn't run a program of its own.
  is_bare_fork: Bool = false,
  // How often it has touched a new page, or written to a shared one, since it was forked.
  page_faults: Size = 0,
}

pub data Malformed { pid: Pid, why: LogLine }

pub Malformed is Shown {
  fn text(self) -> LogLine { "can't understand /proc/{@pid}: {@why}" }
}

// PF_FORKNOEXEC, in the kernel's sched.h.
const forked_without_exec = 0x40

pub fn processes() -> List<Entry> {
  var entries = List<Entry>()
  for name in io.list_names("/proc") {
    pid = name.parse_digits(10) else continue
    stat = read_unless_gone("/proc/{pid}", "stat") else continue
    entries.push(parse_stat(pid, stat) else fail Malformed { pid, why: "its stat is malformed" })
  }

  entries
}

// The fields are in proc_pid_stat(5). They're counted from the end of the process's name, which may
// itself have spaces and parentheses.
fn parse_stat(pid: Pid, stat: [u8]) -> Entry? {
  (_, rest) = stat.cut_last(')')
  fields = (try rest).words().list()
  if fields.size < 20 { return none }

  threads = try fields[17].parse_digits(10)
  flags = try fields[6].parse_digits(10)
  Entry {
    identity: Identity { pid, start_time: try fields[19].parse_digits(10) },
    parent: try fields[1].parse_digits(10),
    // The group is -1 in the last moment of an exit.
    group: if fields[2] == "-1" { 0 } else { try fields[2].parse_digits(10) },
    // A process also shows as a zombie when just its first thread has exited.
    has_exited: (fields[0] == "Z" or fields[0] == "X") and threads <= 1,
    is_bare_fork: (flags & forked_without_exec) != 0,
    page_faults: try Size.of(try fields[7].parse_digits(10)),
  }
}

// Returns 0 for a process that has exited or has already given up its memory.
pub fn resident_size(pid: Pid) -> Kilobytes {
  if resident_size_in(pid, "/proc/{pid}") is some(size) { return size }

  // Once the first thread has exited, only the others report the memory that they all share.
  threads = io.list_names("/proc/{pid}/task") catch e {
    if io.exists("/proc/{pid}/task") { fail e }
    return 0
  }

  for thread in threads {
    if resident_size_in(pid, "/proc/{pid}/task/{thread}") is some(size) { return size }
  }

  0
}

fn resident_size_in(pid: Pid, folder: Path) -> Kilobytes? {
  status = try read_unless_gone(folder, "status")
  line = try status.split('\n').first_where(each => each.starts_with("VmRSS:"))
  status_line.kilobytes(line) catch e {
    fail Malformed { pid, why: "its VmRSS line is rejected, as {e.message}" }
  }
}

// Returns none if the process is gone. That includes one that's hidden from this user, as by the
// mount option hidepid, which never hides the user's own processes.
fn read_unless_gone(folder: Path, name: Str) -> List<u8>? {
  io.read("{folder}/{name}") catch e {
    if e.reason is :missing | :denied or not io.exists(folder) { return none }
    fail e
  }
}
