// Reads processes and their sizes from /proc. Any process may exit at any point while it's read.
import io
import ./mappings { FileId, Mapping }
import ./sizes { Kilobytes }
import ./status_line

pub type Pid = Int where it >= 0

// Names one process, even after its ID has been reused.
pub data Identity { pid: Pid, start_time: Int }

pub data Entry {
  identity: Identity,
  parent: Pid,
  group: Pid,
  has_exited: Bool = false,
  // It has been forked, and hasn't run a program of its own.
  is_bare_fork: Bool = false,
  // How often it has touched a new page, or written to a shared one, since it was forked.
  page_faults: Size = 0,
  // Where its stack began. A fork inherits this, and running a program changes it.
  image: Int = 0,
}

// A process's resident memory, whoever else has the same pages. It's quick to read, but a page
// counts as often as the process has mapped it.
pub data Usage {
  anonymous: Kilobytes = 0,  // Only a fork can come to share these pages, and only as it's forked.
  mapped: Kilobytes = 0,     // These are files and shared mappings, which any process may map.
}

pub fn Usage.resident(self) -> Kilobytes { @anonymous + @mapped }

// How much of a process's resident memory is shared. The kernel visits each page to work it out.
pub data Sharing {
  resident: Kilobytes = 0,
  private: Kilobytes = 0,  // No other process has these pages, and this one has them once.
  share: Kilobytes = 0,  // Each page is divided equally among all its mappings, in any process.
  shared_written: Kilobytes = 0,  // These include the pages that a fork has inherited.
  swapped: Kilobytes = 0,  // These pages aren't resident, and may be shared when they come back.
}

// A blocked thread can't be interrupted, as in a disk call, or while it waits for a child of vfork.
pub type ThreadState = active | blocked | paused | exited

pub data Malformed { pid: Pid, why: LogLine }

pub Malformed is Shown {
  fn text(self) -> LogLine { "can't understand /proc/{@pid}: {@why}" }
}

// PF_FORKNOEXEC, in the kernel's sched.h.
const forked_without_exec = 0x40

pub fn processes() -> List<Entry> {
  var entries = List<Entry>()
  for name in io.list_names("/proc") {
    pid = name.parse_digits(10) else continue
    entries.push(process(pid) else continue)
  }

  entries
}

// Returns none if the process is gone.
pub fn process(pid: Pid) -> Entry? {
  stat = try read_unless_gone("/proc/{pid}", "stat")
  parse_stat(pid, stat) else fail Malformed { pid, why: "its stat is malformed" }
}

// The fields are in proc_pid_stat(5). They're counted from the end of the process's name, which may
// itself have spaces and parentheses.
fn parse_stat(pid: Pid, stat: [u8]) -> Entry? {
  (_, rest) = stat.cut_last(')')
  fields = (try rest).words().list()
  if fields.size < 26 { return none }

  threads = try fields[17].parse_digits(10)
  flags = try fields[6].parse_digits(10)
  Entry {
    identity: Identity { pid, start_time: try fields[19].parse_digits(10) },
    parent: try fields[1].parse_digits(10),
    // The group is -1 in the last moment of an exit.
    group: if fields[2] == "-1" { 0 } else { try fields[2].parse_digits(10) },
    // A process also shows as a zombie when just its first thread has exited.
    has_exited: (fields[0] == "Z" or fields[0] == "X") and threads <= 1,
    is_bare_fork: (flags & forked_without_exec) != 0,
    page_faults: try Size.of(try fields[7].parse_digits(10)),
    image: try fields[25].parse_digits(10),
  }
}

// It's empty if the process is gone.
pub fn thread_states(pid: Pid) -> List<ThreadState> {
  var states = List<ThreadState>()
  for thread in list_threads(pid) {
    stat = read_unless_gone("/proc/{pid}/task/{thread}", "stat") else continue
    states.push(parse_state(stat) else fail Malformed { pid, why: "a thread's stat is malformed" })
  }

  states
}

fn parse_state(stat: [u8]) -> ThreadState? {
  (_, rest) = stat.cut_last(')')
  match try (try rest).trim_start().first() {
    'D' => :blocked
    'T' | 't' => :paused
    'Z' | 'X' => :exited
    else => :active
  }
}

fn list_threads(pid: Pid) -> List<Text> {
  io.list_names("/proc/{pid}/task") catch e {
    if io.exists("/proc/{pid}/task") { fail e }
    []
  }
}

// It's all 0 for a process that has exited or has already given up its memory.
pub fn usage(pid: Pid) -> Usage {
  (_, status) = find_status(pid) else return Usage {}
  anonymous = size_in(pid, status, "RssAnon")
  mapped = Kilobytes.of(size_in(pid, status, "VmRSS") - anonymous)
    else fail Malformed { pid, why: "its RssAnon is over its VmRSS" }

  Usage { anonymous, mapped }
}

// This takes some milliseconds for each gigabyte. It may fail if the process exits or runs another
// program meanwhile.
pub fn sharing(pid: Pid) -> Sharing {
  (folder, _) = find_status(pid) else return Sharing {}
  rollup = io.read("{folder}/smaps_rollup")
  Sharing {
    resident: size_in(pid, rollup, "Rss"),
    private: size_in(pid, rollup, "Private_Clean") + size_in(pid, rollup, "Private_Dirty"),
    share: size_in(pid, rollup, "Pss"),
    shared_written: size_in(pid, rollup, "Shared_Dirty"),
    swapped: size_in(pid, rollup, "Swap"),
  }
}

// This takes as long as `sharing`, and may fail in the same ways. It leaves out the mappings that
// have only anonymous pages.
pub fn file_mappings(pid: Pid) -> List<Mapping> {
  (folder, _) = find_status(pid) else return []
  var found = List<Mapping>(), entry = List<u8>()
  io.reader("{folder}/smaps").each_line(line => {
    entry.extend(line)
    entry.push('\n')
    if not line.starts_with("VmFlags:") { return }

    mapping = parse_mapping(pid, entry)
    if mapping.resident > 0 { found.push(mapping) }
    entry.clear()
  })

  found
}

// An entry is a line as in proc_pid_maps(5), and then its sizes.
fn parse_mapping(pid: Pid, entry: [u8]) -> Mapping {
  malformed = Malformed { pid, why: "its smaps is malformed" }
  [_, _, offset, device, inode, ..] = entry.cut('\n').0.words().list() else fail malformed

  // An offset may be too large for an Int until its last three digits, which are 0, are left out.
  blocks = (offset.strip_suffix("000") else fail malformed).parse_digits(16) else fail malformed
  Mapping {
    file: FileId { device: device.utf8_lossy(), inode: inode.utf8_lossy() },
    start: blocks.checked_mul(4) else fail malformed,
    length: size_in(pid, entry, "Size"),
    resident: Kilobytes.of(size_in(pid, entry, "Rss") - size_in(pid, entry, "Anonymous"))
      else fail malformed,
  }
}

// Returns a folder that reports the process's memory, and the status that's in it.
fn find_status(pid: Pid) -> (Path, List<u8>)? {
  if status_with_memory("/proc/{pid}") is some(found) { return found }

  // Once the first thread has exited, only the others report the memory that they all share.
  for thread in list_threads(pid) {
    if status_with_memory("/proc/{pid}/task/{thread}") is some(found) { return found }
  }

  none
}

fn status_with_memory(folder: Path) -> (Path, List<u8>)? {
  status = try read_unless_gone(folder, "status")
  if line_in(status, "VmRSS") is none { none } else { (folder, status) }
}

fn line_in(file: [u8], name: Str) -> [u8]? {
  file.split('\n').first_where(line => line.cut(':').0 == name)
}

fn size_in(pid: Pid, file: [u8], name: LogLine) -> Kilobytes {
  // A size only comes from the parser, so its unit is never guessed.
  claim if succeeds { last status_line.kilobytes returned size and size == result }

  line = line_in(file, name) else fail Malformed { pid, why: "it has no {name} line" }
  status_line.kilobytes(line) catch e {
    fail Malformed { pid, why: "its {name} line is rejected, as {e.message}" }
  }
}

// Returns none if the process is gone. That includes one that's hidden from this user, as by the
// mount option hidepid, which never hides the user's own processes.
fn read_unless_gone(folder: Path, name: Str) -> List<u8>? {
  io.read("{folder}/{name}") catch e {
    if e.reason is :missing | :denied or not io.exists(folder) { return none }
    fail e
  }
}
