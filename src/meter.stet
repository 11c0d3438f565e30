// Takes close readings of jobs, which find out what their processes share. One can take seconds, so
// they're taken beside the daemon's loop, which orders them and later collects them.
import cores
import semaphore
import tasks
import ./footprint { Inheritances, Sample }
import ./mappings
import ./procfs { Entry, Pid, Sharing, Usage }
import ./schedule { JobId }
import ./sizes { Kilobytes }

// How many processes' sharing may be read at once. Each takes a thread and an open file. The jobs
// take turns, a process at a time.
pub const max_reads = 8

// How many processes are read before the first interim reading.
const first_interim = 4

// `attempt` is how often the job has been started.
pub data Subject { job: JobId, attempt: Size }

// `samples` is the quick reading that the close one begins with.
pub data Order { subject: Subject, samples: List<Sample> }

// `problem` says why a process was left out, if one was.
pub data Reading {
  subject: Subject,
  size: Kilobytes,
  problem: Text?,
  inheritances: Inheritances = Map(),
}

const ordered = tasks.Notify.new()
const delivered = tasks.Notify.new()

pub shared port Meter = Desk { order, next_order, deliver, next_reading, release }

default Meter = Desk {}

shared port Reads = semaphore.Semaphore

pub type Desk {
  busy: Set<Subject> = Set(),
  orders: Deque<Order> = Deque(),
  readings: Deque<Reading> = Deque(),
}

// The order is ignored if the meter is still busy with that attempt.
pub fn Desk.order(edit self, take order: Order) {
  if not @busy.add(order.subject) { return }
  @orders.push_back(order)
  ordered.wake_all()
}

pub fn Desk.next_order(edit self) -> Order? { @orders.pop_front() }

pub fn Desk.deliver(edit self, take reading: Reading) {
  @readings.push_back(reading)
  delivered.wake_all()
}

pub fn Desk.next_reading(edit self) -> Reading? { @readings.pop_front() }

pub fn Desk.release(edit self, subject: Subject) { @busy.swap_remove(subject) }

// Carries out orders for as long as `work` runs.
pub fn run_beside(work: fn()) {
  tasks.cancel_when(work, () => with Reads = semaphore.Semaphore.new(max_reads) {
    tasks.workers(
      max_tasks: tasks.unlimited,
      () => ordered.wait_for_item(() => Meter.next_order()),
      order => carry_out(order),
    )
  })
}

// Cuts `wait` short when a reading is delivered.
pub fn until_reading(wait: fn()) { tasks.cancel_on_wake(delivered, wait) }

fn carry_out(order: Order) {
  start = Clock.monotonic()
  read_closely(order)

  // A process can't map memory or fork while it's being read, so it's left alone for as long again.
  _ = tasks.sleep(Clock.monotonic() - start)
  Meter.release(order.subject)
}

// A worker only counts if it's still there when the sizes are settled, and it may not outlast a
// long reading. So the youngest go first, and there's an interim reading each time the count has
// doubled.
fn read_closely(order: Order) {
  var survey = Survey { samples: order.samples.sorted_by(each => -each.entry.identity.start_time) }
  var next_interim = first_interim
  survey.read_distinct_mapped()
  for count in 1..=order.samples.size {
    survey.read_sharing(count - 1)
    survey.read_parent_state(count - 1)
    if count < min(next_interim, order.samples.size) { continue }

    reading = survey.settle(order.subject)
    if tasks.is_canceled() { return }
    Meter.deliver(reading)
    next_interim *= 2
  }
}

// What a close reading has found so far.
type Survey {
  samples: List<Sample>,
  failures: Map<Pid, Text> = Map(),  // why some of the processes couldn't be read
  blocked: Map<Pid, Bool> = Map(),   // Each parent is only read once, for all of its forks.
}

// The processes may all have mapped the same pages, so one count is enough beside their shares.
// It's taken of the process that has mapped most.
fn Survey.read_distinct_mapped(edit self) {
  at = @samples.find_max_by(each => (each.before.mapped, -each.entry.identity.start_time))
    else return
  pid = @samples[at].entry.identity.pid
  found = read_in_turn(() => procfs.file_mappings(pid)) catch e {
    @failures[pid] = "{e}"
    return
  }

  @samples[at].distinct_mapped = mappings.distinct_size(found)
}

fn Survey.read_sharing(edit self, at: Size) {
  pid = @samples[at].entry.identity.pid
  @samples[at].sharing = read_in_turn(() => procfs.sharing(pid)) catch e {
    @failures[pid] = "{e}"
    return
  }
}

fn Survey.read_parent_state(edit self, at: Size) {
  entry = @samples[at].entry
  if not entry.is_bare_fork { return }

  @samples[at].is_parent_blocked =
    @blocked.get_or_insert_by(entry.parent, () => may_be_blocked(entry.parent))
}

// Any of its threads may be the one that has called vfork.
fn may_be_blocked(pid: Pid) -> Bool {
  states = read_in_turn(() => procfs.thread_states(pid)) catch _ { return true }
  states.has(:blocked)
}

// Waits for one of the `max_reads` turns, and then reads on a thread that holds up no other task.
fn read_in_turn<R: Owned, E>(read_proc: fn() -> R fails E) -> R {
  semaphore.with_permit(Reads, () => cores.without_blocking(read_proc))
}

// Reads each process's usage again, and works out a size from those that are still there.
fn Survey.settle(self, subject: Subject) -> Reading {
  var lasting = List<Sample>(), problem: Text? = none
  for sample in @samples {
    after = usage_now(sample.entry) catch e {
      problem = "{e}"
      continue
    }

    // It's no surprise if a process that has gone couldn't be read.
    if after.resident() == 0 { continue }
    match @failures.get(sample.entry.identity.pid) {
      some(why) => problem = why
      none => lasting.push(Sample { ..sample, after })
    }
  }

  Reading {
    subject,
    size: footprint.size(lasting),
    problem,
    inheritances: footprint.inheritances(lasting),
  }
}

// It's all 0 if the process has exited, or has run another program, since `entry` was read.
fn usage_now(entry: Entry) -> Usage {
  usage = procfs.usage(entry.identity.pid)
  now = procfs.process(entry.identity.pid) else return Usage {}
  if now.identity == entry.identity and now.image == entry.image { usage } else { Usage {} }
}
