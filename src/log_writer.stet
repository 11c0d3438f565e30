// Writes the daemon's log to standard error without ever making the daemon wait for its reader.
import exec
import net
import system { LogRecord }
import tasks
import ./backlog { Backlog }

// This is about 100,000 lines.
const max_held_bytes = 8 << 20

// A daemon that's stopping waits while the reader keeps taking lines, within these limits.
const max_pause = 5s
const max_catch_up = 30s

// How long the writer waits to try a stream again. One that has failed may recover, as when a disk
// has room again.
const retry_interval = 100ms

const held_back = tasks.Notify.new()

shared port Outbox = Pending { add, flush, held_bytes, lift_limit }

default Outbox = Pending {}

type Pending { backlog: Backlog = Backlog.new(max_held_bytes) }

type Flushed = caught_up | full | failed

fn Pending.add(edit self, line: Str) { @backlog.add(line) }

fn Pending.held_bytes(self) -> Size { @backlog.bytes }

fn Pending.lift_limit(edit self) { @backlog.lift_limit() }

// Writes as much as the stream has room for.
fn Pending.flush(edit self, stream: net.ConnId) -> Flushed {
  var has_failed = false
  @backlog.drain(bytes => match Net.write_some(stream, bytes) {
    :sent(count) => count
    :closed | :secured => {
      has_failed = true
      0
    }
  })

  if @backlog.bytes == 0 { :caught_up } else if has_failed { :failed } else { :full }
}

pub data Writer { stream: net.ConnId }

pub Writer is Log {
  forward is_enabled

  fn record(self, record: LogRecord) { @line(record.text()) }

  // The line goes out now if it can, since the daemon may be busy for a long while before it waits.
  fn line(self, line: LogLine) {
    Outbox.add(line)
    if Outbox.flush(@stream) is not :caught_up { held_back.wake_all() }
  }
}

// Returns none if the system won't give it a stream of its own, as a simulated one won't.
pub fn Writer.open() -> Writer? {
  :ok(stream) = Exec.standard_stream(:error) else return none
  Writer { stream }
}

// Writes the lines that were held back while `work` runs, and then lets the reader catch up.
pub fn Writer.run_beside<E>(self, work: fn() fails E) fails E {
  tasks.cancel_when(work, () => {
    while held_back.wait_until(() => Outbox.held_bytes() > 0) and not tasks.is_canceled() {
      match Outbox.flush(@stream) {
        :caught_up => {}
        :full => _ = Net.wait_for_any([], [@stream])
        :failed => _ = tasks.sleep(retry_interval)
      }
    }
  })

  @catch_up()
}

fn Writer.catch_up(self) {
  end = Clock.monotonic() + max_catch_up
  var held = Outbox.held_bytes(), last_taken = Clock.monotonic()
  while Outbox.flush(@stream) is :full {
    now = Clock.monotonic()
    if Outbox.held_bytes() < held { last_taken = now }
    if now >= min(last_taken + max_pause, end) { return }

    held = Outbox.held_bytes()
    _ = tasks.limit_waits(retry_interval, () => Net.wait_for_any([], [@stream]))
  }
}

// No more lines will be dropped. It's for a daemon that's stopping, which names all its jobs at
// once, faster than any reader could take them, and then has little more to say.
pub fn keep_all_lines() { Outbox.lift_limit() }
