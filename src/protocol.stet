// What a client and the daemon say to each other. The client sends one Request and shuts down its
// side of the socket, and the daemon sends one Reply and closes it.
import bytes { Bytes }
import ./launch { Launch }
import ./schedule { JobId }
import ./sizes { Allowance }
import ./times { Limit }

pub type Request =
  | submit(Allowance, Launch)
  | list(includes_ended: Bool)
  | why(JobId)
  | cancel(JobId)
  // A daemon from before time limits refuses this, and still understands the others.
  | submit_timed(Allowance, Launch, Limit)
  | extend(JobId, more: Limit)

pub type Reply = done(output: Text) | refused(why: Text)

pub Request is Bytes
pub Reply is Bytes

// Linux allows a command at most 6 MiB of arguments and variables.
pub const max_request_bytes = 8 << 20

pub fn socket_in(folder: Path) -> Path { "{folder}/socket" }
