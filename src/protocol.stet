// What a client and the daemon say to each other. The client sends one Request and shuts down its
// side of the socket, and the daemon sends one Reply and closes it.
import bytes { Bytes }
import ./launch { Launch }
import ./schedule { JobId }
import ./sizes { Allowance }
import ./times { Limit }

pub type Request =
  | submit(Allowance, Launch, Limit?)
  | list(includes_ended: Bool)
  | why(JobId)
  | cancel(JobId)
  | extend(JobId, more: Limit)

// A request as it goes over the socket. A daemon that's running outlasts an upgrade, so these cases
// have to stay as they are.
type WireRequest =
  | submit(Allowance, Launch)
  | list(includes_ended: Bool)
  | why(JobId)
  | cancel(JobId)
  // A daemon from before time limits refuses this, and still understands the others.
  | submit_timed(Allowance, Launch, Limit)
  | extend(JobId, more: Limit)

pub type Reply = done(output: Text) | refused(why: Text)

WireRequest is Bytes
pub Reply is Bytes

// Linux allows a command at most 6 MiB of arguments and variables.
pub const max_request_bytes = 8 << 20

pub fn socket_in(folder: Path) -> Path { "{folder}/socket" }

pub fn encode_request(take request: Request) -> List<u8> { bytes.encode(to_wire(request)) }

pub fn decode_request(received: [u8]) -> Request? {
  from_wire(try bytes.try_decode<WireRequest>(received))
}

// The daemon gets just the request that the client made.
claim every request: Request { from_wire(to_wire(request)) == request }

fn to_wire(take request: Request) -> WireRequest {
  match take request {
    :submit(grant, command, none) => :submit(grant, command)
    :submit(grant, command, some(limit)) => :submit_timed(grant, command, limit)
    :list(includes_ended) => :list(includes_ended)
    :why(id) => :why(id)
    :cancel(id) => :cancel(id)
    :extend(id, more) => :extend(id, more)
  }
}

fn from_wire(take request: WireRequest) -> Request {
  match take request {
    :submit(grant, command) => :submit(grant, command, none)
    :submit_timed(grant, command, limit) => :submit(grant, command, limit)
    :list(includes_ended) => :list(includes_ended)
    :why(id) => :why(id)
    :cancel(id) => :cancel(id)
    :extend(id, more) => :extend(id, more)
  }
}
