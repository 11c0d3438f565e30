// The machine's users.
import error
import exec
import io
import sockets
import unix
import ./job { UserId }

// Who a job runs as.
pub type Account = daemons_own | other(exec.User)

pub fn Account.user(self) -> UserId {
  match self {
    :daemons_own => Process.user()
    :other(user) => user.id
  }
}

// Returns the account of the client at the other end of a socket. All of it comes from the kernel,
// and none from what the client says.
pub fn of_peer(peer: sockets.Credentials) -> Account {
  claim if succeeds {
    match result {
      :daemons_own => Process.user returned peer.user
      :other(user) => user.id == peer.user and user.group == peer.group
    }
  }

  if peer.user == Process.user() { return :daemons_own }
  if Process.user() != job.root {
    fail error.other("this queue doesn't run as root, so it can only run its own user's jobs")
  }

  groups = groups_in(io.read("/proc/{peer.process}/status"), peer.user)
    else fail error.other("your groups can't be found")

  :other(exec.User { id: peer.user, group: peer.group, groups })
}

// Returns none unless the process is wholly this user's. The client may have exited, and its ID may
// now be that of a process with more rights.
fn groups_in(status: [u8], user: UserId) -> List<Int>? {
  if try numbers_in(status, "Uid:") != [user, user, user, user] { return none }
  numbers_in(status, "Groups:")
}

fn numbers_in(status: [u8], name: Str) -> List<Int>? {
  line = try status.split('\n').first_where(each => each.starts_with(name))
  var numbers = List<Int>()
  for word in line[name.size..].words() { numbers.push(try word.parse_digits(10)) }
  numbers
}

// Names are only for display, so a user who isn't in /etc/passwd is simply shown by number.
pub fn names() -> Map<UserId, Text> {
  passwd = io.read("/etc/passwd") catch io.Error { reason: :missing, .. } { return Map() }
  var names = Map<UserId, Text>()
  for line in passwd.utf8_lossy().lines() {
    [name, _, number, ..] = line.split(':').list() else continue
    _ = names.get_or_insert(number.to_int() else continue, name)
  }

  names
}
