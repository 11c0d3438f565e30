// The machine's users.
import io
import ./job { UserId }

// Names are only for display, so a user who isn't in /etc/passwd is simply shown by number.
pub fn names() -> Map<UserId, Text> {
  passwd = io.read("/etc/passwd") catch io.Error { reason: :missing, .. } { return Map() }
  var names = Map<UserId, Text>()
  for line in passwd.utf8_lossy().lines() {
    [name, _, number, ..] = line.split(':').list() else continue
    _ = names.get_or_insert(number.to_int() else continue, name)
  }

  names
}
