// The commands that talk to the daemon.
import bytes
import error
import io
import net
import system
import tasks
import ./launch { Launch, Words }
import ./protocol { Reply, Request }

const patience = 60s

// Describes a command, to be run in this process's folder and with its variables.
pub fn launch_here(words: Words) -> Launch {
  variables = Env.names().filter_map(name => (copy name, "{try Env.get_any(name)}"))
  Launch { words, folder: io.real_path("."), variables }
}

pub fn ask(folder: Path, request: Request) -> Reply {
  connection = net.connect_at(protocol.socket_in(folder)) catch e {
    fail error.other("can't reach a queue in {folder.display()}: {e}")
  }

  var received = List<u8>()
  tasks.limit_waits(patience, () => {
    connection.add(bytes.encode(request))
    _ = Net.shutdown(connection)
    while connection.next() is some(chunk) { received.extend(chunk) }
  })

  bytes.try_decode<Reply>(received)
    else fail error.other("the queue didn't answer, so it may or may not have done this")
}
