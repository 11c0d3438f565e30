// The commands that talk to the daemon.
import bytes
import error
import io
import net
import sockets
import tasks
import unix
import ./job
import ./launch { Launch, Words }
import ./protocol { Reply, Request }

const patience = 60s

// A request that has been sent is carried out even if its client has given up.
const no_answer: LogLine = "the queue didn't answer, so it may or may not have done this"

// Describes a command, to be run in this process's folder, with its variables and its umask.
pub fn launch_here(words: Words) -> Launch {
  variables = Env.names().filter_map(name => (copy name, "{try Env.get_any(name)}"))
  umask = ProcessControl.umask(0o077)  // It can only be read by setting it.
  Launch { words, folder: io.real_path("."), variables, umask }
}

fn can_run_my_jobs(connection: net.Conn) -> Bool {
  :known(daemon) = Sockets.peer_credentials(connection) else return false
  daemon.user == job.root or daemon.user == Process.user()
}

pub fn ask(folder: Path, take request: Request) -> Reply {
  connection = net.connect_at(protocol.socket_in(folder)) catch e {
    fail error.other("can't reach a queue in {folder.display()}: {e}")
  }

  // A job's variables may hold secrets, which a stranger's socket mustn't get.
  if request is :submit(_, _, _) and not can_run_my_jobs(connection) {
    fail error.other(
      "the queue in {folder.display()} is neither yours nor root's, so it can't run your jobs"
    )
  }

  encoded = protocol.encode_request(request)
  var received = List<u8>()
  tasks.limit_waits(patience, () => {
    connection.add(encoded)
    _ = Net.shutdown(connection)
    while connection.next() is some(chunk) { received.extend(chunk) }
  }) catch e {
    fail error.other("{no_answer}: {e}")
  }

  bytes.try_decode<Reply>(received) else fail error.other(no_answer)
}
