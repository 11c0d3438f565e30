// The daemon's one loop, which answers clients, starts jobs and polls their sizes.
import bytes
import conns
import error
import io
import logging
import net
import sockets
import tasks
import unix
import ./accounts
import ./job
import ./log_writer
import ./meter
import ./protocol { Reply, Request }
import ./report
import ./runner { Runner }
import ./schedule { Capacity, Refusal, any_number }
import ./sizes { Allowance }

const anyone_may_connect = 0o666

const client_limits = conns.Limits {
  max_unsent_bytes: 0,  // Each client gets one reply, which may be of any size.
  max_connections: 128,
  idle_timeout: 10s,
  write_timeout: 30s,
}

// For the daemon's own streams, lock and socket, for starting a job and for reading /proc.
const spare_files = 24 + meter.max_reads

// A client whose request is still arriving.
type Client { peer: sockets.Credentials, received: List<u8> = [] }

type Daemon {
  runner: Runner,
  connections: conns.Conns<Int>,
  clients: Map<Int, Client> = Map(),
  accepted: Int = 0,
  next_poll: MonotonicTime,
  is_stopping: Bool = false,  // It has told every job to stop, so their limits no longer matter.
}

fn Daemon.new(budget: Allowance, capacity: Capacity = any_number) -> Daemon {
  Daemon {
    runner: Runner.new(budget, capacity),
    connections: conns.Conns<Int>.new(client_limits),
    next_poll: Clock.monotonic() + runner.poll_interval,
  }
}

// A daemon that ran out of open files couldn't start a job, or see one overrun.
fn capacity_for_open_files() -> Capacity {
  :ok(limit, _) =
    Process.resource_limit(:files) else fail error.other("can't find the limit on open files")

  Capacity.of((limit - spare_files - client_limits.max_connections) / runner.files_per_job)
    else fail error.other("a limit of {limit} open files is too low to run a job (ulimit -n)")
}

// Serves until the task is canceled, and then stops the jobs that are running.
pub fn serve(folder: Path, budget: Allowance) {
  // A second runner would have a second budget, and wouldn't know the first one's jobs.
  claim Runner.new.calls.size <= 1

  capacity = capacity_for_open_files()

  // Whatever the umask was, everyone may enter a new folder, and only this user may take the lock.
  _ = ProcessControl.umask(0o022)
  io.make_folders(folder)
  _ = ProcessControl.umask(0o077)
  _lock = io.lock("{folder}/lock", 0s) catch io.Error { reason: :busy, .. } {
    fail error.other("another queue is already running in {folder.display()}")
  }

  listener = net.listen_at(protocol.socket_in(folder))
  if Sockets.set_permissions(listener, anyone_may_connect, none, none) is :failed(reason) {
    fail error.other("can't open the socket to other users: {reason}")
  }

  logging.log(:info, "serving", numbers: [("budget_kb", budget), ("max_jobs", capacity)])

  var daemon = Daemon.new(budget, capacity)
  meter.run_beside(() => daemon.run(listener))
  Net.close(listener)
  daemon.shut_down()
}

fn Daemon.run(edit self, listener: net.Conn) {
  while not tasks.is_canceled() {
    @watch_jobs()
    @start_jobs()
    tasks.limit_waits(
      @next_wake() - Clock.monotonic(),
      () => tasks.cancel_when_with(
        edit @runner,
        () => @connections.wait_and_accept([listener.id()]),
        (edit jobs) => jobs.wait(),
      ),
    )
    while @connections.next() is some(event) {
      @handle(event)
      @watch_jobs()
    }
  }
}

// The polls go on, since a job can still overrun while it cleans up.
fn Daemon.shut_down(edit self) {
  @is_stopping = true
  log_writer.keep_all_lines()
  @runner.begin_shutdown()
  tasks.uncanceled(job.grace, () => meter.run_beside(() => {
    while @runner.has_commands() and not tasks.is_canceled() {
      tasks.limit_waits(@next_wake() - Clock.monotonic(), () => @runner.wait_in_shutdown())
      @watch_jobs()
    }
  }))

  @runner.finish_shutdown()
}

// Call it after each piece of work, so that a crowd of jobs or clients can't hide an overrun or a
// limit. The limits go first, so that a job isn't retried for an overrun that comes after its
// limit.
fn Daemon.watch_jobs(edit self) {
  if not @is_stopping { @runner.enforce_time_limits() }
  while @runner.collect_close_reading() {}
  @poll_if_due()
  @runner.advance_kills()
}

fn Daemon.poll_if_due(edit self) {
  if Clock.monotonic() < @next_poll { return }
  @runner.poll()
  @next_poll = Clock.monotonic() + runner.poll_interval
}

// When `watch_jobs` next has work, unless a close reading comes first.
fn Daemon.next_wake(self) -> MonotonicTime {
  deadline: MonotonicTime? = if @is_stopping { none } else { @runner.next_deadline() }
  min(@next_poll, min(deadline else @next_poll, @runner.next_kill_step() else @next_poll))
}

fn Daemon.start_jobs(edit self) {
  while @runner.start_next() { @watch_jobs() }
}

fn Daemon.handle(edit self, take event: conns.Event<Int>) {
  match take event {
    :accepted(connection, _) => @accept(connection)
    :data(key, chunk) => {
      edit client = @clients.get(key) else return
      client.received.extend(chunk)
      if client.received.size > protocol.max_request_bytes {
        @reply(key, :refused("the command and its variables are too large"))
      }
    }
    :read_closed(key) => {
      client = @clients.swap_remove(key) else return
      @reply(key, @answer(client))
    }
    :closed(key, _) => _ = @clients.swap_remove(key)
    :writable(_) => {}
  }
}

fn Daemon.accept(edit self, take connection: net.Conn) {
  :known(peer) = Sockets.peer_credentials(connection) else return
  @accepted += 1
  if @connections.add(@accepted, connection) { @clients[@accepted] = Client { peer } }
}

fn Daemon.reply(edit self, key: Int, reply: Reply) {
  @clients.swap_remove(key)
  _ = @connections.send(key, bytes.encode(reply))  // It only fails if the client has gone.
  @connections.close(key)
}

fn Daemon.answer(edit self, client: Client) -> Reply {
  request = protocol.decode_request(client.received)
    else return :refused("the request isn't one that this version of memq understands")

  :done(@carry_out(request, client.peer)) catch e {
    :refused(match e {
      Refusal(reason) => report.refusal(reason, @runner.schedule)
      else => "{e}"
    })
  }
}

// Returns the text for the client to print.
fn Daemon.carry_out(edit self, request: Request, peer: sockets.Credentials) -> Text {
  // Who is asking comes from the socket, whatever the request says.
  claim before Runner.cancel(_, _, user) { user == peer.user }
  claim before Runner.extend(_, id, user, more) {
    user == peer.user and request == :extend(id, more)
  }

  claim before Runner.submit(_, account) {
    last accounts.of_peer(peer) returned found and found == account
  }

  match request {
    :submit(grant, command, limit) =>
      "{@runner.submit(accounts.of_peer(peer), grant, command, limit)}\n"
    :list(includes_ended) =>
      report.list(@runner.schedule, includes_ended, accounts.names(), Clock.monotonic())
    :why(id) => report.why(@runner.schedule, id, Clock.monotonic())
    :cancel(id) => {
      @runner.cancel(id, peer.user)
      report.why(@runner.schedule, id, Clock.monotonic())
    }
    :extend(id, more) => {
      @runner.extend(id, peer.user, more)
      report.extended(@runner.schedule, id)
    }
  }
}
