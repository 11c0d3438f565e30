// These tests answer requests from several users, whom a simulated machine doesn't have.
import exec { FakeExec, FakeStreams, Script, Scripts }
import system { FakeDisk, FakeLog }
import unix { FakeProcess }
import ./launch { Launch }

const ann = sockets.Credentials { process: 71, user: 1000, group: 100 }
const bob = sockets.Credentials { process: 72, user: 1001, group: 100 }
const admin = sockets.Credentials { process: 73, user: 0, group: 0 }

fn disk() -> FakeDisk {
  var fake = FakeDisk.new()
  fake.files["/proc/71/status"] = copy "Uid:\t1000\t1000\t1000\t1000\nGroups:\t100 205 \n".bytes
  fake.files["/proc/72/status"] = copy "Uid:\t1001\t1001\t1001\t1001\nGroups:\t \n".bytes
  fake
}

with Fs, Disk, FileInfo, FileControl = disk(),
  Exec, Scripts = FakeExec.new(),
  Net = FakeStreams.new(),
  Process, ProcessControl = FakeProcess.new(),
  Log = FakeLog.new()

fn new_daemon() -> Daemon {
  Exec.register("/bin/sh", Script { steps: [:sleep(1h)] })
  Daemon.new(100)
}

fn Daemon.ask(edit self, peer: sockets.Credentials, request: Request) -> Reply {
  reply = @answer(Client { peer, received: protocol.encode_request(request) })
  @start_jobs()
  reply
}

fn submission() -> Request {
  :submit(10, Launch { words: ["align"], folder: "/work" }, none)
}

test "each job runs as the user who submitted it, with that user's groups" {
  var daemon = new_daemon()
  for peer in [ann, bob, admin] { expect daemon.ask(peer, submission()) is :done(_) }
  expect Exec.start_settings[0].user == exec.User { id: 1000, group: 100, groups: [100, 205] }
  expect Exec.start_settings[1].user == exec.User { id: 1001, group: 100, groups: [] }
  expect Exec.start_settings[2].user is none
}

test "a client doesn't get the groups of a process that has taken its ID" {
  var daemon = new_daemon()
  users = each("0\t0\t0\t0", "1000\t0\t0\t0")
  Fs.files["/proc/71/status"] = copy "Uid:\t{users}\nGroups:\t0 \n".bytes
  expect daemon.ask(ann, submission()) == :refused("your groups can't be found")
  expect daemon.ask(sockets.Credentials { ..ann, process: 99 }, submission()) is :refused(_)
  expect Exec.spawn never called
}

test "a daemon that isn't root only runs its own user's jobs" {
  Process.own_user = 1000
  var daemon = new_daemon()
  expect daemon.ask(each(bob, admin), submission()) is :refused(_)
  expect daemon.ask(ann, submission()) == :done("1\n") and Exec.calls.size == 1
}

test "only its owner or root can cancel a job" {
  var daemon = new_daemon()
  _ = daemon.ask(ann, submission())
  expect daemon.ask(bob, :cancel(1)) == :refused("that job is another user's")
  expect daemon.ask(each(ann, admin), :cancel(1)) is :done(_)
}

test "only its owner or root can extend a job" {
  var daemon = new_daemon()
  _ = daemon.ask(ann, :submit(10, Launch { words: ["align"], folder: "/work" }, 8h))
  expect daemon.ask(bob, :extend(1, 1h)) == :refused("that job is another user's")
  expect not Log.lines.any(line => line.contains("extended"))
  expect daemon.ask(each(ann, admin), :extend(1, 30m))
    == :done("job 1 now has a limit of 8:30:00\n")
}

test "the limit on open files has to leave room for a job" {
  Process.limits[:files] = (1024, 1024)
  expect capacity_for_open_files() == 288
  Process.limits[:files] = (162, 162)
  expect capacity_for_open_files() fails error.Error { .. }
}

test "a request that's cut short starts nothing" {
  var daemon = new_daemon()
  whole = protocol.encode_request(submission())
  expect daemon.answer(Client { peer: ann, received: whole[..each(0..whole.size)] }) is :refused(_)
}

test "no request stops the daemon" (requests: List<Request>, noise: List<u8>) {
  Exec.takes_unfit = true
  var daemon = new_daemon()
  _ = daemon.answer(Client { peer: ann, received: noise })
  for request in requests { _ = daemon.ask(ann, request) }
}
