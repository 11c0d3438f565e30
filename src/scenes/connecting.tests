// How clients find the daemon, whom each side trusts, and what happens when it doesn't answer.
import bytes
import io
import net
import sockets
import server/scenarios { run_command, start_command, wait }
import ../main { refusal, with_machine, with_queue }
import ../protocol

with scenarios

// Submits a job to a queue that has taken the request, and then does this in place of answering.
fn expect_a_warning_after(misbehave: fn(net.Conn)) {
  with_machine(() => {
    io.make_folders("/run/memq")
    listener = net.listen_at(protocol.socket_in("/run/memq"))
    submitter = start_command("submit -g 1M align")
    :ok(connection) = Net.accept(listener) else panic("the client connects")
    wait(1s)
    misbehave(connection)
    expect submitter.wait_for_exit(2m) == 1
    expect submitter.stderr()
      .starts_with("memq: the queue didn't answer, so it may or may not have done this")
  })
}

test "a second daemon refuses to start, since it would have a second budget" {
  with_queue(_ => {
    expect run_command("serve --budget 1G")
      == refusal("another queue is already running in /run/memq")
  })
}

test "a client says so if there's no queue" {
  with_machine(() => {
    result = run_command("submit -g 1M align")
    expect result.exit_code == 1 and result.stderr.contains("can't reach a queue in /run/memq")
  })
}

test "a client that gives up waiting says that its job may still run" {
  expect_a_warning_after(_ => {})
}

test "a client says that its job may still run, wherever the answer stops and however" {
  answer = bytes.encode(protocol.Reply.done("1\n"))
  expect_a_warning_after(connection => {
    connection.add(answer[..each(0..answer.size)])
    match each(0..3) {
      0 => net.reset(connection)
      1 => Net.close(connection)
      else => {}
    }
  })
}

test "a job and its variables aren't sent to a stranger's socket" {
  with_queue(_ => {
    stranger = sockets.Credentials { process: 9, user: 1001, group: 100 }
    Sockets.peer_credentials.answer_next(:known(stranger))
    expect run_command(each("submit -g 1M align", "submit -g 1M -t 1h align"))
      == refusal("the queue in /run/memq is neither yours nor root's, so it can't run your jobs")
    expect Net.write never called
    expect run_command("list --all").stdout.lines().size == 2 and Net.write called
  })
}

test "clients that are connected at once are each answered as their own user" {
  with_queue(_ => {
    _ = run_command("submit -g 1M align")
    clients = [1001, 0].map(user => {
      Sockets.peer_credentials.answer_next(:known(sockets.Credentials {
        process: 9,
        user,
        group: 0,
      }))

      connection = net.connect_at(protocol.socket_in("/run/memq"))
      wait(100ms)
      connection
    })

    replies = clients.map(connection => {
      connection.add(protocol.encode_request(:cancel(1)))
      _ = Net.shutdown(connection)
      bytes.try_decode<protocol.Reply>(connection.next() else [])
    })

    expect replies[0] == :refused("that job is another user's") and replies[1] is some(:done(_))
  })
}
