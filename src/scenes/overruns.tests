// How soon a job that goes over its grant is killed.
import exec
import server/scenarios { run_command, wait }
import ../fake_proc { FakeProcessFiles, show }
import ../main { expect_an_overrun_is_killed, first_leader, listed, show_a_fork, with_queue }

with scenarios

test "a job that goes over its grant is killed within a quarter of a second" {
  with_queue(_ => {
    _ = run_command("submit -g 1M align")
    wait(1s + each(0..5) * 55ms)
    expect_an_overrun_is_killed()
  })
}

test "what a fork has rewritten counts within a third of a second, and what it shares counts once" {
  with_queue(_ => {
    _ = run_command("submit -g 1M align")
    wait(1s + each(0..5) * 55ms)
    show_a_fork(shared: 176)
    wait(2s)
    expect not Exec.signals.has(:kill) and run_command("list").stdout.contains(" 1M  1.0M ")
    show_a_fork(shared: 174)
    wait(330ms)
    expect Exec.signals.has(:kill)
  })
}

test "mapped pages count once, and a job that has too many is killed within a third of a second" {
  with_queue(_ => {
    _ = run_command("submit -g 2M align")
    wait(1s + each(0..5) * 55ms)
    pid = first_leader()
    views = each(1, 6)
    process = FakeProcessFiles { pid, group: pid, views, sharers: max(views, 2) }
    show(FakeProcessFiles {
      ..process,
      kilobytes: 24 + 1000 * views,
      mapped: 1000 * views,
      shared: 1000 * views,
    })

    wait(2s)
    expect not Exec.signals.has(:kill) and listed(1).peak == "1.0M"
    show(FakeProcessFiles {
      ..process,
      kilobytes: 24 + 2025 * views,
      mapped: 2025 * views,
      shared: 2025 * views,
    })

    wait(330ms)
    expect Exec.signals.has(:kill)
  })
}
