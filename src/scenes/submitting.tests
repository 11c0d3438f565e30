// Submitting jobs, and listing them.
import exec
import tasks
import server/scenarios { CommandResult, run_command, wait }
import ../main { listed, refusal, with_queue }

with scenarios

test "a submitted command is run with its own options" {
  with_queue(_ => {
    expect run_command("submit -g 1G align -g 7 --help") == CommandResult { stdout: "1\n" }
    wait(1s)
    expect Exec.calls.size == 1
    expect Exec.calls[0].last_items(5) == ["memq-1.out", "align", "-g", "7", "--help"]
  })
}

test "people who submit at once each get a number, and share the budget" {
  with_queue(_ => {
    numbers = simulate(only: [], () => {
      tasks.map_index(3, _ => run_command("submit -g 400M align").stdout)
    })

    expect numbers.sorted() == ["1\n", "2\n", "3\n"]
    wait(1s)
    expect Exec.calls.size == 2
    wait(20s)
    expect Exec.calls.size == 3
  })
}

test "a grant has to have a unit and to fit the budget" {
  with_queue(_ => {
    expect run_command("submit -g 512 align").exit_code == 2
    expect run_command("submit -g 1025M align")
      == refusal("the grant is over the whole budget of 1G")
    expect Exec.calls.is_empty()
  })
}

test "anyone can list the queue and see why a job is waiting" {
  with_queue(_ => {
    _ = run_command("submit -g 768M align a.bam")
    _ = run_command("submit -g 512M sort")
    expect run_command("list").stdout == """
      256M free of 1G
      JOB  USER  STATE    GRANT  PEAK  RETRIES     TIME  LIMIT  COMMAND
        1  root  running   768M     -        0  0:00:00      -  align a.bam
        2  root  waiting   512M     -        0        -      -  sort

      """
    expect run_command("why 2").stdout
      == "job 2 is waiting: it needs 512M, and only 256M of 1G is free\n"
    expect run_command("why 3") == refusal("there's no such job")
    wait(1m)
    expect run_command("list").stdout.lines().size == 2
    expect run_command("list --all").stdout.count("done") == 2
  })
}

test "a job's time ends when it exits, and not at the next poll" {
  with_queue(_ => {
    wait(each(0..5) * 55ms)
    _ = run_command("submit -g 1M sleep 1990ms")
    wait(1m)
    expect run_command("list --all").stdout.contains(" 0:00:01 ")
  })
}

test "a command of over 200 characters is cut in the list, and is run whole" {
  with_queue(_ => {
    for count in [195, 196] { _ = run_command("submit -g 1M true {"x".repeat(count)}") }
    expect listed(1).command == "true {"x".repeat(195)}"
    expect listed(2).command == "true {"x".repeat(192)}..."
    expect Exec.calls[1].last_items(2) == ["true", "x".repeat(196)]
  })
}
