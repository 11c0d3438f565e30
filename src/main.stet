// memq, a job queue that admits jobs by their memory grant. `serve` is the daemon, and the other
// commands are its clients.
import cli
import io
import settings
import sockets
import system
import ./client
import ./daemon
import ./job
import ./log_writer
import ./protocol { Request }
import ./runner
import ./schedule
import ./sizes { Allowance }
import ./times { Limit }

// Each of these has one route, whose claims can't be got around. So, for instance, a retry can't be
// slipped in as a new job.
claim never uses Exec.spawn except [runner.Runner.start_next]

claim never uses ProcessControl.signal_exact except [
  runner.Runner.kill,
  runner.Runner.advance_kills,
]

claim never uses ProcessControl.signal_group except [
  runner.Runner.kill,
  runner.Runner.advance_kills,
]

claim never uses schedule.Schedule.observe except [runner.Runner.kill_if_over_grant]

claim never uses runner.Runner.kill_if_over_grant except [
  runner.Runner.take_quick_reading,
  runner.Runner.collect_close_reading,
]

claim never uses schedule.Schedule.time_out except [runner.Runner.stop_if_out_of_time]
claim never uses schedule.Schedule.cancel except [daemon.Daemon.carry_out]
claim never uses schedule.Schedule.extend except [daemon.Daemon.carry_out]
claim never uses schedule.Schedule.submit except [daemon.Daemon.carry_out]

// Runs commands within a memory budget. Sizes are written like 512M or 4G.
type Action =
  | serve(Serve)  // run the queue
  // queue a command, and print its job's number
  | submit(command: Text, arguments: cli.Rest, Submit)
  | list(Listing)                       // list the jobs that are waiting or running
  | why(job: Int)                       // say why a job is waiting, or what has become of it
  | cancel(job: Int)                    // cancel a job, and stop it if it's running
  | extend(job: Int, time: TimeOption)  // add a time, like 30m, to a job's limit

data Serve {
  budget: SizeOption,  // the most that the running jobs' grants may add up to
}

data Submit {
  grant: SizeOption,  // the most memory that the job may use
  time: TimeOption?,  // the longest that it may run, like 90m, which lets it pass larger jobs
}

data Listing {
  all: Bool,  // include the jobs that have ended
}

Action is cli.Cli
Listing is cli.Cli { all as "-a --all" }
Serve is cli.Cli { budget as "--budget SIZE" }
Submit is cli.Cli { grant as "-g --grant SIZE", time as "-t --time LIMIT" }

type SizeOption { kilobytes: Allowance }

SizeOption is Shown {
  fn text(self) -> Text { sizes.format(@kilobytes) }
}

SizeOption is FromText {
  misfit = "must be a whole number above 0 and then K, M, G or T, such as 512M"
  fn read(text: Str) -> SizeOption? { SizeOption { kilobytes: try sizes.parse(text) } }
}

type TimeOption { limit: Limit }

TimeOption is Shown {
  fn text(self) -> Text { "{@limit.seconds()}s" }
}

TimeOption is FromText {
  misfit = "must be a whole number above 0 and then s, m, h or d, such as 90m, and at most 365d"
  fn read(text: Str) -> TimeOption? { TimeOption { limit: try times.parse(text) } }
}

// If the daemon is still stopping its jobs this long after a signal, the signal kills it. That's
// for a shutdown that has hung, so it's well beyond what an ordinary one takes: the jobs' grace
// period, and then up to 10 seconds for a process that's slow to die. The log catches up
// afterwards.
const max_shutdown = job.grace * 6

fn serve_until_signal(folder: Path, budget: Allowance) {
  _ = sockets.until_signal([:int, :term, :hup], max_shutdown, () => daemon.serve(folder, budget))
}

fn serve(folder: Path, budget: Allowance) -> u8 {
  match log_writer.Writer.open() {
    some(writer) => with Log = writer {
      writer.run_beside(() => serve_until_signal(folder, budget))
    }
    // The ordinary log may block, but that's better than no queue.
    none => serve_until_signal(folder, budget)
  }

  0
}

fn ask(folder: Path, take request: Request) -> u8 {
  match client.ask(folder, request) {
    :done(output) => io.write_stdout(output)
    :refused(why) => return io.report(1, "memq: {system.unquoted_line(why)}")
  }

  0
}

fn run(action: Action) -> u8 {
  folder: Path = settings.path("MEMQ_DIR") else "/run/memq"
  match action {
    :serve(options) => serve(folder, options.budget.kilobytes)
    :list(options) => ask(folder, :list(options.all))
    :why(id) => ask(folder, :why(id))
    :cancel(id) => ask(folder, :cancel(id))
    :extend(id, time) => ask(folder, :extend(id, time.limit))
    :submit(command, arguments, options) => {
      launch = client.launch_here([command] + arguments.texts())
      ask(folder, :submit(options.grant.kilobytes, launch, options.time?.limit))
    }
  }
}

fn main() -> u8 {
  action = cli.read<Action>("memq") catch e { return cli.report(e) }
  run(action) catch e { io.report(1, "memq: {e}") }
}
