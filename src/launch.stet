// Starts a job's command as its submitter would have, in a process group of its own.
import exec
import shlex
import system
import ./accounts { Account }
import ./job { Exit }
import ./schedule { JobId }

pub type Words = List<Text> where it.size > 0

pub type Umask = Int where 0 <= it <= 0o777

pub data Launch {
  words: Words,
  folder: Text,
  variables: List<(Text, Text)> = [],
  umask: Umask = 0o077,
}

// The shell enters the folder and opens the output file, rather than the daemon, so that both are
// done with the job's rights, and a mount that hangs only holds up that job. It reports a failure
// on its own standard error.
const setup_script = `umask "$1" && cd -- "$2" && command exec >>"$4" 2>&1 || exit 125; `
  + `unpack=$3; shift 4; exec /usr/bin/env -S "$unpack" "$@"`

const setup_failed = 125

// How long a job's other processes have to end, once its first one has ended by itself.
const time_for_leftovers = 5s

pub fn output_name(id: JobId) -> Text { "memq-{id}.out" }

pub fn Launch.command_line(self) -> Text { @words.map(word => shlex.quote(word)).join(" ") }

// A shell drops or rewrites some variables, and anyone can read a command line. So each NAME=VALUE
// gets past the shell as the value of a variable of its own: V0, V1 and so on.
fn Launch.packed_variables(self) -> List<exec.Variable> {
  List.filled_by(@variables.size, at => {
    (name, value) = @variables[at]
    exec.Variable { name: system.any_setting("V{at}"), value: "{name}={value}" }
  })
}

// Tells env to unpack those variables, in place of all that it has.
fn Launch.unpacking(self) -> Text {
  var words = "-"
  for at in 0..@variables.size { words.add(" $\{V{at}}") }

  // env would take such a command for one more variable, so another program has to start it.
  if @words[0].contains("=") { words.add(" /usr/bin/nice -n 0 --") }
  words
}

pub fn Launch.start(self, id: JobId, account: Account) -> exec.StartResult {
  claim exec.start.calls.size <= 1
  claim before exec.start(_, given) {
    match account {
      :daemons_own => given.user is none
      :other(user) => given.user == user
    }
  }

  options = exec.Start {
    user: if account is :other(user) { user } else { none },
    // The shell begins in a public folder, since the daemon's may be one that the user can't reach.
    folder: "/proc",
    error: :pipe,
    // A tree is only reported as exited once all that its leader left behind, in its group or not,
    // has ended or been killed.
    group: :tree(time_for_leftovers),
    settings: [exec.unset("*")],
    env: @packed_variables(),
  }

  arguments: List<Text> = [
    "-c",
    setup_script,
    "memq",
    @umask.to_radix(8, 3),
    @folder,
    @unpacking(),
    output_name(id),
  ]
  exec.start(exec.any_program("/bin/sh", arguments + @words), options)
}

// Whether the command ended by itself, and its tracker then had to kill some of its processes.
pub fn killed_leftovers(result: exec.RunResult) -> Bool {
  result.status is :exited(_) | :killed(_) and not result.complete
}

// `complaint` is what the shell wrote before it redirected its errors.
pub fn exit_of(status: exec.ExitStatus, complaint: [u8]) -> Exit {
  match status {
    :exited(code) if code == setup_failed and not complaint.is_empty() =>
      :not_started(complaint.utf8_lossy().trim())
    :exited(code) => :exited(code)
    :killed(signal) => :killed(signal)
    :canceled => :stopped
    :needs_terminal => :needed_terminal
    :not_runnable => :not_started("the system can't run this command line")
    :failed(reason) => :not_started("{reason}")
    // The runner keeps a job's time limit itself, and a command that it stops is `:canceled`.
    :timed_out | :too_large => panic("exec is given no timeout and no limit on output")
  }
}
