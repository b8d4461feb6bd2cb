must wipe memory

import cli
import io
import ./child { Child, Ending, NotStarted }
import ./passphrase
import ./session
import ./source

// These are the codes that env and timeout use.
const own_failure: u8 = 125
const cannot_run: u8 = 126
const not_found: u8 = 127

// Runs a command on a pseudo-terminal, and types its passphrase once, when the prompt is showing
// and echo is off. The passphrase is the first line of standard input, or of a private file.
data Options {
  passphrase_file: cli.File?,  // read the passphrase from this file or pipe
  timeout: Timeout = 30s,      // how long to wait for the passphrase
  command: cli.Setting,
  arguments: cli.Rest,
}

Options is cli.Cli {
  passphrase_file as "-f --passphrase-file FILE",
  timeout as "-t --timeout TIME",
  command as "COMMAND",
  arguments as "ARGUMENT"
}

type Timeout = Duration where it > 0s, "has to be above zero"

fn main() -> u8 {
  options = cli.read<Options>("typist") catch e {
    _ = cli.report(e)
    return own_failure
  }

  secret = source.read_passphrase(options.passphrase_file?.path(), options.timeout) catch e {
    return match e {
      passphrase.Problem(problem) => io.report(own_failure, "typist: {problem.message}")
      source.Refusal(refusal) => io.report(own_failure, "typist: {refusal.message}")
      io.Error(error) => io.report(own_failure, "typist: can't read the passphrase: {error}")
    }
  }

  program = options.command.text()
  running = Child.start(program, options.arguments.texts()) catch e {
    return report_not_started(program, e)
  }

  ending = session.run(running, secret) catch e {
    return io.report(own_failure, "typist: the transcript was lost: {e}")
  }

  exit_code(ending)
}

fn report_not_started(program: Str, reason: NotStarted) -> u8 {
  match reason {
    :not_found => io.report(not_found, "typist: {program}: command not found")
    :not_runnable => io.report(cannot_run, "typist: {program}: can't be run")
    :failed(cause) => io.report(own_failure, "typist: {program}: didn't start: {cause}")
  }
}

fn exit_code(ending: Ending) -> u8 {
  match ending {
    :exited(code) => code
    :killed(signal) => u8(128 + signal)
  }
}
