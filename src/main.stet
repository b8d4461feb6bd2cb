must wipe memory

import cli
import exec
import io
import net
import sockets
import system
import tasks
import unix
import ./child { Child, Ending, NotStarted, TerminalFailed }
import ./leader
import ./passphrase { Passphrase }
import ./policy
import ./redactor
import ./screen
import ./session
import ./signals
import ./source
import ./windup { Progress, Windup }

// In a whole run there's at most one write to the command's terminal: the passphrase and Enter.
claim before Net.write(_, _) { not Net.write called }
claim never uses Net.write except [Net.write]  // This rules out its other forms.

claim before Net.write(_, keys) {
  any source.read_passphrase(_, _) returned secret {
    keys == secret.expose() + ['\n'] or keys == secret.expose() + ['\r']
  }
}

// It's made only if the latest look found the user's prompt showing, and echo off.
claim before Net.write(_, _) { last Exec.modes returned :ok(modes) and not modes.has(:echo) }

claim before Net.write(_, _) {
  any cli.read<Options>(_, _, _, _, _) returned options {
    last screen.Screen.shows(_, options.prompt) returned true
  }
}

// That look also found no output waiting to be read, and was judged a safe moment.
claim before Net.write(_, _) {
  last Child.pending_output returned unread and unread.is_empty()
}

claim before Net.write(_, _) { last policy.before_answer returned :answer }

// All that's relayed has come straight from the redactor.
claim before io.write_stdout(bytes) {
  last redactor.Redactor.push returned bytes or last redactor.Redactor.finish returned bytes
}

// Nothing else is printed, apart from --help.
claim never uses Stdout except [io.write_stdout, cli.read, cli.report]

// There's one redactor, and it hides the one passphrase that was read.
claim before source.read_passphrase(_, _) { not source.read_passphrase called }

claim before redactor.Redactor.new(hidden) {
  not redactor.Redactor.new called
    and any source.read_passphrase(_, _) returned secret { hidden.expose() == secret.expose() }
}

// A signal always goes to the command's whole process group. The leader also passes its own up.
claim before Exec.signal(_, _, is_for_group) { is_for_group }
claim never uses ProcessControl.signal except [ProcessControl.signal_group, leader.run]

// These are the codes that env and timeout use.
const own_failure: u8 = 125
const cannot_run: u8 = 126
const not_found: u8 = 127

// Runs a command on a pseudo-terminal, and types its passphrase once, when the prompt is showing
// and echo is off. The passphrase is the first line of standard input, or of a private file.
data Options {
  prompt: Prompt,              // the prompt's whole line, where * is any text and ? any character
  passphrase_file: cli.File?,  // read the passphrase from this file or pipe
  timeout: Duration = 30s,     // how long to wait for the prompt, or at a question that follows it
  settle: Duration = 200ms,    // how long the prompt has to be still before it's answered
  command: cli.Setting,
  arguments: cli.Rest,
} where 0s <= settle < timeout, "--settle has to be at least zero, and shorter than --timeout"

Options is cli.Cli {
  prompt as "-p --prompt PATTERN",
  passphrase_file as "-f --passphrase-file FILE",
  timeout as "-t --timeout TIME",
  settle as "--settle TIME",
  command as "COMMAND",
  arguments as "ARGUMENT"
}

type Prompt = Text where not it.is_blank() and not it.contains("\n"), "has to be one line of text"

fn main() -> u8 {
  claim every supervise returned code { result == code }
  claim supervise called or lead called or result == 125

  arguments = Env.args().map(argument => "{argument}")
  if arguments is [flag, program, ..] and flag == child.leader_flag {
    return lead(program, arguments[2..])
  }

  options = cli.read<Options>("typist") catch e {
    _ = cli.report(e)
    return own_failure
  }

  secret = source.read_passphrase(options.passphrase_file?.path(), options.timeout) catch e {
    return match e {
      passphrase.Problem(problem) => io.report(own_failure, "typist: {problem.message}")
      source.Refusal(refusal) => io.report(own_failure, "typist: {refusal.message}")
      io.Error(error) => io.report(own_failure, "typist: can't read the passphrase: {error}")
    }
  }

  // Signals are caught from before the command starts, so that none falls in between.
  with Windup = Progress {} {
    sockets.receive_signals(signals.passed_along, queue => supervise(options, secret, queue))
  }
}

fn lead(program: Str, arguments: [Text]) -> u8 {
  // The leader's status is the command's.
  claim every leader.run returned ending {
    match ending {
      some(:exited(code)) => result == code
      some(:killed(signal)) => result == 128 + signal
      none => result == 125
    }
  }

  if leader.run(program, arguments) is some(ending) { exit_code(ending) } else { own_failure }
}

fn supervise(options: Options, secret: Passphrase, queue: sockets.SignalQueue) -> u8 {
  // The status is the command's own if it ended by itself, and otherwise it's never success.
  claim every session.run returned outcome {
    match outcome {
      :ended(:exited(code)) => result == code
      :ended(:killed(signal)) => result == 128 + signal
      :stopped(_) => 122 <= result <= 124
    }
  }

  claim session.run returned _ or 125 <= result <= 127

  program = options.command.text()
  running = Child.start(program, options.arguments.texts()) catch e {
    return report_not_started(program, e)
  }

  plan = session.Plan { prompt: options.prompt, timeout: options.timeout, settle: options.settle }
  outcome = tasks.cancel_when(
    () => session.run(running, secret, plan),
    () => signals.pass_along(queue, running),
  ) catch e {
    return match e {
      io.Error(error) => io.report(own_failure, "typist: the transcript was lost: {error}")
      TerminalFailed(_) => io.report(own_failure, "typist: the command's terminal stopped working")
    }
  }

  match outcome {
    :ended(ending) => exit_code(ending)
    :stopped(stop) => io.report(stop.exit_code, "typist: stopped {program}: {stop.message}")
  }
}

fn report_not_started(program: Str, reason: NotStarted) -> u8 {
  match reason {
    :not_found => io.report(not_found, "typist: {program}: command not found")
    :not_runnable => io.report(cannot_run, "typist: {program}: can't be run")
    :failed(cause) =>
      io.report(own_failure, "typist: {program}: didn't start: {system.unquoted_line(cause)}")
  }
}

fn exit_code(ending: Ending) -> u8 {
  match ending {
    :exited(code) => code
    :killed(signal) => {
      // A shell only abandons its script at Ctrl-C if what it was running died of that.
      if signal == unix.SignalKind.int.number { Signals.exit_with_signal(:int) }
      u8(128 + signal)
    }
  }
}
