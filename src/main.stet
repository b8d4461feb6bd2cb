must wipe memory

import cli
import exec
import io
import net
import sockets
import system
import tasks
import unix
import ./child { Child, TerminalFailed }
import ./handshake { Ending, NotStarted }
import ./launcher
import ./leader
import ./masking/censor
import ./passphrase { Passphrase }
import ./policy
import ./screen
import ./session
import ./signals
import ./source
import ./turns
import ./windup { Progress, Windup }

// With one prompt and no --again-after, there's at most one write to the command's terminal in a
// whole run.
claim before Net.write(_, _) {
  any cli.read<Options>(_, _, _, _, _) returned options {
    options.prompts.size > 1 or options.again_after is not none or not Net.write called
  }
}

claim never uses Net.write except [Net.write]  // This rules out its other forms.

// Each write is a passphrase and Enter, and the latest look found its own prompt showing, and no
// other.
claim before Net.write(_, keys) {
  any cli.read<Options>(_, _, _, _, _) returned options {
    any source.read_passphrases(_, _, _) returned secrets {
      last screen.Screen.matching(_, options.prompts) returned [prompt]
        and secrets.get(prompt) is some(secret)
        and (keys == secret.expose() + ['\n'] or keys == secret.expose() + ['\r'])
    }
  }
}

// Each write spends a turn of that prompt's. There's one set of turns, and only a line that shows
// success, and that was found since the latest answer, gives one back.
claim before Net.write(_, _) {
  last screen.Screen.matching returned [prompt]
    and last turns.Turns.spend(_, prompt) returned _
    and after Net.write returned _ { turns.Turns.spend called }
}

claim before turns.Turns.new(_) { not turns.Turns.new called }

claim before turns.Turns.renew(_) {
  last screen.Screen.take_success returned true
    and after Net.write returned _ { screen.Screen.take_success returned true }
}

// That look also found echo off and no output waiting to be read, and was judged a safe moment.
claim before Net.write(_, _) { last Exec.modes returned :ok(modes) and not modes.has(:echo) }

claim before Net.write(_, _) {
  last Child.pending_output returned unread and unread.is_empty()
}

claim before Net.write(_, _) {
  if Net.write called {
    last policy.after_answer returned :answer(_)
  } else {
    last policy.before_answer returned :answer(_)
  }
}

// All that's relayed has come straight from the censor.
claim before io.write_stdout(bytes) {
  last censor.Censor.push returned bytes or last censor.Censor.finish returned bytes
}

// Nothing else is printed, apart from --help.
claim never uses Stdout except [io.write_stdout, cli.read, cli.report]

// There's one censor, and it hides all the passphrases that were read.
claim before source.read_passphrases(_, _, _) { not source.read_passphrases called }

claim before censor.Censor.new(hidden, _) {
  not censor.Censor.new called and any source.read_passphrases(_, _, _) returned secrets {
    hidden.map(each => each.expose()) == secrets.map(each => each.expose())
  }
}

// The transcript is plain just when that was asked for.
claim before censor.Censor.new(_, is_plain) {
  any cli.read<Options>(_, _, _, _, _) returned options { is_plain == options.plain }
}

// A signal always goes to the command's whole process group. The leader also passes its own up.
claim before Exec.signal(_, _, is_for_group) { is_for_group }
claim never uses ProcessControl.signal except [ProcessControl.signal_group, leader.run]

// These are the codes that env and timeout use.
const own_failure: u8 = 125
const cannot_run: u8 = 126
const not_found: u8 = 127

const max_prompts = 8

// Runs a command on a pseudo-terminal, and types each prompt's passphrase once, when that prompt is
// showing and echo is off. Prompt n gets line n of standard input or of one private file, or else
// the first line of file n.
data Options {
  prompts: Prompts,  // a prompt's whole line: * is any text, and ? any character
  passphrase_files: List<cli.File>,  // read from this file or pipe, or give one for each prompt
  again_after: Prompt?,  // a line that shows that an answer worked, so it may be repeated
  timeout: Duration = 30s,  // how long to wait for a first prompt, or at a later question
  settle: Duration = 200ms,  // how long a prompt has to be still before it's answered
  plain: Bool,  // write plain lines, with no escape sequences or control characters
  command: cli.Setting,
  arguments: cli.Rest,
}
  where 0s <= settle < timeout, "--settle has to be at least zero, and shorter than --timeout",
    passphrase_files.size <= 1 or passphrase_files.size == prompts.size,
    "--passphrase-file has to be given once, or once for each --prompt"

Options is cli.Cli {
  prompts as "-p --prompt PATTERN",
  passphrase_files as "-f --passphrase-file FILE",
  again_after as "--again-after PATTERN",
  timeout as "-t --timeout TIME",
  settle as "--settle TIME",
  plain as "--plain",
  command as "COMMAND",
  arguments as "ARGUMENT"
}

type Prompts = List<Prompt> where 1 <= it.size <= max_prompts, "has to be given 1 to 8 times"
type Prompt = Text where not it.is_blank() and not it.contains("\n"), "has to be one line of text"

fn main() -> u8 {
  claim every supervise returned code { result == code }
  claim supervise called or lead called or result == 125

  arguments = Env.args().map(argument => "{argument}")
  match handshake.read_orders(arguments) {
    some((:leader, program, rest)) => return lead(program, rest)
    some((:launcher, program, rest)) => {
      handshake.report_not_started(launcher.run(program, rest))
      return own_failure
    }
    none => {}
  }

  options = cli.read<Options>("typist") catch e {
    _ = cli.report(e)
    return own_failure
  }

  paths = options.passphrase_files.map(file => file.path())
  secrets = source.read_passphrases(paths, options.prompts.size, options.timeout) catch e {
    return match e {
      passphrase.Problem(problem) => io.report(own_failure, "typist: {problem.message}")
      source.Refusal(refusal) => io.report(own_failure, "typist: {refusal.message}")
      io.Error(error) => io.report(own_failure, "typist: can't read the passphrase: {error}")
    }
  }

  // Signals are caught from before the command starts, so that none falls in between.
  with Windup = Progress {} {
    sockets.receive_signals(signals.passed_along, queue => supervise(options, secrets, queue))
  }
}

fn lead(program: Str, arguments: [Text]) -> u8 {
  // The leader's status is the command's.
  claim every leader.run returned ending {
    match ending {
      some(:exited(code)) => result == code
      some(:killed(signal)) => result == 128 + signal
      none => result == 125
    }
  }

  if leader.run(program, arguments) is some(ending) { exit_code(ending) } else { own_failure }
}

fn supervise(options: Options, secrets: [Passphrase], queue: sockets.SignalQueue) -> u8 {
  // The status is the command's own if it ended by itself, and otherwise it's never success.
  claim every session.run returned outcome {
    match outcome {
      :ended(:exited(code)) => result == code
      :ended(:killed(signal)) => result == 128 + signal
      :stopped(:ambiguous) => result == 125
      :stopped(_) => 122 <= result <= 124
    }
  }

  claim session.run returned _ or 125 <= result <= 127

  program = options.command.text()
  running = Child.start(program, options.arguments.texts()) catch e {
    return explain_not_started(program, e)
  }

  plan = session.Plan {
    prompts: options.prompts,
    again_after: options.again_after,
    timeout: options.timeout,
    settle: options.settle,
    is_plain: options.plain,
  }

  outcome = tasks.cancel_when(
    () => session.run(running, secrets, plan),
    () => signals.pass_along(queue, running),
  ) catch e {
    return match e {
      io.Error(error) => io.report(own_failure, "typist: the transcript was lost: {error}")
      TerminalFailed(_) => io.report(own_failure, "typist: the command's terminal stopped working")
    }
  }

  match outcome {
    :ended(ending) => exit_code(ending)
    :stopped(stop) => {
      reason = stop.message(plan.prompts.size)
      io.report(policy.exit_code(stop), "typist: stopped {program}: {reason}")
    }
  }
}

fn explain_not_started(program: Str, reason: NotStarted) -> u8 {
  match reason {
    :not_found => io.report(not_found, "typist: {program}: command not found")
    :not_runnable => io.report(cannot_run, "typist: {program}: can't be run")
    :failed(cause) =>
      io.report(own_failure, "typist: {program}: didn't start: {system.unquoted_line(cause)}")
  }
}

fn exit_code(ending: Ending) -> u8 {
  match ending {
    :exited(code) => code
    :killed(signal) => {
      // A shell only abandons its script at Ctrl-C if what it was running died of that.
      if signal == unix.SignalKind.int.number { Signals.exit_with_signal(:int) }
      u8(128 + signal)
    }
  }
}
