// These tests run the real main on a simulated machine, where time is exact. The scripts in test/
// run it on real terminals.
import exec { Script, ScriptStep }
import tasks
import unix { SignalKind }
import server/scenarios { CommandResult, HostProcess, run_command, start_command }

with scenarios

const prompt = "Passphrase: "
const lines = "hunter2\n4711\nignored\n"
const pid = 4_000_001  // The fake gives this to its first child.

fn with_signer(steps: List<ScriptStep>, scene: fn(HostProcess), is_plain: Bool = false) {
  with_script(Script { steps, code: 7 }, scene, options: plain_option(is_plain))
}

fn plain_option(is_plain: Bool) -> Str {
  if is_plain { "--plain" } else { "" }
}

fn with_script(script: Script, scene: fn(HostProcess), options: Str = "") {
  scenarios.run(main, autostart: false, () => {
    // The script plays the terminal's leader and the command as one process.
    steps: List<ScriptStep> = [:stderr("{pid}\n")] + script.steps
    Exec.register("/proc/self/exe", Script { ..script, steps }, ["signer"])
    typist = start_command("-p Passphrase: {options} signer", piped_input: lines.bytes)

    // The scene keeps the same time as the script, which becomes_true is too coarse for.
    for _ in 0..1000 {
      if Exec.terminal is none { pause(1ms) }
    }

    expect Exec.terminal is not none
    scene(typist)
  })
}

fn pause(time: Duration) { _ = tasks.sleep(time) }

fn set_echo(is_on: Bool) {
  var modes = exec.TerminalModes {}
  modes.set([:echo], is_on)
  Exec.terminal = modes
}

fn typed() -> Text { Exec.stdin_of(0) }

test "it types once the prompt has been showing with echo off for the settling time" {
  with_signer(
    [:stdout(prompt), :read_until("\n"), :stdout("got hun"), :sleep(1s), :stdout("ter2")],
    typist => {
      pause(5s)
      set_echo(false)
      pause(190ms)
      expect typed() == ""
      pause(50ms)
      expect typed() == "hunter2\n"
      expect typist.wait_for_exit(2s) == 7
      expect typist.stdout() == "Passphrase: got ********" and typist.stderr() == ""
    },
  )
}

test "the settling time starts when the prompt comes, even if echo went off long before" {
  with_signer([:sleep(5s), :stdout(prompt), :read_until("\n")], _ => {
    set_echo(false)
    pause(5s + 190ms)
    expect typed() == ""
    pause(50ms)
    expect typed() == "hunter2\n"
  })
}

test "a question that comes right behind the prompt gets nothing" {
  // One read takes 64 KB, so the question is found by the same read, or by the next in that look.
  padding = "\n".repeat(each(0, (64 << 10) - prompt.size))
  with_signer([:sleep(5s), :stdout("{padding}{prompt}\nPIN: "), :read_to_end], typist => {
    set_echo(false)
    expect typist.wait_for_exit(31s) == 124
    expect typed() == "" and typist.stdout() == "{padding}{prompt}\nPIN: "
  })
}

test "a prompt is answered until line breaks scroll it off a screen of the usual 24 rows" {
  line_breaks = each(0..=24)
  with_signer([:stdout(prompt + "\n".repeat(line_breaks)), :read_until("\n")], _ => {
    set_echo(false)
    pause(1s)
    expect typed() == if line_breaks < 24 { "hunter2\n" } else { "" }
  })
}

test "a prompt that's redrawn without a pause gets nothing" {
  var steps = List<ScriptStep>()
  for _ in 0..300 { steps.extend([:stdout("\r{prompt}"), :sleep(150ms)]) }
  with_signer(steps, typist => {
    set_echo(false)
    expect typist.wait_for_exit(31s) == 124
    expect typed() == "" and typist.stderr().contains("didn't settle in time")
  })
}

// For a while, the command shows one of two questions, with echo on or off.
data Spell { is_prompt: Bool, echoes: Bool, is_long: Bool }
type Spells = List<Spell> where it.size <= 8

// A short spell is under the settling time, though a few in a row are over it.
fn Spell.length(self) -> Duration {
  if @is_long { 500ms } else { 90ms }
}

fn Spell.is_hidden_and_settles(self) -> Bool { not @echoes and @is_long }

test "it types in the first safe spell, and in no other" (spells: Spells, is_plain: Bool) {
  var steps = List<ScriptStep>()
  for spell in spells {
    steps.push(:stdout(if spell.is_prompt { "\n{prompt}" } else { "\nPIN: " }))
    steps.push(:sleep(spell.length()))
  }

  with_signer(steps + [:stdout("\nDone"), :read_to_end], typist => {
    var is_answered = false
    for spell in spells {
      set_echo(spell.echoes)
      pause(spell.length() - 20ms)
      is_over = is_answered and spell.is_hidden_and_settles()
      if spell.is_prompt and spell.is_hidden_and_settles() { is_answered = true }
      expect typed() == if is_answered { "hunter2\n" } else { "" }
      expect typist.exit_code()
        == if not is_over { none } else if spell.is_prompt { 123 } else { 122 }
      if is_over { return }
      pause(20ms)
    }
  }, is_plain)
}

test "with no safe moment, nothing is typed and the command is stopped" {
  (output, echoes, reason) = each(
    (prompt, true, "was showing with echo on"),
    ("", false, "wasn't showing in time"),
    ("New Passphrase: ", false, "wasn't showing in time"),
    ("Passphrase: \nPIN: ", false, "wasn't showing in time"),
  )

  with_signer([:stdout(output), :read_to_end], typist => {
    set_echo(echoes)
    expect typist.wait_for_exit(29s) is none
    expect typist.wait_for_exit(2s) == 124
    expect typist.stderr() == "typist: stopped signer: the prompt {reason}, so nothing was typed\n"
    expect typed() == "" and Exec.signals.first() == :term
  })
}

test "a command that carries on after a cancel is stopped when it would have been answered" {
  kind = each(SignalKind.term, :int, :hup, :quit, :usr1)
  steps: List<ScriptStep> = [:sleep(5s), :stdout(prompt), :read_to_end]
  with_script(Script { steps, ignores_signals: true }, typist => {
    set_echo(false)
    pause(1s)
    typist.signal(kind)
    pause(4s + 190ms)
    expect not Exec.signals[1..].has(:term)
    pause(50ms)
    expect typed() == if kind is :usr1 { "hunter2\n" } else { "" }
    if kind is :usr1 { return }
    expect Exec.signals == [kind, :cont, :term, :cont]
    expect typist.wait_for_exit(3s) == 124
    expect typist.stderr() == "typist: stopped signer: the run was canceled, so nothing was typed\n"
  })
}

test "nothing is typed after a cancel, however near it comes to the safe moment" {
  steps: List<ScriptStep> = [:sleep(1s), :stdout(prompt), :read_to_end]
  with_script(Script { steps, ignores_signals: true }, typist => {
    set_echo(false)
    pause(1s + 1ms * each(195..215))
    typist.signal(:hup)
    while Exec.signals.is_empty() { pause(10us) }
    keys = typed()
    expect typist.wait_for_exit(40s) == if keys == "" { 124 } else { 122 }
    expect typed() == keys
  })
}

test "a command that's being stopped has two seconds to clean up, and is then killed" {
  steps: List<ScriptStep> = [:sleep(31.9s), :stdout("cleaned up"), :sleep(1h)]
  with_script(Script { steps, ignores_signals: true }, typist => {
    expect typist.wait_for_exit(31.95s) is none
    expect Exec.signals == [:term, :cont]
    expect typist.wait_for_exit(400ms) == 124
    expect Exec.signals == [:term, :cont, :kill] and typist.stdout() == "cleaned up"
  })
}

test "all that a command prints as it's stopped is relayed" {
  report = "0123456789\n".repeat(20_000)
  steps: List<ScriptStep> = [:sleep(31s), :stdout(report), :sleep(100ms), :stdout("done")]
  with_script(Script { steps, ignores_signals: true }, typist => {
    expect typist.wait_for_exit(33s) == 124
    expect typist.stdout() == report + "done"
  })
}

test "the command is stopped if the transcript can't be written, before or after the answer" {
  with_signer(
    [:sleep(1s), :stdout(prompt), :read_until("\n"), :sleep(1s), :stdout("ok"), :sleep(1h)],
    typist => {
      set_echo(false)
      (delay, keys) = each((0s, ""), (1.5s, "hunter2\n"))
      pause(delay)
      typist.close_output()
      expect typist.wait_for_exit(2s) == 125
      expect typed() == keys and Exec.signals == [:term, :cont, :kill]
    },
  )
}

test "a second question gets nothing" {
  (question, exit_code, limit) = each((prompt, 123, 1s), ("PIN: ", 122, 1s), ("", 122, 31s))
  with_signer(
    [:stdout(prompt), :read_until("\n"), :stdout("\n{question}"), :read_to_end],
    typist => {
      set_echo(false)
      expect typist.wait_for_exit(limit) == exit_code
      expect typed() == "hunter2\n"
    },
  )
}

// What a command may leave on the screen after it has the passphrase.
table Sequel   | text: Str                         | is_question: Bool {
  colon        | "\nWrong, try again:"             | true
  spaced       | "\nPIN: \t "                      | true
  mark_inside  | "\nTrust it? [no] "               | true
  same_line    | "again:"                          | true
  colored      | "\n\u{1b}[1mPIN:\u{1b}[0m "       | true
  above_a_hint | "\nPIN:\n(hidden)\u{1b}[A"        | true
  nothing      | ""                                | false
  colon_inside | "\nSigning: 1 of 2"               | false
  heading      | "\nFiles to sign:\n"              | false
  answered     | "\nSign it? yes\nSigning... "     | false
  erased       | "\nPIN: \r\u{1b}[K"               | false
  in_sequence  | "\n\u{1b}[?25l\u{1b}]0;PIN:\u{7}" | false
}

// There's no /proc here, so the command is never known to be busy, or to be reading.
test "an open question ends the run: soon if it's a hidden line, and otherwise at the timeout" {
  sequel = each(Sequel.all)
  (echoes, reads_lines) = (each(false, true), each(false, true))
  steps: List<ScriptStep> = [:stdout(prompt), :read_until("\n"), :sleep(1s), :stdout(sequel.text)]
  with_signer(steps + [:sleep(2m)], typist => {
    set_echo(false)
    pause(500ms)
    var modes = exec.TerminalModes {}
    modes.set([:echo], echoes)
    modes.set([:icanon], reads_lines)
    Exec.terminal = modes

    is_hidden_line = reads_lines and not echoes
    expect typist.wait_for_exit(850ms) is none
    expect typist.wait_for_exit(200ms)
      == if sequel.is_question and is_hidden_line { 122 } else { none }
    if typist.exit_code() is none {
      expect typist.wait_for_exit(28s) is none
      expect typist.wait_for_exit(3s)
        == if sequel.is_question or is_hidden_line { 122 } else { none }
    }

    expect typed() == "hunter2\n"
  }, is_plain: each(false, true))
}

test "the timeout starts again when the passphrase is typed" {
  with_script(Script { steps: [:stdout(prompt), :read_to_end] }, typist => {
    set_echo(false)
    expect typist.wait_for_exit(34.9s) is none
    expect typist.wait_for_exit(1s) == 122
  }, options: "--settle 5s")
}

test "after the answer, the command can work in silence for as long as it likes" {
  with_signer([:stdout(prompt), :read_until("\n"), :stdout("\nSigning"), :sleep(10m)], typist => {
    set_echo(false)
    pause(1s)
    set_echo(true)
    expect typist.wait_for_exit(11m) == 7
  })
}

// With these options, prompt 2 is "PIN:", whose passphrase is 4711, and "PIN 2:" matches two.
const several = "-p PIN*: -p *2:"

// What a command may show, with the prompt that it is and the keys that answer it.
table Ask   | text: Str        | number: Int | keys: Str {
  first     | "\nPassphrase: " | 1           | "hunter2\n"
  second    | "\nPIN: "        | 2           | "4711\n"
  third     | "\nKey 2: "      | 3           | "ignored\n"
  ambiguous | "\nPIN 2: "      | 0           | ""
}

// What it may print ahead of a prompt.
table Report | text: Str                  | shows_success: Bool {
  nothing    | ""                         | false
  rejected   | "\nnot signed"             | false
  a_prompt   | "\nsigned 2:"              | false
  signed     | "\nsigned a"               | true
  twice      | "\nsigned a\rsigned b\r\n" | true
}

type Asks = List<(Report, Ask)> where it.size <= 8

test "each prompt gets its own passphrase once, and again only after a success" (
  asks: Asks,
  allows_again: Bool,
  is_plain: Bool,
) {
  var steps = List<ScriptStep>()
  for (report, ask) in asks {
    steps.extend([:stdout(report.text + ask.text), :sleep(1s), :stdout("\n..."), :sleep(1m)])
  }

  options = "{several} {plain_option(is_plain)}"
  with_script(
    Script { steps: steps + [:sleep(1s)], code: 7 },
    typist => {
      var due = Set.of([1, 2, 3]), latest: Int? = none, keys = ""
      for (report, ask) in asks {
        if allows_again and report.shows_success and latest is some(number) { due.add(number) }
        set_echo(false)
        pause(500ms)
        is_due = due.has(ask.number)
        _ = due.swap_remove(ask.number)
        if is_due { keys += ask.keys }
        expect typed() == keys
        if not is_due {
          (code, words) = if ask is :ambiguous {
            (125, "more than one prompt")
          } else {
            (123, "prompt {ask.number} ")
          }

          expect typist.exit_code() == code and typist.stderr().contains(words)
          return
        }

        latest = ask.number
        set_echo(true)
        pause(1m + 500ms)
      }

      expect typist.wait_for_exit(2s) == 7 and typed() == keys
    },
    options: if allows_again { "{options} --again-after signed*" } else { options },
  )
}

test "a success lasts until its prompt next comes, whatever is answered meanwhile" {
  var steps = List<ScriptStep>()
  for text in [prompt, "\nsigned\nPIN: ", "\n{prompt}", "\n{prompt}"] {
    steps.extend([:stdout(text), :sleep(1s)])
  }

  with_script(
    Script { steps },
    typist => {
      set_echo(false)
      expect typist.wait_for_exit(5s) == 123 and typed() == "hunter2\n4711\nhunter2\n"
    },
    options: "{several} --again-after signed",
  )
}

test "a line that was printed before the answer, wholly or in part, shows no success" {
  (before, after) = each(
    ("signed\n{prompt}", ""),
    ("\nsigned\u{1b}[A\u{1b}[G{prompt}", "\n"),
    ("\nsig\u{1b}[A\u{1b}[G{prompt}", "\n\u{1b}[3Cned"),
  )

  steps: List<ScriptStep> = [:stdout(before), :sleep(1s), :stdout("{after}\n{prompt}"), :sleep(1s)]
  with_script(Script { steps }, typist => {
    set_echo(false)
    expect typist.wait_for_exit(3s) == 123 and typed() == "hunter2\n"
  }, options: "--again-after signed")
}

test "a later prompt with echo on gets nothing, and ends the run at the timeout" {
  question = each("PIN: ", "PIN:\n", "PIN 2: ")
  steps: List<ScriptStep> = [:stdout(prompt), :read_until("\n"), :sleep(1s), :stdout(question)]
  with_script(Script { steps: steps + [:read_to_end] }, typist => {
    set_echo(false)
    pause(500ms)
    set_echo(true)
    expect typist.wait_for_exit(30s) is none
    expect typist.wait_for_exit(2s) == 122 and typed() == "hunter2\n"
  }, options: several)
}

test "a line that matches two prompts, with echo on, is no safe moment" {
  with_script(Script { steps: [:stdout("PIN 2: "), :read_to_end] }, typist => {
    expect typist.wait_for_exit(29s) is none
    expect typist.wait_for_exit(2s) == 124 and typed() == ""
  }, options: several)
}

test "a prompt that was printed before the latest answer gets nothing" {
  steps: List<ScriptStep> = [:stdout("PIN:\n{prompt}"), :read_until("\n"), :stdout("\u{1b}[A")]
  with_script(Script { steps: steps + [:read_to_end] }, typist => {
    set_echo(false)
    expect typist.wait_for_exit(32s) == 122 and typed() == "hunter2\n"
  }, options: several)
}

test "after a cancel, a later prompt gets nothing" {
  (question, code) = each(("PIN: ", 122), (prompt, 123), ("PIN 2: ", 125))
  steps: List<ScriptStep> = [:stdout(prompt), :read_until("\n"), :sleep(1s), :stdout(question)]
  with_script(Script { steps: steps + [:read_to_end], ignores_signals: true }, typist => {
    set_echo(false)
    pause(500ms)
    typist.signal(:term)
    expect typist.wait_for_exit(4s) == code and typed() == "hunter2\n"
  }, options: several)
}

test "what was held back is relayed when the command ends, unless it's most of the passphrase" {
  (output, expected) = each(("got h u\n", "got h u\n"), ("got hun\nte\n", "got ********\n"))
  with_signer([:sleep(1s), :stdout(output)], typist => {
    expect typist.wait_for_exit(2s) == 7
    expect typist.stdout() == expected
  })
}

test "with --plain, the prompt is still the line as a terminal would draw it" {
  (output, keys, code, transcript) = each(
    ("Passphrase: \u{1b}[2K", "", 124, "Passphrase:\n"),
    ("a longer line of text\r{prompt}", "", 124, "a longer line of text\nPassphrase:\n"),
    ("Working\u{1b}[G{prompt}", "hunter2\n", 7, "WorkingPassphrase:\n"),
  )

  with_signer([:stdout(output), :read_until("\n")], typist => {
    set_echo(false)
    expect typist.wait_for_exit(31s) == code
    expect typed() == keys and typist.stdout() == transcript
  }, is_plain: true)
}

test "--plain alone decides whether the transcript is plain, however many prompts there are" {
  is_plain = each(false, true)
  output = "\u{1b}[1m10%\r20%\u{1b}[0m hunter2 "
  with_script(
    Script { steps: [:sleep(1s), :stdout(output)] },
    typist => {
      expect typist.wait_for_exit(2s) == 0
      expect typist.stdout()
        == if is_plain { "10%\n20% ********\n" } else { output.replace("hunter2", "********") }
    },
    options: "{each("", "-p PIN:", several)} {plain_option(is_plain)}",
  )
}

test "with --plain, a line is relayed as soon as it ends" {
  with_signer([:stdout("10%\r20%"), :sleep(2s), :stdout("\n"), :sleep(2s)], typist => {
    pause(1s)
    expect typist.stdout() == "10%\n"
    pause(2s)
    expect typist.stdout() == "10%\n20%\n"
  }, is_plain: true)
}

test "with --plain, the line that's showing isn't lost if the command's terminal stops working" {
  with_signer([:stdout(prompt), :read_to_end], typist => {
    pause(1s)
    Exec.modes.answer_next(:failed(:invalid))
    expect typist.wait_for_exit(5s) == 125
    expect typed() == "" and typist.stdout() == "Passphrase:\n"
  }, is_plain: true)
}

test "without /proc, the leader is started by this program's name" {
  scenarios.run(main, autostart: false, () => {
    Exec.only_scripts = true
    Process.program_name.answer_next(:ok("typist"))
    Exec.register("typist", Script { steps: [:stderr("{pid}\n"), :stdout("signed")], code: 7 })
    expect run_command("-p x signer", input: "hunter2")
      == CommandResult { exit_code: 7, stdout: "signed" }
  })
}

test "a wrong command line is the wrapper's own failure" {
  arguments = each(
    "signer",
    "-p x",
    "-p ' ' signer",
    "-p x -t 1s --settle 1s signer",
    "-p x --again-after ' ' signer",
    "-p x --plain=yes signer",
  )
  scenarios.run(main, autostart: false, () => {
    expect run_command(arguments, input: "hunter2")
      is CommandResult { exit_code: 125, stdout: "", .. }
  })
}
