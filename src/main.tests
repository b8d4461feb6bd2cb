// These tests run the real main on a simulated machine, where time is exact. The scripts in test/
// run it on real terminals.
import exec { Script, ScriptStep }
import tasks
import server/scenarios { CommandResult, HostProcess, becomes_true, run_command, start_command }

with scenarios

const prompt = "Passphrase: "

fn with_signer(steps: List<ScriptStep>, scene: fn(HostProcess)) {
  scenarios.run(main, autostart: false, () => {
    Exec.register("signer", Script { steps, code: 7 })
    typist = start_command("-p Passphrase: signer", piped_input: "hunter2\n".bytes)
    expect becomes_true(1s, () => Exec.terminal is not none)
    scene(typist)
  })
}

fn pause(time: Duration) { _ = tasks.sleep(time) }

fn set_echo(is_on: Bool) {
  var modes = exec.TerminalModes {}
  modes.set([:echo], is_on)
  Exec.terminal = modes
}

fn typed() -> Text { Exec.stdin_of(0) }

test "it types once the prompt has been showing with echo off for the settling time" {
  with_signer(
    [:stdout(prompt), :read_until("\n"), :stdout("got hun"), :sleep(1s), :stdout("ter2")],
    typist => {
      pause(5s)
      set_echo(false)
      pause(190ms)
      expect typed() == ""
      pause(50ms)
      expect typed() == "hunter2\n"
      expect typist.wait_for_exit(2s) == 7
      expect typist.stdout() == "Passphrase: got ********" and typist.stderr() == ""
    },
  )
}

test "with no safe moment, nothing is typed and the command is stopped" {
  (output, echoes, reason) = each(
    (prompt, true, "was showing with echo on"),
    ("", false, "wasn't showing in time"),
    ("New Passphrase: ", false, "wasn't showing in time"),
    ("Passphrase: \nPIN: ", false, "wasn't showing in time"),
  )

  with_signer([:stdout(output), :read_to_end], typist => {
    set_echo(echoes)
    expect typist.wait_for_exit(29s) is none
    expect typist.wait_for_exit(2s) == 124
    expect typist.stderr() == "typist: stopped signer: the prompt {reason}, so nothing was typed\n"
    expect typed() == "" and Exec.signals.first() == :term
  })
}

test "a second question gets nothing" {
  (question, exit_code, limit) = each((prompt, 123, 1s), ("PIN: ", 122, 31s), ("", 122, 31s))
  with_signer(
    [:stdout(prompt), :read_until("\n"), :stdout("\n{question}"), :read_to_end],
    typist => {
      set_echo(false)
      expect typist.wait_for_exit(limit) == exit_code
      expect typed() == "hunter2\n"
    },
  )
}

test "after the answer, the command can work in silence for as long as it likes" {
  with_signer([:stdout(prompt), :read_until("\n"), :stdout("\nSigning: "), :sleep(10m)], typist => {
    set_echo(false)
    pause(1s)
    set_echo(true)
    expect typist.wait_for_exit(11m) == 7
  })
}

test "a wrong command line is the wrapper's own failure" {
  arguments = each("signer", "-p x", "-p ' ' signer", "-p x -t 1s --settle 1s signer")
  scenarios.run(main, autostart: false, () => {
    expect run_command(arguments, input: "hunter2")
      is CommandResult { exit_code: 125, stdout: "", .. }
  })
}
