// The command, running on a pseudo-terminal of its own.
import exec
import net
import system
import tasks

const chunk_bytes = 64 << 10

pub type NotStarted = not_found | not_runnable | failed(system.FsError)
pub type Ending = exited(u8) | killed(Int)
pub type Child { process: exec.Child, terminal: net.ConnId }

pub fn Child.start(program: Str, arguments: [Text]) -> Child {
  // Without this the terminal would turn each LF into CR LF, and the transcript would have them.
  var modes = exec.TerminalModes {}
  modes.set([:onlcr], false)

  options = exec.Start {
    input: :terminal,
    output: :terminal,
    error: :terminal,
    group: :new_session,
    rows: 24,
    columns: 80,
    terminal_modes: modes,
  }

  process = match exec.start(exec.any_program(program, arguments), options) {
    :started(started) => started
    :failed(:missing) => fail NotStarted.not_found
    :not_runnable | :failed(:denied | :is_folder) => fail NotStarted.not_runnable
    :failed(reason) => fail NotStarted.failed(reason)
  }

  terminal = Exec.stream(process, :input) else panic("the input is a terminal")
  Child { process, terminal }
}

// Waits for output, and returns none of it if `limit` passes or the command ends first.
pub fn Child.wait_for_output(self, limit: Duration) -> List<u8> {
  var output = List<u8>()
  _ = tasks.limit_waits(
    limit,
    () => tasks.race(
      () => {
        // A terminal reads as closed while nothing has it open, but /dev/tty can be opened again.
        if Net.read(@terminal, edit output, chunk_bytes) is :closed | :malformed {
          _ = tasks.sleep(forever)
        }
      },
      () => Exec.wait_without_reaping(@process),
    ),
  )

  output
}

// Returns output that has already been written, and is only empty if there's none.
pub fn Child.pending_output(self) -> List<u8> {
  var output = List<u8>()
  _ = Net.read_some(@terminal, edit output, chunk_bytes)
  output
}

pub fn Child.has_ended(self) -> Bool { Exec.has_ended(@process) }

// Call this once it has ended.
pub fn Child.ending(self) -> Ending {
  match exec.wait_for_end(@process) {
    :exited(code) => :exited(u8(code))
    :killed(signal) => :killed(signal)
    :gone | :timed_out => panic("the command has ended, and is only waited for here")
  }
}
