// The command, running on a pseudo-terminal of its own.
import exec
import net
import system
import tasks
import unix

const chunk_bytes = 64 << 10

// A command that's being stopped has this long to clean up, and may print this much meanwhile.
const grace = 2s
const max_parting_bytes = 1 << 20

pub type NotStarted = not_found | not_runnable | failed(system.FsError)
pub type TerminalFailed {}
pub type Ending = exited(u8) | killed(Int)
pub type Child { process: exec.Child, terminal: net.ConnId }

pub fn Child.start(program: Str, arguments: [Text]) -> Child {
  // Without this the terminal would turn each LF into CR LF, and the transcript would have them.
  var modes = exec.TerminalModes {}
  modes.set([:onlcr], false)

  (columns, rows) = window_size()
  options = exec.Start {
    input: :terminal,
    output: :terminal,
    error: :terminal,
    group: :new_session,
    rows,
    columns,
    terminal_modes: modes,
  }

  process = match exec.start(exec.any_program(program, arguments), options) {
    :started(started) => started
    :failed(:missing) => fail NotStarted.not_found
    :not_runnable | :failed(:denied | :is_folder) => fail NotStarted.not_runnable
    :failed(reason) => fail NotStarted.failed(reason)
  }

  terminal = Exec.stream(process, :input) else panic("the input is a terminal")
  Child { process, terminal }
}

// Waits for output, and returns none of it if `limit` passes or the command ends first.
pub fn Child.wait_for_output(self, limit: Duration) -> List<u8> {
  var output = List<u8>()
  _ = tasks.limit_waits(
    limit,
    () => tasks.race(
      () => {
        // A terminal reads as closed while nothing has it open, but /dev/tty can be opened again.
        if Net.read(@terminal, edit output, chunk_bytes) is :closed | :malformed {
          _ = tasks.sleep(forever)
        }
      },
      () => Exec.wait_without_reaping(@process),
    ),
  )

  output
}

// Returns output that has already been written, and is only empty if there's none.
pub fn Child.pending_output(self) -> List<u8> {
  var output = List<u8>()
  _ = Net.read_some(@terminal, edit output, chunk_bytes)
  output
}

pub fn Child.modes(self) -> exec.TerminalModes {
  :ok(modes) = Exec.modes(@terminal) else fail TerminalFailed {}
  modes
}

// Types the text and Enter in one write. A command that reads key by key expects the CR that a
// keyboard sends, while LF is sure to end a line for one that reads lines.
pub fn Child.type_line(self, text: [u8], modes: exec.TerminalModes) {
  enter: u8 = if modes.has(:icanon) { '\n' } else { '\r' }
  sent = tasks.limit_waits(grace, () => Net.write(@terminal, text + [enter]))
  if sent is not :sent and not @has_ended() { fail TerminalFailed {} }
}

// Asks the command's process group to end, and kills whatever is left after the grace period. Then
// it does the same for what the group was running outside itself, as setsid and timeout do.
// Returns what the group printed meanwhile. The terminal stays open throughout, since the command
// could take the end of its input for an empty passphrase.
pub fn Child.stop(self) -> List<u8> {
  claim before Exec.signal(_, kind, _) { kind is :term or Exec.signal(_, :term) called }
  claim Exec.signal(_, :kill) called

  // Adopting only starts now, so a daemon that the command has already let go of is left alone. So
  // are the children that this program started with, such as a shell's `> >(tee log)`.
  _ = Exec.adopt_orphans()
  bystanders = Exec.adopted()

  @signal(:term)
  @signal(:cont)

  var output = List<u8>()
  tasks.limit_waits(grace, () => {
    while output.size < max_parting_bytes {
      if Net.read(@terminal, edit output, chunk_bytes) is not :ok(_) { break }
    }

    _ = Exec.wait_without_reaping(@process)
  })

  @signal(:kill)
  _ = tasks.limit_waits(grace, () => Exec.wait_without_reaping(@process))

  if bystanders is :ok(spared) {
    end_orphans(:term, spared)
    end_orphans(:kill, spared)
  }

  output
}

// Signals each orphan once, and those that it leaves in turn, until none is left or the grace
// period is over.
fn end_orphans(kind: unix.SignalKind, spared: [Int]) {
  claim before Exec.signal_adopted(pid, _) { not spared.has(pid) }

  var signaled = Set<Int>()
  tasks.uncanceled(grace, () => {
    // One that ends during a look may leave children that only the next look finds.
    while orphans(spared).size > 0 or orphans(spared).size > 0 {
      for pid in orphans(spared) {
        if signaled.has(pid) { continue }
        signaled.add(pid)
        _ = Exec.signal_adopted(pid, kind)
        _ = Exec.signal_adopted(pid, :cont)
      }

      if tasks.sleep(10ms) is not :woke { break }
    }
  })
}

fn orphans(spared: [Int]) -> List<Int> {
  if Exec.adopted() is :ok(pids) { pids.filter(pid => not spared.has(pid)) } else { [] }
}

// This fails only if the group is gone or has become another user's. Nothing can be done about
// either, but such a group is still hung up on when this program ends.
pub fn Child.signal(self, kind: unix.SignalKind) { _ = Exec.signal(@process, kind, true) }

pub fn Child.fit_window(self) {
  (columns, rows) = window_size()
  _ = Exec.resize(@terminal, rows, columns)
}

pub fn Child.pid(self) -> Int { Exec.pid(@process) }

pub fn Child.has_ended(self) -> Bool { Exec.has_ended(@process) }

// Call this once it has ended.
pub fn Child.ending(self) -> Ending {
  match tasks.uncanceled(forever, () => exec.wait_for_end(@process)) {
    :exited(code) => :exited(u8(code))
    :killed(signal) => :killed(signal)
    :gone | :timed_out => panic("the command has ended, and is only waited for here")
  }
}

// The columns and rows of the terminal that shows the transcript, or else the usual ones.
pub fn window_size() -> (Int, Int) {
  if Terminal.size(:output) is :ok(columns, rows) { (columns, rows) } else { (80, 24) }
}
