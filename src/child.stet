// The command, running on a pseudo-terminal of its own.
import exec
import net
import tasks
import unix
import ./handshake { Ending, Release }
import ./orphans { Bystanders, Sweep }
import ./windup { Windup }

const chunk_bytes = 64 << 10

// A command that's being stopped has this long to clean up, and may print this much meanwhile.
const grace = 2s
const max_parting_bytes = 1 << 20

pub type TerminalFailed {}

// `pid` is the command's own, and names its process group too. `link` is the socket to the leader
// (see handshake.stet).
pub type Child { pub readonly pid: Int, leader: exec.Child, link: net.ConnId, terminal: net.ConnId }
  claim @pid > 1

pub fn Child.start(program: Str, arguments: [Text]) -> Child {
  leader = handshake.start_copy(:leader, program, arguments, new_terminal())
  terminal = Exec.stream(leader, :input) else panic("the input is a terminal")
  link = handshake.link_to(leader)
  Child { pid: handshake.await_leader(link), leader, link, terminal }
}

fn new_terminal() -> exec.Start {
  // Without this the terminal would turn each LF into CR LF, and the transcript would have them.
  var modes = exec.TerminalModes {}
  modes.set([:onlcr], false)

  (columns, rows) = window_size()
  exec.Start {
    input: :terminal,
    output: :terminal,
    error: :socket_pair,
    group: :new_session,
    rows,
    columns,
    terminal_modes: modes,
  }
}

// Waits for output, and returns none of it if `limit` passes or the command ends first.
pub fn Child.wait_for_output(self, limit: Duration) -> List<u8> {
  var output = List<u8>()
  _ = tasks.limit_waits(
    limit,
    () => tasks.race(
      () => {
        // A terminal reads as closed while nothing has it open, but /dev/tty can be opened again.
        if Net.read(@terminal, edit output, chunk_bytes) is :closed | :malformed {
          _ = tasks.sleep(forever)
        }
      },
      () => @wait_for_end(),
    ),
  )

  output
}

// Waits for output from what the command left behind, and returns none of it if `limit` passes
// first. The result is none if nothing has the terminal open any more, or the wait is canceled.
pub fn Child.late_output(self, limit: Duration) -> List<u8>? {
  var output = List<u8>()
  found = tasks.limit_waits(limit, () => Net.read(@terminal, edit output, chunk_bytes))
  if found is :ok(_) | :timed_out { output } else { none }
}

// Returns output that has already been written, and is only empty if there's none.
pub fn Child.pending_output(self) -> List<u8> {
  var output = List<u8>()
  _ = Net.read_some(@terminal, edit output, chunk_bytes)
  output
}

pub fn Child.modes(self) -> exec.TerminalModes {
  :ok(modes) = Exec.modes(@terminal) else fail TerminalFailed {}
  modes
}

// Types the text and Enter in one write. A command that reads key by key expects the CR that a
// keyboard sends, while LF is sure to end a line for one that reads lines.
pub fn Child.type_line(self, text: [u8], modes: exec.TerminalModes) {
  enter: u8 = if modes.has(:icanon) { '\n' } else { '\r' }
  sent = tasks.limit_waits(grace, () => Net.write(@terminal, text + [enter]))
  if sent is not :sent and not @has_ended() { fail TerminalFailed {} }
}

// Asks the command's process group to end, and kills whatever is left after the grace period. What
// the group was running outside itself is asked as soon as it has lost its parent, and gets a grace
// period of its own. Returns what they printed meanwhile. The terminal stays open throughout, since
// a signer could take the end of its input for an empty passphrase.
pub fn Child.stop(self) -> List<u8> {
  claim before ProcessControl.signal_group(_, kind) {
    kind is :term or ProcessControl.signal_group(_, :term) called
  }

  claim ProcessControl.signal_group(@pid, :kill) called

  Windup.set_stopping(true)
  bystanders = @find_bystanders()
  @signal(:term)
  @signal(:cont)

  var output = List<u8>(), asking = Sweep(:term, @pid, bystanders)
  tasks.uncanceled(grace, () => {
    tasks.cancel_when_with(edit asking, () => @read_to_end(edit output), sweep => sweep.keep_up())
  })

  @signal(:kill)
  tasks.uncanceled(grace, () => @wait_for_end())

  var killing = Sweep(:kill, @pid, bystanders)
  asking.finish(grace)
  killing.finish(grace)
  Windup.set_stopping(false)
  output
}

// The processes that a stop would spare, if it began now.
pub fn Child.find_bystanders(self) -> Bystanders {
  tasks.uncanceled(grace, () => orphans.find_bystanders(Windup.bystanders(), @session()))
}

fn Child.read_to_end(self, edit output: List<u8>) {
  while output.size < max_parting_bytes {
    if Net.read(@terminal, edit output, chunk_bytes) is not :ok(_) { break }
  }

  @wait_for_end()
}

// This fails only if the group is gone or has become another user's. Nothing can be done about
// either, but such a group is still hung up on when this program ends.
pub fn Child.signal(self, kind: unix.SignalKind) { _ = ProcessControl.signal_group(@pid, kind) }

pub fn Child.fit_window(self) {
  (columns, rows) = window_size()
  _ = Exec.resize(@terminal, rows, columns)
}

// The leader, which is the command's parent, has the same ID as their session.
pub fn Child.session(self) -> Int { Exec.pid(@leader) }

pub fn Child.has_ended(self) -> Bool { handshake.has_ended(@link) }
fn Child.wait_for_end(self) { handshake.await_end(@link) }

// Call this once it has ended. It lets the leader go.
pub fn Child.ending(self, release: Release) -> Ending { handshake.release_leader(@leader, release) }

// The columns and rows of the terminal that shows the transcript, or else the usual ones.
pub fn window_size() -> (Int, Int) {
  if Terminal.size(:output) is :ok(columns, rows) { (columns, rows) } else { (80, 24) }
}
