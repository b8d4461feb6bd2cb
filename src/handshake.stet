// A run has three copies of typist. This is all that they tell each other.
//
//   1. The *supervisor*, which the user runs (child.stet), starts
//   2. the *leader* of a new terminal (leader.stet), which starts
//   3. the *launcher* (launcher.stet), which becomes the command.
//
// Each copy gives the next its role and the command as arguments, and a *link*, which is a socket
// in place of standard error. Then, in this order:
//
// - The launcher's link closes as the command starts, unless it first reports why that failed.
// - The leader reports the command's process ID, or else why it didn't start.
// - The leader shuts its link once the command has ended.
// - The supervisor releases the leader by a signal, since a link only carries data the other way.
// - The leader ends as the command did, which gives the supervisor the command's status.
//
// Meanwhile, the leader passes the signals that it gets up to the supervisor.
import exec
import io
import net
import tasks
import unix

const max_read_bytes = 64 << 10

// As the first argument, a flag gives a copy its role.
pub table Role | flag: Str {
  leader       | "--lead-terminal"
  launcher     | "--launch-job"
}

pub type NotStarted = not_found | not_runnable | failed(Text)

// How the leader is to end: by hanging up on what the command left in the foreground, or by leaving
// that to run.
pub table Release | signal: unix.SignalKind {
  hang_up         | :rt0
  leave_running   | :rt1
}

pub type Ending = exited(u8) | killed(Int)

// Starts the next copy. `options` has to make its standard error a socket.
pub fn start_copy(role: Role, program: Str, arguments: [Text], options: exec.Start) -> exec.Child {
  orders: List<Text> = [role.flag, program] + arguments
  var attempt = exec.start(exec.any_program("/proc/self/exe", orders), options)
  if attempt is :failed(:missing) and Process.program_name() is :ok(name) {
    attempt = exec.start(exec.any_program(name, orders), options)  // There's no /proc.
  }

  match take attempt {
    :started(started) => started
    :not_runnable => fail NotStarted.failed("typist can't run a copy of itself")
    :failed(reason) => fail NotStarted.failed("typist can't run a copy of itself: {reason}")
  }
}

// The role that `start_copy` gave this copy, and the command. It's none for the supervisor.
pub fn read_orders(arguments: [Text]) -> (Role, Str, [Text])? {
  [flag, program, ..] = arguments else return none
  role = try Role.all.first_where(role => role.flag == flag)
  (role, program, arguments[2..])
}

// One of the streams that the copy before this one gave it.
pub fn own_stream(which: exec.Stream) -> net.ConnId {
  :ok(conn) = Exec.standard_stream(which) else panic("an earlier copy gave it its streams")
  conn
}

// What a copy tells the one that started it.
pub fn report_started(pid: Int) { io.print_error("{pid}") }
pub fn report_not_started(reason: NotStarted) { io.print_error(reason.word()) }
pub fn report_ended() { Net.shutdown(own_stream(:error)) }

pub fn link_to(next_copy: exec.Child) -> net.ConnId {
  Exec.stream(next_copy, :error) else panic("the error stream is a socket")
}

// Waits for the launcher to become the command.
pub fn await_launcher(link: net.ConnId) {
  report = read_report(link)
  if not report.is_empty() { fail NotStarted.from_word(report) }
}

// Waits for the leader's report, and returns the command's process ID.
pub fn await_leader(link: net.ConnId) -> Int {
  claim if succeeds { result > 1 }

  report = read_report(link)
  if report.to_int() is some(pid) and pid > 1 { return pid }
  fail NotStarted.from_word(report)
}

// Whether the leader has reported that the command has ended.
pub fn has_ended(link: net.ConnId) -> Bool {
  var nothing = List<u8>()
  Net.read_some(link, edit nothing, max_read_bytes) is :closed | :broken
}

pub fn await_end(link: net.ConnId) {
  var nothing = List<u8>()
  while Net.read(link, edit nothing, max_read_bytes) is :ok(_) {}
}

// Lets the leader go, and returns how the command ended.
pub fn release_leader(leader: exec.Child, release: Release) -> Ending {
  _ = Exec.signal(leader, release.signal, true)
  ending_of(leader)
}

pub fn ending_of(process: exec.Child) -> Ending {
  match tasks.uncanceled(forever, () => exec.wait_for_end(process)) {
    :exited(code) => :exited(u8(code))
    :killed(signal) => :killed(signal)
    :gone | :timed_out => panic("the process is ending, and is only waited for here")
  }
}

fn read_report(link: net.ConnId) -> Text {
  var line = List<u8>()
  while not line.has('\n') and Net.read(link, edit line, max_read_bytes) is :ok(_) {}
  line.trim().utf8_lossy()
}

fn NotStarted.word(self) -> Text {
  match self {
    :not_found => "not_found"
    :not_runnable => "not_runnable"
    :failed(cause) => cause
  }
}

fn NotStarted.from_word(word: Str) -> NotStarted {
  if word == NotStarted.not_found.word() { return :not_found }
  if word == NotStarted.not_runnable.word() { return :not_runnable }
  :failed(word)
}
