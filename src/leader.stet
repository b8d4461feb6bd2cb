// A second copy of this program, which leads the terminal's session and runs the command in it.
// Linux hangs up on a terminal's foreground processes as soon as its leader ends. If the command
// led the session itself, that would cut off a filter that still had its output to print.
// handshake.stet has what it tells the other copies.
import exec
import io
import sockets
import tasks
import unix
import ./handshake { Ending, Release, ending_of, own_stream }
import ./signals

// Returns none if the command didn't start.
pub fn run(program: Str, arguments: [Text]) -> Ending? {
  claim if result is some(ending) { ending_of returned ending }

  releases = Release.all.map(release => release.signal)
  sockets.receive_signals(signals.passed_along + releases, queue => {
    command = start(program, arguments) catch e {
      handshake.report_not_started(e)
      return none
    }

    handshake.report_started(Exec.pid(command))

    // It's only reaped at the end, so that until then its ID can't come to name another group.
    _ = tasks.cancel_when(() => Exec.wait_without_reaping(command), () => pass_up(queue))
    handshake.report_ended()
    while queue.next() is some(signal) {
      if signal == Release.leave_running.signal { take_foreground() }
      if releases.has(signal) { break }
    }

    ending_of(command)
  })
}

// Starts the command as the terminal's foreground job, and lets go of the terminal.
fn start(program: Str, arguments: [Text]) -> exec.Child {
  options = exec.Start { input: :inherit, output: :inherit, error: :socket_pair, group: :new_group }
  command = handshake.start_copy(:launcher, program, arguments, options)
  handshake.await_launcher(handshake.link_to(command))

  Net.close(own_stream(:input))
  Net.close(own_stream(:output))
  command
}

// Leaves this copy alone in the foreground, so that there's nothing to hang up on when it ends.
fn take_foreground() {
  file = io.open("/dev/tty") catch _ { return }
  if Exec.from_file(file.handle, 0) is :ok(terminal) { _ = Exec.reclaim_foreground(terminal) }
}

// A signal for the command's parent is meant for the supervisor, and mustn't end this one.
fn pass_up(queue: sockets.SignalQueue) {
  supervisor = Process.identity().parent
  while queue.next() is some(signal) {
    if supervisor > 1 { _ = ProcessControl.signal(supervisor, signal) }
  }
}
