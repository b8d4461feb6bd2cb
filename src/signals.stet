// Passes this program's signals along to the command.
import sockets
import tasks
import unix { SignalKind }
import ./child { Child }

pub const passed_along: List<SignalKind> = [
  :term,
  :int,
  :hup,
  :quit,
  :usr1,
  :usr2,
  :alrm,
  :cont,
  :winch,
]

// How long the transcript's reader gets, once a signal has asked for an end and the command is
// gone.
const time_to_read = 2s

// Runs beside the session, so that a stalled reader of the transcript doesn't hold signals up. It
// returns if it's canceled, or if only that reader is keeping the program from ending as asked.
pub fn pass_along(queue: sockets.SignalQueue, child: Child) {
  // No signal that it takes from the queue is dropped.
  claim after sockets.SignalQueue.next returned some(kind) {
    if kind is :winch {
      Exec.resize called
    } else {
      ProcessControl.signal_group(child.pid, kind) called
    }
  }

  var is_asked_to_end = false
  while not tasks.is_canceled() and not (is_asked_to_end and child.has_ended()) {
    signal = queue.next(wait: if is_asked_to_end { 100ms } else { forever }) else continue

    // The terminal sends the command a SIGWINCH of its own.
    if signal is :winch { child.fit_window() } else { child.signal(signal) }

    if signal is :term | :int | :hup | :quit {
      is_asked_to_end = true
      child.signal(:cont)  // A suspended command wouldn't act on it.
    }
  }

  _ = tasks.sleep(time_to_read)
}
