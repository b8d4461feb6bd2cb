// Passes this program's signals along to the command.
import sockets
import tasks
import unix { SignalKind }
import ./child { Child }
import ./orphans
import ./windup { Windup }

pub const passed_along: List<SignalKind> = [
  :term,
  :int,
  :hup,
  :quit,
  :usr1,
  :usr2,
  :alrm,
  :cont,
  :winch,
]

// How long the transcript's reader gets, once the run is canceled and the command is gone. Time
// that's spent stopping what it was running doesn't count.
const time_to_read = 2s

// Runs beside the session, so that a stalled reader of the transcript doesn't hold signals up. It
// returns if it's canceled, or if only that reader is keeping the program from ending as asked.
pub fn pass_along(queue: sockets.SignalQueue, child: Child) {
  // No signal that it takes from the queue is dropped.
  claim after sockets.SignalQueue.next returned some(kind) {
    if kind is :winch {
      Exec.resize called
    } else {
      ProcessControl.signal_group(child.pid, kind) called
    }
  }

  // One that asks for an end cancels the run.
  claim after sockets.SignalQueue.next returned some(kind) {
    kind is not (:term | :int | :hup | :quit) or Windup.cancel called
  }

  var needed_at = Clock.monotonic()
  while not tasks.is_canceled() and Clock.monotonic() - needed_at < time_to_read {
    signal = queue.next(wait: if Windup.is_canceled() { 100ms } else { forever })
    if not Windup.is_canceled() or not child.has_ended() or Windup.is_stopping() {
      needed_at = Clock.monotonic()
    }

    if Windup.is_canceled() { orphans.reap() }

    match signal {
      none => {}
      some(:winch) => child.fit_window()  // The terminal sends the command a SIGWINCH of its own.
      some(kind) if kind is :term | :int | :hup | :quit => {
        Windup.cancel(child.find_bystanders())
        child.signal(kind)
        child.signal(:cont)  // A suspended command wouldn't act on it.
      }
      some(kind) => child.signal(kind)
    }
  }
}
