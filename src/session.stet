// Attends to the command from its start to its end.
import exec
import io
import ./activity { Activity }
import ./child { Child, TerminalFailed, window_size }
import ./handshake { Ending, Release }
import ./masking/blanks { gives_away, squeezed }
import ./masking/forms { bared }
import ./passphrase { Passphrase }
import ./plain { is_plain_or_masked }
import ./policy { Stop, View }
import ./screen { Screen, Success }
import ./transcript { Transcript }
import ./turns { Turns }
import ./windup { Windup }

// A terminal doesn't say when its settings change, so they're looked at regularly.
const interval_at_question = 10ms
const interval_otherwise = 200ms

// What still has the terminal open when the command ends, such as a log filter, gets this long.
const time_to_finish = 2s

// This is far more than a terminal buffers, so any more is from a process that was left behind.
const max_leftover_bytes = 1 << 20

pub data Plan {
  prompts: List<Text>,
  again_after: Text?,
  timeout: Duration,
  settle: Duration,
  is_plain: Bool,
}

pub type Outcome = ended(Ending) | stopped(Stop)

// `changed_at` is when the output or the terminal's modes last changed.
type Session {
  plan: Plan,
  transcript: Transcript,
  screen: Screen,
  turns: Turns,
  modes: exec.TerminalModes = exec.TerminalModes {},
  changed_at: MonotonicTime,
  last_activity: Activity? = none,
  is_terminal_free: Bool = false,  // the command has ended, and nothing else has the terminal open
}
  // No output reaches the transcript without the screen seeing it, so no question is missed.
  claim @screen.given() == @transcript.censor.given()
  claim @turns.is_due.size == @plan.prompts.size
  claim (@screen.success is none) == (@plan.again_after is none)

spec fn is_relayed(output: [u8]) -> Bool { output.is_empty() or Transcript.add(_, output) called }

spec fn relays_what_is_pending() -> Bool {
  after Child.pending_output returned output { is_relayed(output) }
}

spec fn relays_what_it_reads() -> Bool {
  relays_what_is_pending() and after Child.wait_for_output returned output { is_relayed(output) }
}

spec fn relays_what_comes_late() -> Bool {
  after Child.late_output returned some(output) { is_relayed(output) }
}

// Each prompt in the plan has the passphrase at the same position.
pub fn run(child: Child, passphrases: [Passphrase], plan: Plan) -> Outcome {
  // The whole transcript, as it was written, doesn't give any passphrase away.
  claim if succeeds {
    io.printed() is some(all)
      and every passphrase in passphrases { not gives_away(all, passphrase.expose()) }
  }

  // Nor does it have what's left of one without its punctuation, if that's eight bytes or more.
  claim if succeeds {
    io.printed() is some(all) and every passphrase in passphrases {
      bare = bared(passphrase.expose())
      bare.size < 8 or not squeezed(all).contains(bare)
    }
  }

  // A plain one has no ASCII control character but line feeds, tabs and SUB, which can be the mask.
  claim if succeeds and plan.is_plain { io.printed() is some(all) and is_plain_or_masked(all) }

  // Whatever goes wrong, a command that hasn't ended is stopped. The caller is told if it was.
  claim Child.stop called or Child.has_ended returned true
  claim if succeeds and result is :stopped(_) { Child.stop called }
  claim if succeeds and result is :ended(ending) {
    Child.has_ended returned true and Child.ending returned ending
  }

  // If it has ended, what it was running is stopped just when the run was canceled, and before the
  // terminal is hung up.
  claim before Child.ending(_, _) {
    last Windup.is_canceled returned is_canceled and is_canceled == (Child.stop called)
  }

  // Its jobs are left running just when it wasn't stopped, and nothing was found to have the
  // terminal open.
  claim before Child.ending(_, release) {
    (release is :leave_running) == (not Child.stop called and Child.late_output returned none)
  }

  // All that's read from the terminal is relayed.
  claim if succeeds { relays_what_it_reads() and relays_what_comes_late() }
  claim if succeeds {
    after Child.stop returned output { is_relayed(output) }
  }

  (_, rows) = window_size()
  var session = Session {
    plan,
    transcript: Transcript(passphrases, plan.is_plain),
    screen: Screen(rows, plan.again_after.map(pattern => Success {
      pattern,
      prompts: plan.prompts,
    })),
    turns: Turns(plan.prompts.size),
    changed_at: Clock.monotonic(),
  }

  stop = session.follow(child, passphrases) catch e {
    _ = child.stop()

    // A plain transcript is still holding the line that was showing.
    if plan.is_plain and e is TerminalFailed(_) { session.transcript.finish() }
    fail e
  }

  is_cut_short = stop is not none or Windup.is_canceled()
  if is_cut_short { session.relay(child.stop()) }
  prove io.printed() == session.transcript.censor.shown()

  // A job lets go of the terminal before it gets as far as nohup or setsid, so a hangup could still
  // kill it.
  release: Release = if session.is_terminal_free and not is_cut_short {
    :leave_running
  } else {
    :hang_up
  }

  session.finish(child)
  if stop is some(reason) { :stopped(reason) } else { :ended(child.ending(release)) }
}

// Attends to the command and, if it ends by itself, to what it leaves behind.
fn Session.follow(edit self, child: Child, passphrases: [Passphrase]) -> Stop? {
  proved require @turns.latest is none
  claim if succeeds and result is none { Child.has_ended returned true }
  claim if succeeds {
    @transcript.continues(old @transcript) and relays_what_it_reads() and relays_what_comes_late()
  }

  claim @is_terminal_free == (old @is_terminal_free or Child.late_output returned none)

  stop = @attend(child, passphrases)
  if stop is none { @linger(child) }
  stop
}

// Returns why the command has to be stopped, or none once it has ended by itself.
fn Session.attend(edit self, child: Child, passphrases: [Passphrase]) -> Stop? {
  proved require @turns.latest is none
  claim if succeeds and result is none { Child.has_ended returned true }

  // Nothing is typed once the run has been canceled.
  claim before Child.type_line(_, _, _) { last Windup.is_canceled returned false }

  // Unless the command ends first, it gets a passphrase, or is stopped with 124 or at a line that
  // matches two prompts. After a passphrase it's never 124.
  claim if succeeds and result is some(reason) and reason is not :ambiguous {
    (policy.exit_code(reason) == 124) == (Child.type_line never called)
  }

  claim if succeeds {
    @transcript.continues(old @transcript) and relays_what_it_reads()
  }

  deadline = Clock.monotonic() + @plan.timeout
  loop {
    invariant @transcript.continues(old @transcript) and relays_what_it_reads()
    invariant (@turns.latest is none) == (Child.type_line never called)
    invariant (@turns.latest is none) == (Net.write never called)
    invariant if @plan.again_after is none and @turns.latest is some(prompt) {
      not @turns.is_due[prompt]
    }

    view = @look(child)
    if child.has_ended() { return none }

    // Nothing waits between this and the write, so no signal can be passed along in between.
    is_canceled = Windup.is_canceled()
    move = if @turns.latest is none {
      policy.before_answer(view, Clock.monotonic() >= deadline, is_canceled)
    } else {
      policy.after_answer(view, is_canceled)
    }

    match move {
      :wait => {}
      :answer(prompt) => {
        // The turn is spent even if the passphrase seems to have been discarded. That can't be told
        // from a rejection, and a second try could be the one that locks the key.
        @turns.spend(prompt)
        child.type_line(passphrases[prompt].expose(), @modes)
        @screen.clear()  // So only what's printed from now on can be a prompt or a question.
        @changed_at = Clock.monotonic()
      }
      :stop(reason) => return reason
    }
  }
}

// Relays output until nothing has the terminal open, the time to finish is up or the run is
// canceled.
fn Session.linger(edit self, child: Child) {
  claim never uses Net.write
  claim @is_terminal_free == (old @is_terminal_free or Child.late_output returned none)
  claim if succeeds {
    @transcript.continues(old @transcript) and relays_what_comes_late()
  }

  var deadline = Clock.monotonic() + time_to_finish, relayed = 0
  while Clock.monotonic() < deadline and not Windup.is_canceled() {
    invariant @transcript.continues(old @transcript) and relays_what_comes_late()

    output = child.late_output(min(deadline - Clock.monotonic(), interval_otherwise)) else {
      @is_terminal_free = true
      break
    }

    read_at = Clock.monotonic()
    @relay(output)
    relayed += output.size

    // A slow reader of the transcript holds a filter up, which isn't the filter's fault.
    if relayed < max_leftover_bytes { deadline += Clock.monotonic() - read_at }
  }
}

// Waits a little for output, relays it, and says how things stand.
fn Session.look(edit self, child: Child) -> View {
  claim if succeeds {
    @transcript.continues(old @transcript) and relays_what_it_reads()
  }

  // Only a success can make a prompt due again.
  claim @turns.latest == old @turns.latest
  claim if @plan.again_after is none { @turns.is_due == old @turns.is_due }
  claim if succeeds and result.line is :spent(_) { @turns.latest is not none }
  claim if succeeds and result.line is :due(prompt) {
    0 <= prompt < @turns.is_due.size and @turns.is_due[prompt]
  }

  // The command only counts as waiting if the look before found that too.
  claim if succeeds {
    result.activity is :busy or old @last_activity == result.activity
  }

  // A view has only settled if nothing has changed for the settling time.
  claim if succeeds and result.has_settled {
    @modes == old @modes and any Clock.monotonic returned now { now - @changed_at >= @plan.settle }
  }

  interval = if @is_urgent() { interval_at_question } else { interval_otherwise }
  @relay(child.wait_for_output(interval))

  looked_at = Clock.monotonic()
  still_for = looked_at - @changed_at
  may_be_waiting = still_for >= if @is_urgent() { @plan.settle } else { @plan.timeout }
  found: Activity? = if may_be_waiting {
    activity.of_command(child.pid, child.session())
  } else {
    none
  }

  // Processes come and go during a look at them, so it takes two that agree.
  confirmed = if found is some(seen) and found == @last_activity { seen } else { Activity.busy }
  @last_activity = found

  // Relaying can block while the command goes on to another question. So these checks come last,
  // and a view only counts as settled if there turns out to be nothing more to relay.
  late_output = child.pending_output()
  @relay(late_output)
  modes = child.modes()
  is_still = late_output.is_empty() and modes == @modes
  if not is_still {
    @modes = modes
    @changed_at = Clock.monotonic()
  }

  // This follows the last relay, so that a line from before an answer can't count for it.
  if @screen.take_success() { @turns.renew() }

  prove if is_still { looked_at - @changed_at == still_for }
  View {
    line: @turns.judge(@screen.matching(@plan.prompts)),
    shows_question: @screen.shows_question(),
    is_echo_off: not modes.has(:echo),
    reads_lines: modes.has(:icanon),
    has_settled: is_still and still_for >= @plan.settle,
    is_silent: is_still and still_for >= @plan.timeout,
    activity: confirmed,
  }
}

// Whether what's showing may have to be acted on as soon as it has settled.
fn Session.is_urgent(self) -> Bool {
  @plan.prompts.any(prompt => @screen.shows(prompt))
    or (@modes.has(:icanon) and not @modes.has(:echo) and @screen.shows_question())
}

fn Session.relay(edit self, output: [u8]) {
  claim if succeeds { @transcript.continues(old @transcript) }
  claim @screen.given() == old @screen.given() + output
  claim is_relayed(output)

  // Any output starts the settling time again.
  claim if succeeds and output.size > 0 { last Clock.monotonic returned now and @changed_at == now }

  if output.is_empty() { return }
  @screen.push(output)
  @transcript.add(output)
  @changed_at = Clock.monotonic()
}

// Relays what the command left in the terminal, and ends the transcript.
fn Session.finish(take self, child: Child) {
  claim if succeeds { (old @transcript).ends_safely() and relays_what_is_pending() }

  // It reads until the terminal is empty, or has given a megabyte.
  claim if succeeds {
    (last Child.pending_output returned output and output.is_empty())
      or Child.pending_output.calls.sum(call => call.result?.size else 0) >= 1_000_000
  }

  var transcript = take @transcript, relayed = 0
  while relayed < max_leftover_bytes {
    invariant transcript.continues(old @transcript) and relays_what_is_pending()

    output = child.pending_output()
    if output.is_empty() { break }
    transcript.add(output)
    relayed += output.size
  }

  transcript.finish()
}
