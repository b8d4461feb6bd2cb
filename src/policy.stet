// Decides when to type, and when to give up.
import ./activity { Activity }
import ./turns { Line }

// What one look at the terminal found.
pub data View {
  line: Line,
  shows_question: Bool,  // the cursor's line looks like a question, whether or not it's a prompt
  is_echo_off: Bool,
  reads_lines: Bool,  // the terminal is in canonical mode
  // Neither the output nor the terminal's settings have changed for the settling time. A command
  // that discards pending input around its prompt has then usually done so.
  has_settled: Bool,
  is_silent: Bool,  // nothing has changed for as long as the timeout
  activity: Activity,
}

pub type Stop =
  | no_prompt
  | echo_on
  | never_still
  | canceled_at_first
  | canceled_later
  | asked_again(Int)
  | unanswered
  | ambiguous

pub table exit_code(stop: Stop) -> u8 {
  :no_prompt or :echo_on or :never_still or :canceled_at_first => 124
  :asked_again(_)                => 123
  :unanswered or :canceled_later => 122
  :ambiguous                     => 125
}

pub fn Stop.message(self, prompt_count: Int) -> LogLine {
  match self {
    :no_prompt => "the prompt wasn't showing in time, so nothing was typed"
    :echo_on => "the prompt was showing with echo on, so nothing was typed"
    :never_still => "the prompt didn't settle in time, so nothing was typed"
    :canceled_at_first => "the run was canceled, so nothing was typed"
    :canceled_later => "the run was canceled, and the command was waiting for a passphrase"
    :asked_again(prompt) if prompt_count > 1 =>
      "the passphrase for prompt {prompt + 1} was asked for again, so it was probably rejected"
    :asked_again(_) => "the passphrase was asked for again, so it was probably rejected"
    :unanswered => "the command was waiting for more input after the passphrase"
    :ambiguous => "the line that was showing matches more than one prompt, so it got nothing"
  }
}

pub type Move = wait | answer(Int) | stop(Stop)

// Whether a prompt would be answered now. A busy command only gets its answer at the last chance.
spec fn is_safe_moment(view: View, is_last_chance: Bool) -> Bool {
  view.line is not :other
    and view.is_echo_off
    and view.has_settled
    and (view.activity is not :busy or is_last_chance)
}

// A prompt is answered just when it's due, the moment is safe and the run hasn't been canceled.
spec fn answers_just_when_safe(move: Move, view: View, is_safe: Bool, is_canceled: Bool) -> Bool {
  if view.line is :due(prompt) and is_safe and not is_canceled {
    move == :answer(prompt)
  } else {
    move is not :answer(_)
  }
}

// What to do before anything has been typed. `is_overdue` means that the timeout has passed.
pub fn before_answer(view: View, is_overdue: Bool, is_canceled: Bool) -> Move {
  spec is_safe = is_safe_moment(view, is_overdue)
  claim answers_just_when_safe(result, view, is_safe, is_canceled)
  claim (result is :stop(:ambiguous)) == (is_safe and view.line is :ambiguous)
  claim (result is :stop(:canceled_at_first)) == (is_safe and view.line is :due(_) and is_canceled)

  // Without a safe moment, it neither waits past the timeout nor gives up before it.
  claim (result is :wait) == (not is_safe and not is_overdue)
  claim if not is_safe and result is :stop(stop) { exit_code(stop) == 124 }

  if view.is_asking(is_overdue) { return respond(view.line, is_canceled, :canceled_at_first) }
  if not is_overdue { return :wait }
  if view.line is :other { return :stop(:no_prompt) }
  :stop(if view.is_echo_off { :never_still } else { :echo_on })
}

// What to do once a passphrase has been typed.
pub fn after_answer(view: View, is_canceled: Bool) -> Move {
  spec is_safe = is_safe_moment(view, view.is_silent)
  claim answers_just_when_safe(result, view, is_safe, is_canceled)

  // A safe moment that doesn't get an answer ends the run.
  claim if is_safe { result is not :wait }

  // A command that's known to be waiting for input isn't left to hang.
  claim if view.is_silent and view.activity is :reading { result is not :wait }

  // Nor is one that has left a prompt showing, unless it's known to be busy.
  claim if view.is_silent and view.line is not :other and view.activity is not :busy {
    result is not :wait
  }

  // Nor is one at an open question. If that's for a hidden line, it only has to have settled.
  spec is_hidden_question = view.shows_question and view.is_echo_off and view.reads_lines
  claim if view.activity is not :busy and view.shows_question and view.is_silent {
    result is not :wait
  }

  claim if view.activity is not :busy and is_hidden_question and view.has_settled {
    result is not :wait
  }

  // It's said to have asked again just when a prompt that has had its answer is showing.
  claim if result is :stop(stop) {
    match view.line {
      :spent(prompt) => stop == :asked_again(prompt)
      :ambiguous if is_safe => stop == :ambiguous
      :due(_) if is_safe => stop == :canceled_later
      :due(_) | :ambiguous | :other => stop == :unanswered
    }
  }

  // Without such a prompt or a safe moment, nothing else stops it before the timeout.
  spec may_go_on = view.line is not :spent(_) and not is_safe
  claim if may_go_on and result is not :wait {
    view.is_silent or (is_hidden_question and view.has_settled)
  }

  // One that's known to be busy, or shows no sign of waiting, is left to work however long it
  // takes.
  claim if may_go_on and view.activity is :busy { result is :wait }
  claim if view.line is :other and not view.shows_question and not view.is_echo_off {
    view.activity is :reading or result is :wait
  }

  if view.is_asking(view.is_silent) { return respond(view.line, is_canceled, :canceled_later) }

  hides_line = view.is_echo_off and view.reads_lines
  is_waiting = match view.activity {
    :reading | :unknown if view.shows_question and hides_line and view.has_settled => true
    :reading => view.is_silent or (view.line is :spent(_) and view.has_settled)
    :unknown => view.is_silent and (view.line is not :other or view.shows_question or hides_line)
    :busy => false
  }

  if not is_waiting { return :wait }
  :stop(if view.line is :spent(prompt) { :asked_again(prompt) } else { :unanswered })
}

// What to do at a safe moment.
fn respond(line: Line, is_canceled: Bool, if_canceled: Stop) -> Move {
  match line {
    :due(prompt) => if is_canceled { :stop(if_canceled) } else { :answer(prompt) }
    :spent(prompt) => :stop(:asked_again(prompt))
    :ambiguous => :stop(:ambiguous)
    :other => :wait
  }
}

// A busy command may be about to discard its input, so it gets all the time there is to start
// reading. If it still hasn't, it's probably checking for input between sleeps.
fn View.is_asking(self, is_last_chance: Bool) -> Bool {
  @line is not :other
    and @is_echo_off
    and @has_settled
    and (@activity is not :busy or is_last_chance)
}
