// Decides when to type, and when to give up.
import ./activity { Activity }

// What one look at the terminal found.
pub data View {
  shows_prompt: Bool,
  shows_question: Bool,  // the cursor's line looks like a question, whether or not it's the prompt
  is_echo_off: Bool,
  reads_lines: Bool,  // the terminal is in canonical mode
  // Neither the output nor the terminal's settings have changed for the settling time. A command
  // that discards pending input around its prompt has then usually done so.
  has_settled: Bool,
  is_silent: Bool,  // nothing has changed for as long as the timeout
  activity: Activity,
}

pub table Stop | exit_code: u8 | message: LogLine {
  no_prompt    | 124           | "the prompt wasn't showing in time, so nothing was typed"
  echo_on      | 124           | "the prompt was showing with echo on, so nothing was typed"
  never_still  | 124           | "the prompt didn't settle in time, so nothing was typed"
  canceled     | 124           | "the run was canceled, so nothing was typed"
  asked_again  | 123           | "the passphrase was asked for again, so it was probably rejected"
  unanswered   | 122           | "the command was waiting for more input after the passphrase"
}

pub type Move = wait | answer | stop(Stop)

// What to do before the passphrase has been typed. `is_overdue` means that the timeout has passed.
pub fn before_answer(view: View, is_overdue: Bool, is_canceled: Bool) -> Move {
  claim if result is :answer { view.shows_prompt and view.is_echo_off and view.has_settled }
  claim if is_canceled { result is not :answer }

  // A safe moment is taken, at the timeout if not before. In a canceled run it's the end instead.
  claim if view.shows_prompt and view.is_echo_off and view.has_settled {
    (result is :answer | :stop(:canceled)) == (view.activity is not :busy or is_overdue)
  }

  claim if result is :stop(:canceled) { is_canceled and view.shows_prompt }

  // Otherwise it neither waits past the timeout nor gives up before it.
  claim if is_overdue { result is not :wait } else { result is :wait | :answer | :stop(:canceled) }

  if view.is_asking(is_overdue) {
    return if is_canceled { :stop(:canceled) } else { :answer }
  }

  if not is_overdue { return :wait }
  if not view.shows_prompt { return :stop(:no_prompt) }
  :stop(if view.is_echo_off { :never_still } else { :echo_on })
}

// Whether to stop the command after the passphrase has been typed.
pub fn after_answer(view: View) -> Stop? {
  // A moment that would have got an answer the first time ends the run.
  claim if before_answer(view, view.is_silent, false) is :answer { result == :asked_again }

  // A command that's known to be waiting for input isn't left to hang.
  claim if view.is_silent and view.activity is :reading { result is not none }

  // Nor is one that has left the prompt showing, unless it's known to be busy.
  claim if view.is_silent and view.shows_prompt and view.activity is not :busy {
    result == :asked_again
  }

  // Nor is one at an open question. If that's for a hidden line, it only has to have settled.
  spec is_hidden_question = view.shows_question and view.is_echo_off and view.reads_lines
  claim if view.activity is not :busy and view.shows_question and view.is_silent {
    result is not none
  }

  claim if view.activity is not :busy and is_hidden_question and view.has_settled {
    result is not none
  }

  // It's said to have asked again just when the prompt is showing.
  claim if result is some(stop) {
    stop == if view.shows_prompt { :asked_again } else { :unanswered }
  }

  // Without the prompt, nothing else stops it before the timeout.
  claim if not view.shows_prompt and result is not none {
    view.is_silent or (is_hidden_question and view.has_settled)
  }

  // One that's known to be busy, or shows no sign of waiting, is left to work however long it
  // takes.
  claim if not view.shows_prompt and view.activity is :busy { result is none }
  claim if not view.shows_prompt and not view.shows_question and not view.is_echo_off {
    view.activity is :reading or result is none
  }

  if view.is_asking(view.is_silent) { return :asked_again }

  hides_line = view.is_echo_off and view.reads_lines
  is_waiting = match view.activity {
    :reading | :unknown if view.shows_question and hides_line and view.has_settled => true
    :reading => view.is_silent or (view.shows_prompt and view.has_settled)
    :unknown => view.is_silent and (view.shows_prompt or view.shows_question or hides_line)
    :busy => false
  }

  if not is_waiting { none } else if view.shows_prompt { :asked_again } else { :unanswered }
}

// A busy command may be about to discard its input, so it gets all the time there is to start
// reading. If it still hasn't, it's probably checking for input between sleeps.
fn View.is_asking(self, is_last_chance: Bool) -> Bool {
  @shows_prompt and @is_echo_off and @has_settled and (@activity is not :busy or is_last_chance)
}
