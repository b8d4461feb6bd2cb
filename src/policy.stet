// Decides when to type, and when to give up.

// What one look at the terminal found.
pub data View {
  shows_prompt: Bool,
  is_echo_off: Bool,
  reads_lines: Bool,  // the terminal is in canonical mode
  // Neither the output nor the terminal's settings have changed for the settling time. A command
  // that discards pending input around its prompt has then usually done so.
  has_settled: Bool,
}

pub table Stop | exit_code: u8 | message: LogLine {
  no_prompt    | 124           | "the prompt wasn't showing in time, so nothing was typed"
  echo_on      | 124           | "the prompt was showing with echo on, so nothing was typed"
  never_still  | 124           | "the prompt didn't settle in time, so nothing was typed"
  asked_again  | 123           | "the passphrase was asked for again, so it was probably rejected"
  unanswered   | 122           | "the command was waiting for more input after the passphrase"
}

pub type Move = wait | answer | stop(Stop)

// What to do before the passphrase has been typed. `is_overdue` means that the timeout has passed.
pub fn before_answer(view: View, is_overdue: Bool) -> Move {
  claim (result is :answer) == (view.shows_prompt and view.is_echo_off and view.has_settled)

  // It neither waits past the timeout nor gives up before it.
  claim if is_overdue { result is not :wait } else { result is not :stop(_) }

  if view.is_asking() { return :answer }
  if not is_overdue { return :wait }
  if not view.shows_prompt { return :stop(:no_prompt) }
  :stop(if view.is_echo_off { :never_still } else { :echo_on })
}

// Whether to stop the command after the passphrase has been typed. `is_silent` means that nothing
// has changed for as long as the timeout.
pub fn after_answer(view: View, is_silent: Bool) -> Stop? {
  // A moment that would have got an answer the first time ends the run.
  claim if before_answer(view, is_silent) is :answer { result == :asked_again }

  // A command that's just at work is left alone, however long it takes.
  claim if not view.shows_prompt and not view.is_echo_off { result is none }

  if view.is_asking() { return :asked_again }
  if not is_silent { return none }
  if view.shows_prompt { return :asked_again }
  if view.is_echo_off and view.reads_lines { :unanswered } else { none }
}

fn View.is_asking(self) -> Bool { @shows_prompt and @is_echo_off and @has_settled }
