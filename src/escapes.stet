// Tells the text in a terminal's output from its control characters and escape sequences.

const escape: u8 = 0x1b
const bell: u8 = 7

// What one byte of output is.
pub type Role =
  | text
  | control
  | in_sequence       // part of an escape sequence, apart from the case below
  | command(u8, u8?)  // the final letter of ESC [ …, and the last digit before it

type State =
  | ground
  | after_escape
  | in_command(u8?)  // after ESC [
  | in_string        // in a window title or the like, which ends with BEL or ESC \

pub type Scanner { state: State = :ground }

pub fn Scanner.new() -> Scanner { Scanner {} }

pub fn Scanner.next(edit self, byte: u8) -> Role {
  (state, role) = step(@state, byte)
  @state = state
  role
}

fn step(state: State, byte: u8) -> (State, Role) {
  if byte == escape { return (:after_escape, :in_sequence) }

  // Any sequence ends with its line, so that a broken one can't swallow the rest of the output.
  if byte == '\n' { return (:ground, :control) }

  match (state, byte) {
    (:in_string, _) => (if byte == bell { :ground } else { :in_string }, :in_sequence)
    (_, 0..=0x1f | 0x7f) => (state, :control)
    (:ground, _) | (_, 0x80..=0xff) => (:ground, :text)
    (:after_escape, '[') => (:in_command(none), :in_sequence)
    (:after_escape, ']' | 'P' | 'X' | '^' | '_') => (:in_string, :in_sequence)
    (:after_escape, ' '..='/') => (state, :in_sequence)
    (:after_escape, _) => (:ground, :in_sequence)
    (:in_command(_), '0'..='9') => (:in_command(byte), :in_sequence)
    (:in_command(_), ' '..='?') => (state, :in_sequence)
    (:in_command(digit), _) => (:ground, :command(byte, digit))
  }
}
