// Tells the text in a terminal's output from its control characters and escape sequences.

pub const escape: u8 = 0x1b
const bell: u8 = 7

// What one byte of output is.
pub type Role =
  | text
  | control
  | in_sequence       // part of an escape sequence, apart from the cases below
  | escape            // the byte after ESC, if that's the whole sequence
  | command(Command)  // the final letter of ESC [ …

// What comes between ESC [ and its letter. A number that's left out is 0. A private command has
// other marks too, as in ESC [ ? 25 h, which change the letter's meaning.
pub data Command { first: u16 = 0, second: u16 = 0, semicolons: u8 = 0, is_private: Bool = false }

fn Command.followed_by(take self, byte: u8) -> Command {
  match (byte, @semicolons) {
    (';', _) => @semicolons = @semicolons.saturating_add(1)
    ('0'..='9', 0) => @first = with_digit(@first, byte - '0')
    ('0'..='9', 1) => @second = with_digit(@second, byte - '0')
    ('0'..='9', _) => {}
    else => @is_private = true
  }

  self
}

// Terminals limit their numbers in the same way.
fn with_digit(number: u16, digit: u8) -> u16 { number.saturating_mul(10).saturating_add(digit) }

type State =
  | ground
  | after_escape
  | in_long_escape       // after ESC ( or the like
  | in_command(Command)  // after ESC [
  | in_string            // in a window title or the like, which ends with BEL or ESC \

pub type Scanner { state: State = :ground, pub readonly seen: ProofOnly<List<u8>> = proof_only([]) }
  claim @state == state_after(@seen)

pub fn Scanner.new() -> Scanner {
  claim result.seen.size == 0

  Scanner {}
}

pub fn Scanner.next(edit self, byte: u8) -> Role {
  claim @seen == old @seen + [byte]
  claim visible(@seen) == visible(old @seen) + if result is :text { [byte] } else { [] }
  claim if result is :text { byte >= 32 and byte != 127 }

  (state, role) = step(@state, byte)
  @state = state
  @seen = proof_only(@seen + [byte])
  role
}

// How far a byte is from being shown. A *reading* of the output has the bytes down to some depth.
pub type Depth = text | title | sequence

pub fn Depth.includes(self, other: Depth) -> Bool { Int(other) <= Int(self) }

// This is in place of `next`. A link's address or the like counts as a title.
pub fn Scanner.next_depth(edit self, byte: u8) -> Depth {
  was_in_string = @state is :in_string
  if @next(byte) is :text | :control { return :text }
  if was_in_string and @state is :in_string { :title } else { :sequence }
}

fn step(state: State, byte: u8) -> (State, Role) {
  if byte == escape { return (:after_escape, :in_sequence) }

  // Any sequence ends with its line, so that a broken one can't swallow the rest of the output.
  if byte == '\n' { return (:ground, :control) }

  match (state, byte) {
    (:in_string, _) => (if byte == bell { :ground } else { :in_string }, :in_sequence)
    (_, 0..=0x1f | 0x7f) => (state, :control)
    (:ground, _) | (_, 0x80..=0xff) => (:ground, :text)
    (:after_escape, '[') => (:in_command(Command {}), :in_sequence)
    (:after_escape, ']' | 'P' | 'X' | '^' | '_') => (:in_string, :in_sequence)
    (:after_escape | :in_long_escape, ' '..='/') => (:in_long_escape, :in_sequence)
    (:after_escape, _) => (:ground, :escape)
    (:in_long_escape, _) => (:ground, :in_sequence)
    (:in_command(command), ' '..='?') => (:in_command(command.followed_by(byte)), :in_sequence)
    (:in_command(command), _) => (:ground, :command(command))
  }
}

spec fn state_after(output: [u8]) -> State {
  last = output.last() else return :ground
  step(state_after(output[..output.size - 1]), last).0
}

// The text in `output`. This shares `step` with the code, so the lemmas below say what that means.
pub spec fn visible(output: [u8]) -> [u8] {
  last = output.last() else return []
  before = output[..output.size - 1]
  visible(before) + if step(state_after(before), last).1 is :text { [last] } else { [] }
}

// Whether `output` leaves no escape sequence unfinished.
pub spec fn is_closed(output: [u8]) -> Bool { state_after(output) is :ground }

// Outside a sequence, all but the control characters are text, including the bytes beyond ASCII.
pub proof fn plain_text_is_visible(before: [u8], text: [u8]) {
  require is_closed(before), not text.has(27)
  claim visible(before + text) == visible(before) + text.filter(byte => byte >= 32 and byte != 127)
  claim is_closed(before + text)

  if text.size > 0 { plain_text_is_visible(before, text[..text.size - 1]) }
}

pub proof fn each_line_starts_closed(before: [u8]) {
  claim is_closed([]) and is_closed(before + ['\n'])
  claim visible(before + ['\n']) == visible(before)
}

// A color, a cursor movement or any other ESC [ command is no text, wherever it comes.
pub proof fn commands_are_invisible(before: [u8], parameters: [u8], letter: u8) {
  require every byte in parameters { ' ' <= byte <= '?' }
  require '@' <= letter <= '~'

  spec output = before + [27, '['] + parameters + [letter]
  claim visible(output) == visible(before) and is_closed(output)

  stays_in_command(before + [27, '['], parameters)
}

// Nor is a window's title, or a link's address.
pub proof fn titles_are_invisible(before: [u8], title: [u8]) {
  require every byte in title { byte >= 32 }

  spec output = before + [27, ']'] + title + [7]
  claim visible(output) == visible(before) and is_closed(output)

  stays_in_string(before + [27, ']'], title)
}

proof fn stays_in_command(before: [u8], more: [u8]) {
  require state_after(before) is :in_command(_), every byte in more { ' ' <= byte <= '?' }
  claim state_after(before + more) is :in_command(_) and visible(before + more) == visible(before)

  if more.size > 0 { stays_in_command(before, more[..more.size - 1]) }
}

proof fn stays_in_string(before: [u8], more: [u8]) {
  require state_after(before) is :in_string, every byte in more { byte >= 32 }
  claim state_after(before + more) is :in_string and visible(before + more) == visible(before)

  if more.size > 0 { stays_in_string(before, more[..more.size - 1]) }
}
