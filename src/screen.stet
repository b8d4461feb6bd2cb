// Follows the command's output to know the last line that a person at its terminal would read.
import glob
import ./escapes

// A longer line is never taken for a prompt, so that the memory that's kept is bounded.
const max_line_bytes = 64 << 10

// Where the next text goes.
type Cursor = line_end | line_start | elsewhere

// `line` is the last line that had any text. It's kept after the cursor has left it, since some
// prompts end with a line break.
pub type Screen {
  scanner: escapes.Scanner = escapes.Scanner(),
  line: List<u8> = [],
  is_too_long: Bool = false,
  cursor: Cursor = :elsewhere,
}

pub fn Screen.new() -> Screen { Screen {} }

// All the output that it has been given.
pub spec fn Screen.given(self) -> [u8] { @scanner.seen }

// Whether the whole of the last line matches `prompt`, apart from the spaces around each.
pub fn Screen.shows(self, prompt: Str) -> Bool {
  not @is_too_long and not @line.is_empty() and glob.matches_wildcard(prompt.trim(), @last_line())
}

pub fn Screen.last_line(self) -> [u8] { @line.trim() }

pub fn Screen.push(edit self, output: [u8]) {
  claim @given() == old @given() + output

  for byte in output {
    match (@scanner.next(byte), byte) {
      (:text, _) | (:control, '\t') => @add(byte)
      (:control, '\n' | 0x0b | 0x0c) => @cursor = :elsewhere
      (:control, '\r') => @return_cursor()
      (:control, 0x08) => @back_space()
      (:command(letter, digit), _) => @obey(letter, digit)
      (:control | :in_sequence, _) => {}
    }
  }
}

// Forgets the line, so that a prompt has to be printed again to be showing.
pub fn Screen.clear(edit self) {
  @line.clear()
  @is_too_long = false
  @cursor = :elsewhere
}

fn Screen.add(edit self, byte: u8) {
  if @cursor is not :line_end {
    // Spaces at the start of the same line rub it out, but a blank line below leaves it showing.
    if @cursor is :line_start or not byte.is_space() { @clear() }
    if byte.is_space() { return }
    @cursor = :line_end
  }

  if @line.size < max_line_bytes { @line.push(byte) } else { @is_too_long = true }
}

fn Screen.return_cursor(edit self) {
  if @cursor is :line_end { @cursor = :line_start }
}

fn Screen.back_space(edit self) {
  if @cursor is not :line_end { return }
  while @line.pop() is some(0x80..=0xbf) {}  // These bytes continue a UTF-8 character.
}

// Follows the ESC [ commands that erase the line or move away from it.
fn Screen.obey(edit self, letter: u8, digit: u8?) {
  erases_backward = digit is some('1' | '2')
  match letter {
    'J' if erases_backward => @clear()
    'J' | 'K' => if @cursor is :line_start or (@cursor is :line_end and erases_backward) {
      @clear()
    }
    'G' => @return_cursor()
    'A' | 'B' | 'E' | 'F' | 'H' | 'd' | 'f' => @cursor = :elsewhere
    else => {}
  }
}
