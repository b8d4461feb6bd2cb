// Follows the command's output to know the line that a person at its terminal would be answering.
import glob
import ./escapes { Command }

// Lines don't wrap, so that a long prompt stays whole. One that's longer than this is never taken
// for a prompt, so that the memory that's kept is bounded.
const max_columns = 64 << 10

// A cell has the bytes of one UTF-8 character.
type Line { cells: List<u32> = [] }

const blank: u32 = ' '

// Describes a line that shows that an answer worked: it matches `pattern`, and none of `prompts`.
pub data Success { pattern: Text, prompts: List<Text> }

// The cursor's `row` and `column` count from 0. `covered` is what a full-screen program is hiding.
pub type Screen {
  scanner: escapes.Scanner = escapes.Scanner(),
  lines: List<Line>,
  row: Int,
  column: Int = 0,
  saved_cursor: (Int, Int) = (0, 0),
  covered: List<Line>? = none,
  pub readonly success: Success?,
  has_new_success: Bool = false,
}
  // No output moves the cursor off the screen.
  claim 0 <= @row < @lines.size and 0 <= @column <= max_columns
  claim if @covered is some(lines) { lines.size == @lines.size }
  claim @success is not none or not @has_new_success

// The output could start on any row, so it gets room to move either way.
pub fn Screen.new(rows: Int = 24, take success: Success? = none) -> Screen {
  require rows > 0
  claim result.given().size == 0

  Screen { lines: List.filled(rows, Line {}), row: rows / 2, success }
}

// All the output that it has been given.
pub spec fn Screen.given(self) -> [u8] { @scanner.seen }

// Whether the whole of the cursor's line matches `prompt`, apart from the spaces around each. Since
// some prompts end with a line break, the last line that has any text stands in for a blank one.
pub fn Screen.shows(self, prompt: Str) -> Bool {
  if @lines[@row].has_text() { return @lines[@row].matches(prompt) }
  @lines.last_where(line => line.has_text()) is some(last) and last.matches(prompt)
}

// The positions in `prompts` of those that are showing.
pub fn Screen.matching(self, prompts: [Text]) -> List<Int> {
  claim result == range_list(0, prompts.size).filter(at => @shows(prompts[at]))

  var matched = List<Int>()
  for at, prompt in prompts {
    if @shows(prompt) { matched.push(at) }
  }

  matched
}

// Whether the cursor's own line has a `?`, or ends with `:` apart from spaces.
pub fn Screen.shows_question(self) -> Bool {
  cells = @lines[@row].cells
  cells.has('?') or cells.last_where(cell => cell > blank) == ':'
}

pub fn Screen.push(edit self, output: [u8]) {
  claim @given() == old @given() + output

  for byte in output {
    role = @scanner.next(byte)
    if role is :control and byte is '\n' | '\r' { @end_line() }
    match (role, byte) {
      (:text, _) | (:control, '\t') => @add(byte)
      (:control, '\n' | 0x0b | 0x0c) | (:escape, 'E') => @move_to(@next_row(), 0)
      (:control, '\r') => @column = 0
      (:control, 0x08) => @move_to(@row, @column - 1)
      (:escape, 'D') => @row = @next_row()
      (:escape, 'M') => @move_to(@row - 1, @column)
      (:escape, '7') => @save_cursor()
      (:escape, '8') => @restore_cursor()
      (:escape, 'c') => {
        @clear()
        @move_to(0, 0)
      }
      (:command(command), _) if command.is_private => @switch_mode(byte, command)
      (:command(command), _) => @obey(byte, command)
      (:control | :in_sequence | :escape, _) => {}
    }
  }
}

// Whether a line that shows success has ended since the last call.
pub fn Screen.take_success(edit self) -> Bool { replace(edit @has_new_success, false) }

// Forgets the text, so that a prompt has to be printed again to be showing.
pub fn Screen.clear(edit self) {
  @erase_rows(0, @lines.size)
  @covered = none
}

fn Screen.end_line(edit self) {
  if @success is some(success) and not @has_new_success {
    @has_new_success = @lines[@row].shows_success(success)
  }
}

fn Screen.add(edit self, byte: u8) {
  edit cells = @lines[@row].cells
  if byte is 0x80..=0xbf and cells.get(@column - 1) is some(start) and 0x80 <= start < 1 << 24 {
    cells[@column - 1] = (start << 8) | u32(byte)
    return
  }

  cells.grow_to(@column + 1, blank)
  cells[@column] = byte
  @column = min(@column + 1, max_columns)
}

fn Screen.move_to(edit self, row: Int, column: Int) {
  @row = row.clamp(0, @lines.size - 1)
  @column = column.clamp(0, max_columns)
}

// The row below the cursor. At the bottom, the others scroll up to make one.
fn Screen.next_row(edit self) -> Int {
  if @row < @lines.size - 1 { return @row + 1 }
  var top = @lines.remove(0)
  top.cells.clear()
  @lines.push(top)
  @row
}

fn Screen.save_cursor(edit self) { @saved_cursor = (@row, @column) }

fn Screen.restore_cursor(edit self) { @move_to(@saved_cursor.0, @saved_cursor.1) }

// Follows the ESC [ commands that move the cursor, or that erase or shift text.
fn Screen.obey(edit self, letter: u8, command: Command) {
  count = max(command.first, 1)
  match letter {
    'A' => @move_to(@row - count, @column)
    'B' => @move_to(@row + count, @column)
    'C' => @move_to(@row, @column + count)
    'D' => @move_to(@row, @column - count)
    'E' => @move_to(@row + count, 0)
    'F' => @move_to(@row - count, 0)
    'G' | '`' => @move_to(@row, count - 1)
    'd' => @move_to(count - 1, @column)
    'H' | 'f' => @move_to(count - 1, command.second - 1)
    's' => @save_cursor()
    'u' => @restore_cursor()
    'J' | 'K' => @erase(command.first, is_whole_screen: letter == 'J')
    'X' => @lines[@row].erase(@column, @column + count)
    'P' => @lines[@row].delete(@column, @column + count)
    '@' => @lines[@row].insert_blanks(@column, count)
    'L' => for _ in 0..min(count, @lines.size) {
      @lines.insert(@row, Line {})
      _ = @lines.pop()
    }
    'M' => for _ in 0..min(count, @lines.size) {
      @lines.push(Line {})
      _ = @lines.remove(@row)
    }
    else => {}
  }
}

// `part` is 0 for what's from the cursor on, 1 for what's up to it, and 2 for both.
fn Screen.erase(edit self, part: Int, is_whole_screen: Bool) {
  if part is 0 | 2 {
    @lines[@row].cells.truncate(@column)
    if is_whole_screen { @erase_rows(@row + 1, @lines.size) }
  }

  if part is 1 | 2 {
    @lines[@row].erase(0, @column + 1)
    if is_whole_screen { @erase_rows(0, @row) }
  }
}

fn Screen.erase_rows(edit self, from: Int, to: Int) {
  for edit line in @lines[from..to] { line.cells.clear() }
}

// A full-screen program gets a blank screen, and puts the earlier one back as it leaves.
fn Screen.switch_mode(edit self, letter: u8, command: Command) {
  if command.first is not 47 | 1047 | 1049 { return }
  if letter == 'h' and @covered is none {
    @covered = replace(edit @lines, List.filled(@lines.size, Line {}))
    if command.first == 1049 { @save_cursor() }
  } else if letter == 'l' and @covered.take() is some(lines) {
    @lines = lines
    if command.first == 1049 { @restore_cursor() }
  }
}

fn Line.has_text(self) -> Bool { @cells.any(cell => cell > blank) }

fn Line.matches(self, prompt: Str) -> Bool {
  if @cells.size > max_columns { return false }
  var text = List<u8>()
  for cell in @cells {
    for byte in cell.be_bytes() {
      if byte != 0 { text.push(byte) }
    }
  }

  glob.matches_wildcard(prompt.trim(), text.trim())
}

fn Line.shows_success(self, success: Success) -> Bool {
  @has_text() and @matches(success.pattern) and not success.prompts.any(prompt => @matches(prompt))
}

fn Line.erase(edit self, from: Int, to: Int) {
  for at in from..min(to, @cells.size) { @cells[at] = blank }
}

fn Line.delete(edit self, from: Int, to: Int) {
  if from < @cells.size { @cells.remove_range(from, min(to, @cells.size)) }
}

fn Line.insert_blanks(edit self, at: Int, count: Int) {
  if at >= @cells.size { return }
  @cells = @cells[..at] + List.filled(count, blank) + @cells[at..]
  @cells.truncate(max_columns + 1)
}
