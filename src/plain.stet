// Turns a terminal's output into plain lines, for --plain. Each byte that stays keeps its mark.
import ./escapes
import ./masking/marker { Marked }

const backspace: u8 = 8

// A line that's longer than this is relayed in parts, so that the memory that's kept is bounded.
const max_line_bytes = 64 << 10
const max_char_bytes = 4

// Whether `byte` is a line feed, a tab or no ASCII control character.
pub spec fn is_plain(byte: u8) -> Bool { byte is '\n' | '\t' or (byte >= 32 and byte != 127) }

// A mask can be SUB, so that's allowed here.
pub spec fn is_plain_or_masked(text: [u8]) -> Bool {
  every byte in text { is_plain(byte) or byte == 26 }
}

// `held` is the part of the current line that hasn't been written.
pub type PlainLines {
  scanner: escapes.Scanner = escapes.Scanner(),
  held: List<Marked> = [],
  has_earlier_part: Bool = false,
  has_line_since_feed: Bool = false,  // a CR has ended one that was written
}
  claim every each in @held { is_plain(each.byte) }

pub fn PlainLines.new() -> PlainLines { PlainLines {} }

// Takes the next chunk of output, and returns the lines that it ends.
pub fn PlainLines.push(edit self, chunk: [Marked]) -> List<Marked> {
  claim every each in result { is_plain(each.byte) }

  var out = List<Marked>()
  for each in chunk {
    match (@scanner.next(each.byte), each.byte) {
      (:text, _) | (:control, '\t') => @add(each, edit out)
      (:control, '\n') => {
        @end_line(edit out, keeps_empty: not @has_line_since_feed)
        @has_line_since_feed = false
      }
      (:control, '\r') => @end_line(edit out, keeps_empty: false)
      (:control, _) if each.byte == backspace => @held.truncate(start_of_last_char(@held))
      (:control | :in_sequence | :escape | :command(_), _) => {}
    }
  }

  out
}

// Ends the output, and returns its last line.
pub fn PlainLines.finish(take self) -> List<Marked> {
  claim every each in result { is_plain(each.byte) }

  var out = List<Marked>()
  @end_line(edit out, keeps_empty: false)
  out
}

fn PlainLines.add(edit self, next: Marked, edit out: List<Marked>) {
  proved require is_plain(next.byte)

  // A part never ends inside a character, since a backspace would then take only some of it.
  room = if next.byte is 0x80..=0xbf { max_line_bytes + max_char_bytes - 1 } else { max_line_bytes }
  if @held.size >= room {
    out.extend(@held)
    @held.clear()
    @has_earlier_part = true
  }

  @held.push(next)
}

fn PlainLines.end_line(edit self, edit out: List<Marked>, keeps_empty: Bool) {
  while @held.last()?.byte == ' ' { _ = @held.pop() }
  if @held.is_empty() and not @has_earlier_part and not keeps_empty { return }
  out.extend(@held)
  out.push(Marked { byte: '\n' })
  @held.clear()
  @has_earlier_part = false
  @has_line_since_feed = true
}

// A byte that isn't part of a UTF-8 character counts as one by itself.
fn start_of_last_char(line: [Marked]) -> Size {
  end = line.last_items(max_char_bytes).map(each => each.byte)
  for size in 2..=end.size {
    if end.decode_char(end.size - size) is some((_, width)) and width == size {
      return line.size - size
    }
  }

  max(line.size - 1, 0)
}
