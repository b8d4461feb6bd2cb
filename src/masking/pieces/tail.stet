// What a stream ends with, counting only its significant bytes.
import ./point { Point }

// The *row* is as many of the passphrase's first letters as it ends with.
pub type Tail {
  pub readonly row_size: Int = 0,
  pub readonly latest: u32 = 0,               // the last four bytes
  before_latest: [Point; 4] = [Point {}; 4],  // the points before them, in a ring
  after_latest: Point = Point {},
}

pub fn Tail.new() -> Tail { Tail {} }

// The point before the last `count` bytes, of which there can be up to four.
pub fn Tail.before_last(self, count: Int) -> Point {
  @before_latest[(@after_latest.significant - count).floor_mod(4)]
}

pub fn Tail.is_continued_by(self, byte: u8, letters: [u8]) -> Bool {
  @row_size > 0 and letters.get(@row_size) == byte
}

// Takes the next significant byte, and the points on either side of it.
pub fn Tail.add(edit self, byte: u8, before: Point, after: Point, letters: [u8]) {
  @before_latest[before.significant % 4] = before
  @after_latest = after
  @latest = (@latest <<% 8) | u32(byte)

  row = letters[..@row_size]
  var size = min(row.size + 1, letters.size)
  while size > 0 and not (letters[size - 1] == byte and row.ends_with(letters[..size - 1])) {
    size -= 1
  }

  @row_size = size
}

// Supposes that a row of this size has come, all at one point.
pub fn Tail.assume_row(edit self, size: Int, at: Point) {
  @row_size = size
  @before_latest = [at; 4]
}

pub fn Tail.clear(edit self) {
  @row_size = 0
  @latest = 0
}

pub fn Tail.drop_stale(edit self, now: Point) {
  if @row_size > 0 and not @after_latest.reaches(now) { @clear() }
}
