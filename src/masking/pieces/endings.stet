// Where copies of a passphrase end. A last piece can have fewer than four letters, and those are
// common in other text, so each copy takes just the first that comes.
import ./leads { Lead }
import ./point { Point }
import ./target { min_piece_letters }

// A copy that only lacks a short last piece, of `size` letters. If it's on a line that's being
// redrawn, it may turn out to need none.
pub data Lack { lead: Lead, size: Int, is_redrawn: Bool }

// Where a copy ends, and if that's with a short piece, what the piece made up for.
type End { at: Point, lack: Lack? = none }

pub type Endings { lacks: List<Lack> = [], ends: List<End> = [] }

pub fn Endings.new() -> Endings { Endings {} }

pub fn Endings.add_lack(edit self, lack: Lack) { @lacks.push(lack) }
pub fn Endings.add_end(edit self, at: Point) { @ends.push(End { at }) }

// Returns the places where copies have ended, and forgets them.
pub fn Endings.take_ends(edit self) -> List<Int> {
  replace(edit @ends, []).map(end => end.at.place)
}

// Whether some copy's last letters may be yet to come.
pub fn Endings.is_open(self) -> Bool {
  @lacks.size > 0 or @ends.any(end => end.lack?.is_redrawn == true)
}

// Of the lacks that the `latest` four letters make up for, the position of the first of the
// longest. `can_end` says whether a copy with that start has had room for all of its letters.
pub fn Endings.find_filled(self, latest: u32, letters: [u8], can_end: fn(Point) -> Bool) -> Int? {
  if @lacks.is_empty() { return none }
  for size in reverse 1..min_piece_letters {
    if not latest.be_bytes().ends_with(letters.last_items(size)) { continue }
    found = @lacks.find_where(lack => lack.size == size and can_end(lack.lead.start))
    if found is some(at) { return at }
  }

  none
}

// Ends the copy whose lack is at this position.
pub fn Endings.fill(edit self, position: Int, now: Point) {
  lack = @lacks.remove(position)
  @reopen(lack.size, now)
  @ends.push(End { at: now, lack })
}

// A piece that goes on, to one of `sizes`, no longer lacks what it did a letter ago. But it may
// have gone on with another copy's last piece, so the lack that goes is the oldest like it.
pub fn Endings.outgrow(edit self, sizes: [Int], whole: Int, now: Point) {
  if @lacks.is_empty() { return }
  outgrown = @lacks.filter(lack => {
    size = whole - lack.size
    lack.lead.end.significant == now.significant - 1 and (sizes.has(size + 1) or sizes.has(size))
  })

  for lack in outgrown {
    oldest =
      @lacks.find_where(other => other.size == lack.size and other.is_redrawn == lack.is_redrawn)
    @lacks.remove(oldest else panic("it's like itself"))
  }
}

// The last `count` letters are a piece, so any that were taken for a shorter one weren't that.
pub fn Endings.reopen(edit self, count: Int, now: Point) {
  while @ends.last() is some(End { at, lack: some(lack) })
      and at.significant - lack.size >= now.significant - count {
    @lacks.insert(0, lack)
    _ = @ends.pop()
  }
}

pub fn Endings.drop_redrawn(edit self) {
  @lacks.retain(lack => not lack.is_redrawn)
  @ends.retain(end => end.lack?.is_redrawn != true)
}

pub fn Endings.drop_stale(edit self, horizon: Point) {
  if not @lacks.is_empty() { @lacks.retain(lack => lack.lead.end.reaches(horizon)) }
}

pub fn Endings.clear_lacks(edit self) { @lacks.clear() }
