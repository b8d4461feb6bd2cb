// Works out which bytes are the passphrase's, in a *span* of output where it has been found with
// other text between its pieces.
import ./filter { mask_size }

// Shorter pieces would too often be found in ordinary output.
pub const min_piece_letters = 4

// A *letter* is an ASCII letter or digit, or any other byte of the passphrase but a space, a tab, a
// quote or a backslash. The other bytes can come anywhere in a piece. `piece_ends` says where in
// `letters` each four in a row end.
pub type Target {
  pub readonly secret: List<u8>,
  pub readonly letters: List<u8>,
  pub readonly is_letter: List<Bool>,
  pub readonly piece_ends: Map<u32, List<Int>>,
  pub readonly mask: u8,
}

pub fn Target.new(secret: [u8], mask: u8) -> Target {
  claim result.secret == secret and result.mask == mask

  letters = secret.filter(byte => byte is not ' ' | '\t' | '\'' | '"' | '\\')
  is_letter =
    List.filled_by(256, at => u8(at).is_letter() or u8(at).is_digit() or letters.has(u8(at)))

  var piece_ends = Map<u32, List<Int>>()
  for start in 0..letters.size {
    four = letters.be32(start) else break
    piece_ends.get_or_insert(four, []).push(start + min_piece_letters)
  }

  Target { secret: copy secret, letters, is_letter, piece_ends, mask }
}

fn Target.ends_with_mask(self, bytes: [u8]) -> Bool {
  bytes.last_items(mask_size).count(byte => byte == @mask) == mask_size
}

// Letters that come in a row both in the span, at `places`, and in the passphrase, starting `from`.
type Run { places: List<Int>, from: Int }

// Says of each byte of the span whether it's a letter of a piece, or of the mask that ends the
// span. `ends` are the places where copies of the passphrase end.
pub fn Target.outline(self, span: [u8], ends: [Int]) -> List<Bool> {
  runs = @runs_in(span, ends)
  var copies = List.filled(@letters.size, 0)
  for run in runs {
    for edit count in copies[run.from..run.from + run.places.size] { count += 1 }
  }

  // There are none if the span only has the rest of copies that began in an earlier one.
  whole_copies = min(copies[0], max(ends.size, 1))
  var is_hidden = List.filled(span.size, false)
  for run in runs {
    // By chance, a run can reach into the word before or after its piece. That word is left whole,
    // so long as other runs account for those letters of each copy.
    (head, tail) = @overhangs(span, run.places)
    start = if run.from > 0 and give_up(edit copies[run.from..run.from + head], whole_copies) {
      head
    } else {
      0
    }

    size = run.places.size
    end = if give_up(edit copies[run.from + size - tail..run.from + size], whole_copies) {
      size - tail
    } else {
      size
    }

    for place in run.places[start..end] { is_hidden[place] = true }
  }

  if @ends_with_mask(span) {
    for place in span.size - mask_size..span.size { is_hidden[place] = true }
  }

  is_hidden
}

// Each run that's long enough to be a piece and isn't inside another, and each last piece, which
// may be short. Those that repeat count too, or a line that's redrawn would give the passphrase
// away.
fn Target.runs_in(self, span: [u8], ends: [Int]) -> List<Run> {
  var places = List<Int>()
  for place, byte in span {
    if @is_letter[byte] { places.push(place) }
  }

  seen = places.map(place => span[place])
  var stops = Deque.of(ends.map(end => places.partition_point(place => place < end)))
  var runs = List<Run>(), end = 0
  for start in 0..seen.size {
    while stops.first() is some(stop) and stop <= end { stops.pop_front() }
    if stops.first() is some(stop) and @letters.ends_with(seen[start..stop]) {
      runs.push(Run { places: copy places[start..stop], from: @letters.size - (stop - start) })
      end = stop
    }

    var next_end = max(end + 1, start + min_piece_letters), found: Int? = none
    while next_end <= seen.size and @letters.find_bytes(seen[start..next_end]) is some(from) {
      found = from
      end = next_end
      next_end += 1
    }

    if found is some(from) { runs.push(Run { places: copy places[start..end], from }) }
  }

  runs
}

// How many of a run's first letters, and of its last, are only a part of some other word.
fn Target.overhangs(self, span: [u8], places: [Int]) -> (Int, Int) {
  // These are where the run is broken in a way that the passphrase isn't.
  var breaks = List<Int>()
  for at in 1..places.size {
    if not @secret.contains(span[places[at - 1]..=places[at]]) { breaks.push(at) }
  }

  head = breaks.first() else return (0, 0)
  tail = places.size - breaks[breaks.size - 1]
  (
    if head < min_piece_letters and @is_in_word(span, places[0] - 1) { head } else { 0 },
    if tail < min_piece_letters and @is_in_word(span, places[places.size - 1] + 1) {
      tail
    } else {
      0
    },
  )
}

fn Target.is_in_word(self, span: [u8], place: Int) -> Bool {
  span.get(place) is some(byte) and (@is_letter[byte] or byte >= 0x80)
}

// Takes away one copy of each of these letters, unless that would leave one of them with too few.
fn give_up(edit copies: [Int], needed: Int) -> Bool {
  if copies.any(count => count <= needed) { return false }
  for edit count in copies { count -= 1 }
  true
}
