// Hides the passphrase in the command's output, in two passes. The first finds it even if it's
// broken up by *gaps*: spaces, line breaks, other control characters and escape sequences. The
// second finds its exact bytes anywhere, even inside an escape sequence, and has the last word.
import ./escapes
import ./filter { Filter }
import ./passphrase { Passphrase }

// Held gaps beyond this many bytes are let through ahead of the held letters, to bound memory.
const max_held_gaps = 64 << 10

pub type Redactor { pieces: PieceFilter, pub readonly exact: Filter }

pub fn Redactor.new(passphrase: Passphrase) -> Redactor {
  claim result.exact.secret == passphrase.expose() and result.exact.shown.size == 0

  secret = passphrase.expose()
  mask = mask_for(secret)
  Redactor { pieces: PieceFilter(secret, mask), exact: Filter(secret, mask) }
}

// Takes the next chunk of output, and returns what's now safe to show.
pub fn Redactor.push(edit self, chunk: [u8]) -> List<u8> {
  claim @exact.secret == old @exact.secret
  claim @exact.shown == old @exact.shown + result

  // All that has been returned so far, taken together, doesn't have the passphrase in it.
  claim not @exact.shown.contains(@exact.secret)

  var passed = List<u8>()
  for byte in chunk { @pieces.push(byte, edit passed) }
  push_all(edit @exact, passed)
}

// Ends the output, and returns the rest of what's safe to show.
pub fn Redactor.finish(take self) -> List<u8> {
  claim not (old @exact.shown + result).contains(old @exact.secret)

  var exact = @exact
  var out = push_all(edit exact, @pieces.rest())
  exact.finish(edit out)
  out
}

fn push_all(edit exact: Filter, bytes: [u8]) -> List<u8> {
  claim exact.secret == old exact.secret and exact.shown == old exact.shown + result

  var out = List<u8>()
  for byte in bytes { _ = exact.push(byte, edit out) }
  out
}

// A mask that the passphrase had in it could join its neighbors to spell the passphrase. The last
// resort is ASCII's SUB, which as a control character is in none.
fn mask_for(secret: [u8]) -> u8 {
  for mask in "*#x-~".bytes {
    if not secret.has(mask) { return mask }
  }

  0x1a
}

// `letters` is given all but the gaps. `gaps` has, for each letter that it holds, the gap after it.
type PieceFilter {
  scanner: escapes.Scanner = escapes.Scanner(),
  letters: Filter,
  gaps: Deque<List<u8>> = Deque(),
  gap_bytes: Int = 0,
}

fn PieceFilter.new(secret: [u8], mask: u8) -> PieceFilter {
  PieceFilter { letters: Filter(secret.filter(byte => not byte.is_space()), mask) }
}

fn PieceFilter.push(edit self, byte: u8, edit out: List<u8>) {
  if @scanner.next(byte) is :text and byte != ' ' {
    @push_letter(byte, edit out)
  } else {
    @push_gap(byte, edit out)
  }
}

fn PieceFilter.push_letter(edit self, letter: u8, edit out: List<u8>) {
  start = out.size
  if @letters.push(letter, edit out) {
    // The gaps inside it go too, since they'd show where its words end.
    @gaps.clear()
    @gap_bytes = 0
    return
  }

  if @gaps.is_empty() and @letters.held.is_empty() { return }

  @gaps.push_back([])
  for released in out.split_off(start) {
    gap = @gaps.pop_front() else panic("each held letter has a gap")
    @gap_bytes -= gap.size
    out.push(released)
    out.extend(gap)
  }
}

fn PieceFilter.push_gap(edit self, byte: u8, edit out: List<u8>) {
  if @gaps.is_empty() {
    out.push(byte)
    return
  }

  @gaps[@gaps.size - 1].push(byte)
  @gap_bytes += 1
  if @gap_bytes > max_held_gaps {
    for at in 0..@gaps.size { out.append(replace(edit @gaps[at], [])) }
    @gap_bytes = 0
  }
}

// What to show of the held bytes if the output ends here.
fn PieceFilter.rest(self) -> List<u8> {
  if @letters.holds_most() {
    return List.filled(filter.mask_size, @letters.mask) + @gaps[@gaps.size - 1]
  }

  var rest = List<u8>()
  for at, letter in @letters.held {
    rest.push(letter)
    rest.extend(@gaps[at])
  }

  rest
}
