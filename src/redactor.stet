// Hides the passphrase in the command's output, in two passes. The first finds it even if it's
// broken up by *gaps*: spaces, line breaks, other control characters and escape sequences. The
// second finds its exact bytes anywhere, even inside an escape sequence, and has the last word.
import ./escapes
import ./filter { Filter }
import ./passphrase { Passphrase }
import ./pieces { Piece, PieceFilter }

pub type Redactor { scanner: escapes.Scanner, pieces: PieceFilter, pub readonly exact: Filter }

pub fn Redactor.new(passphrase: Passphrase) -> Redactor {
  claim result.exact.secret == passphrase.expose() and result.exact.shown.size == 0

  secret = passphrase.expose()
  mask = mask_for(secret)
  letters = secret.filter(byte => not byte.is_space())
  Redactor {
    scanner: escapes.Scanner(),
    pieces: PieceFilter(letters, mask),
    exact: Filter(secret, mask),
  }
}

// Takes the next chunk of output, and returns what's now safe to show.
pub fn Redactor.push(edit self, chunk: [u8]) -> List<u8> {
  claim @exact.secret == old @exact.secret
  claim @exact.shown == old @exact.shown + result

  // All that has been returned so far, taken together, doesn't have the passphrase in it.
  claim not @exact.shown.contains(@exact.secret)

  var passed = List<u8>()
  for byte in chunk {
    is_gap = @scanner.next(byte) is not :text or byte == ' '
    @pieces.push(Piece { byte, is_gap }, edit passed)
  }

  push_all(edit @exact, passed)
}

// Ends the output, and returns the rest of what's safe to show.
pub fn Redactor.finish(take self) -> List<u8> {
  claim not (old @exact.shown + result).contains(old @exact.secret)

  var exact = @exact
  var out = push_all(edit exact, @pieces.finish().map(piece => piece.byte))
  exact.finish(edit out)
  out
}

fn push_all(edit exact: Filter, bytes: [u8]) -> List<u8> {
  claim exact.secret == old exact.secret and exact.shown == old exact.shown + result

  var out = List<u8>()
  for byte in bytes { _ = exact.push(byte, edit out) }
  out
}

// A mask that the passphrase had in it could join its neighbors to spell the passphrase. The last
// resort is ASCII's SUB, which as a control character is in none.
fn mask_for(secret: [u8]) -> u8 {
  for mask in "*#x-~".bytes {
    if not secret.has(mask) { return mask }
  }

  0x1a
}
