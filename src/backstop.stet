// Has the last word when there are several passphrases, as the redactor's last pass does for one.
// It reads the output as a file, once for each passphrase. The overlay should leave it nothing to
// do, but it's simple enough to prove that no passphrase gets through.
import ./pieces { PieceFilter, bytes_of }
import ./redactor { is_blank, push_as_file }

pub type Backstop { filters: List<PieceFilter> }

// All that it has returned.
pub spec fn Backstop.shown(self) -> [u8] {
  if @filters.last() is some(filter) { bytes_of(filter.shown) } else { [] }
}

pub fn Backstop.new(secrets: [List<u8>], mask: u8) -> Backstop {
  Backstop {
    filters: secrets.map(secret => PieceFilter(secret.filter(byte => not is_blank(byte)), mask)),
  }
}

// Takes the next bytes, and returns what's now safe to show.
pub fn Backstop.push(edit self, take bytes: List<u8>) -> List<u8> {
  var passed = bytes
  for edit filter in @filters { passed = push_as_file(edit filter, passed) }
  passed
}

// Takes the last bytes, and returns the rest of what's safe to show.
pub fn Backstop.finish(take self, take bytes: List<u8>) -> List<u8> {
  var passed = bytes
  for next in take @filters {
    var filter = next
    passed = push_as_file(edit filter, passed)
    pieces.add_bytes(filter.finish(), edit passed)
  }

  passed
}
