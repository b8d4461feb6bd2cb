// Masks one passphrase in output that's read as a file, as the redactor's last pass does. It's also
// proved to spell nothing that it wasn't given, so it can't undo the work of a sieve before it.
import ./filter { mask_size }
import ./pieces { Piece, PieceFilter, bytes_of, letters_of }
import ./redactor { is_blank, squeezed, squeezes_to_letters }

// Whether `given` has `part` if `kept` does, and ends with it if `kept` does.
spec fn accounts_for(given: [u8], kept: [u8], part: [u8]) -> Bool {
  (not kept.contains(part) or given.contains(part))
    and (not kept.ends_with(part) or given.ends_with(part))
}

spec fn spells_nothing_new(filter: PieceFilter) -> Bool {
  every part: [u8] {
    part.has(filter.letters.mask)
      or accounts_for(letters_of(filter.given), filter.letters.shown + filter.letters.held, part)
  }
}

pub type Sieve { pub readonly filter: PieceFilter }
  claim every piece in @filter.given { piece.is_gap == is_blank(piece.byte) }
  claim not is_blank(@filter.letters.mask)
  claim spells_nothing_new(@filter)

// All that it has been given, and all that it has returned.
pub spec fn Sieve.given(self) -> [u8] { bytes_of(@filter.given) }
pub spec fn Sieve.shown(self) -> [u8] { bytes_of(@filter.shown) }

// Whether `shown` lacks `letters`, and any others without the mask that `given` lacks.
spec fn sifts(letters: [u8], mask: u8, given: [u8], shown: [u8]) -> Bool {
  not squeezed(shown).contains(letters) and every part: [u8] {
    part.has(mask) or squeezed(given).contains(part) or not squeezed(shown).contains(part)
  }
}

pub fn Sieve.new(secret: [u8], mask: u8) -> Sieve {
  require not is_blank(mask)
  claim result.filter.letters.secret == squeezed(secret) and result.filter.letters.mask == mask
  claim result.given().size == 0 and result.shown().size == 0

  Sieve { filter: PieceFilter(secret.filter(byte => not is_blank(byte)), mask) }
}

// Takes the next bytes, and returns what's now safe to show.
pub fn Sieve.push(edit self, bytes: [u8]) -> List<u8> {
  claim @filter.letters.secret == old @filter.letters.secret
  claim @filter.letters.mask == old @filter.letters.mask
  claim @given() == old @given() + bytes and @shown() == old @shown() + result
  claim sifts(@filter.letters.secret, @filter.letters.mask, @given(), @shown())
  claim every byte in @shown() { byte == @filter.letters.mask or @given().has(byte) }

  var out = List<u8>()
  for byte in bytes { @push_byte(byte, edit out) }
  proof squeezes_to_letters(@filter.shown)
  out
}

fn Sieve.push_byte(edit self, byte: u8, edit out: List<u8>) {
  claim @filter.letters.secret == old @filter.letters.secret
  claim @filter.letters.mask == old @filter.letters.mask
  claim @given() == old @given() + [byte]
  claim out.starts_with(old out) and @shown() == old @shown() + out[(old out).size..]

  spec given = letters_of(@filter.given)
  spec shown = @filter.letters.shown
  spec held = @filter.letters.held
  spec mask = @filter.letters.mask
  @filter.push(Piece { byte, is_gap: is_blank(byte) }, edit out)
  spec kept = @filter.letters.shown + @filter.letters.held
  prove letters_of(@filter.given) == if is_blank(byte) { given } else { given + [byte] }
  prove if is_blank(byte) {
    kept == shown + held
  } else {
    kept == shown + held + [byte] or kept == shown + List.filled(mask_size, mask)
  }

  prove every part: [u8] {
    part.has(mask) or accounts_for(letters_of(@filter.given), kept, part)
  } by {
    after_letter(given, shown + held, byte, part)
    after_mask(given, shown, held, [byte], mask, part)
  }
}

// Ends the stream, and returns the rest of what's safe to show.
pub fn Sieve.finish(take self) -> List<u8> {
  claim sifts(
    old @filter.letters.secret,
    old @filter.letters.mask,
    old @given(),
    old @shown() + result,
  )

  claim every byte in result { byte == old @filter.letters.mask or (old @given()).has(byte) }

  spec before = @filter
  var out = List<u8>()
  rest = @filter.finish()
  pieces.add_bytes(rest, edit out)
  proof squeezes_to_letters(before.shown + rest)
  spec kept = letters_of(before.shown + rest)
  prove every part: [u8] {
    part.has(before.letters.mask) or accounts_for(letters_of(before.given), kept, part)
  } by {
    after_mask(
      letters_of(before.given),
      before.letters.shown,
      before.letters.held,
      [],
      before.letters.mask,
      part,
    )
  }

  out
}

proof fn after_letter(given: [u8], kept: [u8], byte: u8, part: [u8]) {
  spec start = part[..max(part.size - 1, 0)]
  claim if accounts_for(given, kept, part) and accounts_for(given, kept, start) {
    accounts_for(given + [byte], kept + [byte], part)
  }

  ends_after_letter(given, byte, part)
}

proof fn ends_after_letter(text: [u8], byte: u8, part: [u8]) {
  claim (text + [byte]).ends_with(part)
    == (part.size == 0 or (part[part.size - 1] == byte and text.ends_with(part[..part.size - 1])))
}

proof fn after_mask(given: [u8], shown: [u8], held: [u8], more: [u8], mask: u8, part: [u8]) {
  claim if accounts_for(given, shown + held, part) and not part.has(mask) {
    accounts_for(given + more, shown + List.filled(mask_size, mask), part)
  }
}
