// A *blank* is a space or a control character. They're ignored in a passphrase, and in any text
// that might give it away.
import ./mask { substitute }

// What's left of `text` without its spaces and its control characters, other than SUB.
pub spec fn squeezed(text: [u8]) -> [u8] {
  text.filter(byte => 33 <= byte <= 126 or byte >= 128 or byte == 26)
}

// Whether `text` has the passphrase, as it is or with any spaces and line breaks in it.
pub spec fn gives_away(text: [u8], passphrase: [u8]) -> Bool {
  text.contains(passphrase) or squeezed(text).contains(squeezed(passphrase))
}

// A mask isn't blank, so that the text on either side of one never joins up.
pub fn is_blank(byte: u8) -> Bool { (byte <= ' ' or byte == 0x7f) and byte != substitute }

pub fn without_blanks(text: [u8]) -> List<u8> {
  claim result == squeezed(text)

  text.filter(byte => not is_blank(byte))
}

pub proof fn squeezing_keeps_parts(text: [u8], part: [u8]) {
  claim if text.contains(part) { squeezed(text).contains(squeezed(part)) }

  if text.find_bytes(part) is some(at) {
    prove text == text[..at] + part + text[at + part.size..]

    // Squeezing leaves the part just after what it leaves of the text before.
    prove appears_at(squeezed(text), squeezed(part), squeezed(text[..at]).size)
  }
}
