// A *mask* is what's shown in place of a passphrase: one *mask byte*, eight times over.

// It's the same for every passphrase, so that it doesn't give the length away.
pub const mask_size = 8

// The mask byte of last resort is ASCII's SUB, which as a control character is in no passphrase.
pub const substitute: u8 = 0x1a

// One that a passphrase had in it could join its neighbors to spell that passphrase.
pub fn mask_byte_for(secret: [u8]) -> u8 {
  for byte in "*#x-~".bytes {
    if not secret.has(byte) { return byte }
  }

  substitute
}

pub proof fn mask_spells_nothing(text: [u8], secret: [u8], mask_byte: u8) {
  require not text.contains(secret), not secret.has(mask_byte)
  claim not (text + List.filled(mask_size, mask_byte)).contains(secret)
}
