// Follows how much of a secret a stream of glyphs ends with, for a gap pass.
import ./mask { mask_size }

// Whether `text`, from `start` on, is the secret or could still become it.
pub spec fn could_be(secret: [u8], text: [u8], start: Int) -> Bool {
  every at in max(start, 0)..text.size {
    if at - start < secret.size { text[at] == secret[at - start] }
  }
}

// `held` is the end of the stream that may be the start of the secret, and `shown` is all that came
// before, with a mask for each copy.
pub type Matcher {
  pub readonly secret: List<u8>,
  pub readonly mask_byte: u8,
  pub readonly held: List<u8> = [],
  pub readonly shown: ProofOnly<List<u8>> = proof_only([]),
}
  // The secret is never shown, not even by joining a mask to its neighbors.
  claim not @shown.contains(@secret)
  claim not @secret.has(@mask_byte)
  claim @held.size < @secret.size and @secret.starts_with(@held)
  claim every start in 0..@shown.size { not could_be(@secret, @shown + @held, start) }

pub fn Matcher.new(secret: [u8], mask_byte: u8) -> Matcher {
  require secret.size > 0, not secret.has(mask_byte)
  claim result.secret == secret and result.shown.size == 0

  Matcher { secret: copy secret, mask_byte }
}

// Takes the stream's next byte and returns true, but only if that's no part of a copy.
pub fn Matcher.skip(edit self, byte: u8) -> Bool {
  claim result == ((old @held).is_empty() and byte != @secret[0])
  claim @held == old @held and @shown == if result { old @shown + [byte] } else { old @shown }

  if not @held.is_empty() or byte == @secret[0] { return false }
  @shown = proof_only(@shown + [byte])
  true
}

// Takes the stream's next byte. Returns true if it completed the secret.
pub fn Matcher.push(edit self, byte: u8) -> Bool {
  claim @secret == old @secret and @shown.starts_with(old @shown)

  // No byte is lost or changed, unless it's part of the secret.
  claim result == (old @held + [byte] == @secret)
  claim if not result { @shown + @held == old @shown + old @held + [byte] }
  claim if result {
    @shown == old @shown + List.filled(mask_size, @mask_byte) and @held.is_empty()
  }

  // What it lets go of can't start a copy.
  spec text = old @held + [byte]
  claim if not result {
    text.ends_with(@held)
      and every start in 0..text.size - @held.size { not could_be(@secret, text, start) }
  }

  @held.push(byte)
  if @held == @secret {
    @shown = proof_only(@shown + List.filled(mask_size, @mask_byte))
    @held.clear()
    return true
  }

  var safe = 0
  while safe < @held.size and not @secret.starts_with(@held[safe..]) { safe += 1 }
  @shown = proof_only(@shown + @held[..safe])
  @held.remove_range(0, safe)
  false
}

pub fn Matcher.holds_most(self) -> Bool { @held.size > @secret.size / 2 }
