// Replaces a secret with a mask in a stream of bytes, wherever the stream is cut into chunks.
import ./mask { mask_size }

// Whether `text`, from `start` on, is the secret or could still become it.
spec fn could_be(secret: [u8], text: [u8], start: Int) -> Bool {
  every at in max(start, 0)..text.size {
    if at - start < secret.size { text[at] == secret[at - start] }
  }
}

// `held` is the end of the stream that may be the start of the secret, and `shown` is all that has
// been let through.
pub type Matcher {
  pub readonly secret: List<u8>,
  pub readonly mask_byte: u8,
  pub readonly held: List<u8> = [],
  pub readonly shown: ProofOnly<List<u8>> = proof_only([]),
}
  // The secret is never shown, not even by joining a mask to its neighbors.
  claim not @shown.contains(@secret)
  claim not @secret.has(@mask_byte)
  claim @held.size < @secret.size and @secret.starts_with(@held)
  claim every start in 0..@shown.size { not could_be(@secret, @shown + @held, start) }

pub fn Matcher.new(secret: [u8], mask_byte: u8) -> Matcher {
  require secret.size > 0, not secret.has(mask_byte)
  claim result.secret == secret and result.shown.size == 0

  Matcher { secret: copy secret, mask_byte }
}

// Takes the stream's next byte, and adds what's now safe to show to `out`. Returns true if the byte
// completed the secret.
pub fn Matcher.push(edit self, byte: u8, edit out: List<u8>) -> Bool {
  claim @secret == old @secret
  claim out.starts_with(old out) and @shown == old @shown + out[(old out).size..]

  // No byte is lost or changed, unless it's part of the secret.
  claim result == (old @held + [byte] == @secret)
  claim if not result { out + @held == old out + old @held + [byte] }
  claim if result {
    out == old out + List.filled(mask_size, @mask_byte) and @held.is_empty()
  }

  // Most bytes can't start the secret.
  if @held.is_empty() and byte != @secret[0] {
    out.push(byte)
    @shown = proof_only(@shown + [byte])
    return false
  }

  @held.push(byte)
  if @held == @secret {
    out.grow_by(mask_size, @mask_byte)
    @shown = proof_only(@shown + List.filled(mask_size, @mask_byte))
    @held.clear()
    return true
  }

  var safe = 0
  while safe < @held.size and not @secret.starts_with(@held[safe..]) { safe += 1 }
  out.extend(@held[..safe])
  @shown = proof_only(@shown + @held[..safe])
  @held.remove_range(0, safe)
  false
}

// Whether `byte` would complete the secret, if it came next.
pub fn Matcher.is_completed_by(self, byte: u8) -> Bool {
  claim result == (@held + [byte] == @secret)

  @held.size == @secret.size - 1 and @secret[@held.size] == byte
}

pub fn Matcher.holds_most(self) -> Bool { @held.size > @secret.size / 2 }
