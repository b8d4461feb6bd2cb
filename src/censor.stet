// Hides all of a run's passphrases in the command's output.
import ./backstop { Backstop }
import ./overlay { Overlay }
import ./passphrase { Passphrase }
import ./redactor { Redactor, mask_for }

// One passphrase has no masks to merge, so it's spared the cost of following each byte.
type Passes = one(Redactor) | several(Overlay, Backstop)

// It's unique, since a copy wouldn't know what the other had let through.
pub unique type Censor { passes: Passes, pub readonly secrets: ProofOnly<List<List<u8>>> }

// All the output that it has been given, and all that it has returned.
pub spec fn Censor.given(self) -> [u8] {
  match @passes {
    :one(redactor) => redactor.given()
    :several(overlay, _) => overlay.given()
  }
}

pub spec fn Censor.shown(self) -> [u8] {
  match @passes {
    :one(redactor) => redactor.shown()
    :several(_, backstop) => backstop.shown()
  }
}

pub fn Censor.new(passphrases: [Passphrase]) -> Censor {
  secrets = passphrases.map(passphrase => copy passphrase.expose())
  mask = mask_for(secrets.flat_map(secret => secret))
  passes: Passes = if passphrases is [only] {
    :one(Redactor(only))
  } else {
    :several(Overlay(secrets, mask), Backstop(secrets, mask))
  }

  Censor { passes, secrets: proof_only(secrets) }
}

// Takes the next chunk of output, and returns what's now safe to show.
pub fn Censor.push(edit self, chunk: [u8]) -> List<u8> {
  match edit @passes {
    :one(redactor) => redactor.push(chunk)
    :several(overlay, backstop) => backstop.push(overlay.push(chunk))
  }
}

// Ends the output, and returns the rest of what's safe to show.
pub fn Censor.finish(take self) -> List<u8> {
  match take @passes {
    :one(redactor) => redactor.finish()
    :several(overlay, backstop) => backstop.finish(overlay.finish())
  }
}
