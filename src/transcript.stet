// The only way to standard output, so that all of it goes through the censor.
import io
import ./masking/censor { Censor, hides_all }
import ./passphrase { Passphrase }
import ./plain { is_plain_or_masked }

pub type Transcript { pub readonly censor: Censor }

pub fn Transcript.new(passphrases: [Passphrase], is_plain: Bool) -> Transcript {
  Transcript { censor: Censor(passphrases, is_plain) }
}

// Whether the calling function has printed just what this transcript has gained since `earlier`.
pub spec fn Transcript.continues(self, earlier: Transcript) -> Bool {
  @censor.forms == earlier.censor.forms
    and @censor.is_plain() == earlier.censor.is_plain()
    and io.printed() is some(printed)
    and @censor.shown() == earlier.censor.shown() + printed
}

// Whether what the calling function has printed keeps each passphrase hidden, after this
// transcript, and keeps a plain one plain.
pub spec fn Transcript.ends_safely(self) -> Bool {
  io.printed() is some(printed)
    and hides_all(@censor.shown() + printed, @censor.forms)
    and (not @censor.is_plain() or is_plain_or_masked(@censor.shown() + printed))
}

pub fn Transcript.add(edit self, output: [u8]) {
  claim @censor.given() == old @censor.given() + output
  claim if succeeds { @continues(old self) }

  write(@censor.push(output))
}

pub fn Transcript.finish(take self) {
  claim if succeeds { (old self).ends_safely() }

  write(@censor.finish())
}

fn write(bytes: [u8]) {
  if not bytes.is_empty() { io.write_stdout(bytes) }
}
