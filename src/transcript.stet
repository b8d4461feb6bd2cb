// The only way to standard output, so that all of it goes through the redactor.
import io
import ./passphrase { Passphrase }
import ./redactor { Redactor, gives_away }

pub type Transcript { pub readonly redactor: Redactor }

pub fn Transcript.new(passphrase: Passphrase) -> Transcript {
  Transcript { redactor: Redactor(passphrase) }
}

// Whether the calling function has printed just what this transcript has gained since `earlier`.
pub spec fn Transcript.continues(self, earlier: Transcript) -> Bool {
  @redactor.secret == earlier.redactor.secret
    and io.printed() is some(printed)
    and @redactor.shown() == earlier.redactor.shown() + printed
}

// Whether what the calling function has printed keeps the passphrase hidden, after this transcript.
pub spec fn Transcript.ends_safely(self) -> Bool {
  io.printed() is some(printed) and not gives_away(@redactor.shown() + printed, @redactor.secret)
}

pub fn Transcript.add(edit self, output: [u8]) {
  claim @redactor.given() == old @redactor.given() + output
  claim if succeeds { @continues(old self) }

  write(@redactor.push(output))
}

pub fn Transcript.finish(take self) {
  claim if succeeds { (old self).ends_safely() }

  write(@redactor.finish())
}

fn write(bytes: [u8]) {
  if not bytes.is_empty() { io.write_stdout(bytes) }
}
