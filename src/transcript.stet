// The only way to standard output, so that all of it goes through the redactor.
import io
import ./passphrase { Passphrase }
import ./redactor { Redactor }

pub type Transcript { redactor: Redactor }

pub fn Transcript.new(passphrase: Passphrase) -> Transcript {
  Transcript { redactor: Redactor(passphrase) }
}

pub fn Transcript.add(edit self, output: [u8]) { write(@redactor.push(output)) }

pub fn Transcript.finish(take self) { write(@redactor.finish()) }

fn write(bytes: [u8]) {
  if not bytes.is_empty() { io.write_stdout(bytes) }
}
