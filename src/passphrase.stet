// The passphrase, checked so that a terminal delivers it unchanged as the answer to one question.

// Linux silently drops the rest of a longer line, which would make the passphrase a wrong guess.
pub const max_bytes = 4095

pub table Problem   | message: LogLine {
  blank             | "the passphrase is blank"
  too_long          | "the passphrase is longer than the 4,095 bytes that a terminal's line holds"
  control_character | "the passphrase has a control character, which a terminal would act on"
}

// The field is private, so that a Passphrase can't be printed or logged by mistake.
pub type Passphrase { bytes: List<u8> }
  claim 0 < @bytes.size <= max_bytes
  // It has no Enter to answer a second question, and no key such as Ctrl-C or Backspace.
  claim every byte in @bytes { byte == '\t' or (byte >= 32 and byte != 127) }
  claim any byte in @bytes { byte > 32 }

pub fn Passphrase.new(line: [u8]) -> Passphrase {
  claim if succeeds { result.expose() == line }
  claim succeeds
    == (line.size <= 4095
      and line.any(byte => byte > 32)
      and line.all(byte => byte == 9 or (byte >= 32 and byte != 127)))

  if line.size > max_bytes { fail Problem.too_long }
  if line.any(byte => is_control_key(byte)) { fail Problem.control_character }
  if line.is_empty() or line.all(byte => byte is ' ' | '\t') { fail Problem.blank }
  Passphrase { bytes: copy line }
}

pub fn Passphrase.expose(self) -> [u8] { @bytes }

fn is_control_key(byte: u8) -> Bool { (byte < ' ' and byte != '\t') or byte == 0x7f }
