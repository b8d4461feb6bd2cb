// What the masking's tests share.
import ../passphrase { Passphrase }
import ./overlay { Overlay }
import ./single_form { SingleForm }

// What the three passes show of the chunks, for one form.
pub fn hidden(secret: Str, chunks: [Str]) -> Text {
  var single = SingleForm(Passphrase(secret)), out = List<u8>()
  for chunk in chunks { out.append(single.push(chunk)) }
  out.append(single.finish())
  out.utf8_lossy()
}

// What an overlay shows of them.
pub fn overlaid(secrets: [Str], chunks: [Str]) -> Text {
  var overlay = Overlay(secrets.map(secret => copy secret.bytes), '*'), out = List<u8>()
  for chunk in chunks { out.append(overlay.push(chunk)) }
  out.append(overlay.finish())
  out.utf8_lossy()
}

// Parts of an output that may have "correct horse 42" in it.
pub table Token | text: Str {
  start         | "corr"
  middle        | "ect h"
  end           | "orse 42"
  most          | "correct horse 4"
  whole         | "correct horse 42"
  letter        | "c"
  quote         | "'"
  color         | "\u{1b}[1m"
  title         | "\u{1b}]0;"
  bell          | "\u{7}"
  label         | "\ndebug: "
  far           | "----------------------------------------------------------------------------------"
}
