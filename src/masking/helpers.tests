// What the masking's tests share.
import ./overlay { Overlay }

pub fn overlaid(secrets: [Str], chunks: [Str]) -> Text {
  var overlay = Overlay(secrets.map(secret => copy secret.bytes), '*'), out = List<u8>()
  for chunk in chunks { out.append(overlay.push(chunk)) }
  out.append(overlay.finish())
  out.utf8_lossy()
}

// Parts of an output that may have "correct horse 42" in it.
pub table Token | text: Str {
  start         | "corr"
  middle        | "ect h"
  end           | "orse 42"
  most          | "correct horse 4"
  whole         | "correct horse 42"
  letter        | "c"
  quote         | "'"
  color         | "\u{1b}[1m"
  title         | "\u{1b}]0;"
  bell          | "\u{7}"
  label         | "\ndebug: "
  far           | "----------------------------------------------------------------------------------"
}
