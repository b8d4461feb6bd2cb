import ./spots { to_bytes }

fn passed(secret: Str, text: Str) -> Text {
  var pass = GapPass(secret, '*'), hits = List<Hit>()
  glyphs = List.filled_by(text.size, place => Spot { byte: text[place], is_gap: false, place })
  shown = pass.push_all(glyphs, edit hits)
  to_bytes(shown + pass.finish(edit hits)).utf8_lossy()
}

expect passed("hunter2", "got hunter2, hunter2.") == "got ********, ********."
expect passed("hunter2", "hunhunter2 hunter3") == "hun******** hunter3"
expect passed("aab", "aaab") == "a********"
expect passed("x", "axb") == "a********b"

test "a stream that breaks off late in the secret doesn't show that much" {
  expect passed("hunter2", "got hun") == "got hun"
  expect passed("hunter2", "got hunt") == "got ********"
}

// With two letters, the secret often occurs, and overlaps itself.
type Letter = a | b

fn spell(letters: [Letter]) -> Text { letters.map(each => each.name).join("") }

test "it does what replacing in the whole text does" (
  first: Letter,
  rest: List<Letter>,
  letters: List<Letter>,
) {
  secret = first.name + spell(rest.first_items(4))
  text = spell(letters) + "."
  expect passed(secret, text) == text.replace(secret, "********")
}
