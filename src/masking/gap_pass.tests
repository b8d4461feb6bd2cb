fn filtered(secret: Str, text: Str) -> Text {
  var stream = GapPass(secret, '*'), out = List<u8>()
  for byte in text.bytes { stream.push(glyph(byte), edit out) }
  add_bytes(stream.finish(), edit out)
  out.utf8_lossy()
}

expect filtered("hunter2", "got hunter2, hunter2.") == "got ********, ********."
expect filtered("hunter2", "hunhunter2 hunter3") == "hun******** hunter3"
expect filtered("aab", "aaab") == "a********"
expect filtered("x", "axb") == "a********b"

test "a stream that breaks off late in the secret doesn't show that much" {
  expect filtered("hunter2", "got hun") == "got hun"
  expect filtered("hunter2", "got hunt") == "got ********"
}

// With two letters, the secret often occurs, and overlaps itself.
type Letter = a | b

fn spell(letters: [Letter]) -> Text { letters.map(each => each.name).join("") }

test "it does what replacing in the whole text does" (
  first: Letter,
  rest: List<Letter>,
  letters: List<Letter>,
) {
  secret = first.name + spell(rest.first_items(4))
  text = spell(letters) + "."
  expect filtered(secret, text) == text.replace(secret, "********")
}
