test "spaces, tabs and bytes beyond ASCII are kept as they are" {
  line = each("x", " correct horse\tbattery ", "pässwörd", "a".repeat(4095))
  expect Passphrase(line).expose() == line.bytes
}

test "a passphrase that a terminal would change is refused" {
  expect Passphrase("a".repeat(4096)) fails :too_long
  key = each(u8(0), 3, 4, '\n', '\r', 21, 27, 127)
  expect Passphrase(['a', key, 'b']) fails :control_character
}

test "a blank passphrase, as from an unset variable, is refused" {
  expect Passphrase(each("", " ", " \t ")) fails :blank
}
