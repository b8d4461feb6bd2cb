fn plain_bytes(chunks: [[u8]]) -> List<u8> {
  var lines = PlainLines(), out = List<Marked>()
  for chunk in chunks { out.append(lines.push(chunk.map(byte => Marked { byte }))) }
  (out + lines.finish()).map(each => each.byte)
}

fn plain(output: Str) -> Text { plain_bytes([output.bytes]).utf8_lossy() }

test "it follows each of the rules, wherever the output is cut" {
  (output, expected) = each(
    ("", ""),
    ("\u{1b}]0;signer\u{7}\u{1b}[1;32mReady\u{1b}[0m\u{1b}[?2004h\n", "Ready\n"),
    ("a\u{1b}(Bb\u{1b}Ec\u{1b}]8;;link\u{1b}\\d", "abcd\n"),
    ("a\u{0}\u{7}\u{b}\u{c}\u{1a}\u{7f}b\u{85}", "ab\u{85}\n"),
    ("a\u{1b}]0;\t\u{8}\r\u{7}b\u{1b}]0;never closed\nc", "ab\nc\n"),
    ("|\u{8}/\u{8}done", "done\n"),
    ("é€🔑\t\u{8}\u{8}\u{8}e\u{1b}[0m\u{8}", "é\n"),
    ("a\n\u{8}b\r\u{8}c", "a\nb\nc\n"),
    (" a \t  \n", " a \t\n"),
    ("\na  \r\n\r\n   \n10%\r20%\r    \r\u{1b}[K\nb\r\r\nlast ", "\na\n\n\n10%\n20%\nb\nlast\n"),
    ("a\n  \r ", "a\n"),
  )

  cut = each(0..=output.size)
  expect plain_bytes([output.bytes[..cut], output.bytes[cut..]]) == expected.bytes
}

test "a byte that isn't UTF-8 is relayed, and is a character by itself" {
  stray: u8 = each(0x80, 0xa9, 0xe9, 0xff)
  before = each("a", "é", "🔑")
  expect plain_bytes([before.bytes, [stray]]) == before.bytes + [stray, '\n']
  expect plain_bytes([before.bytes, [stray, 8]]) == before.bytes + ['\n']
}

test "a line of 65,536 bytes is whole" {
  expect plain("a" + " ".repeat(65_535) + "\n") == "a\n"
  expect plain("é".repeat(32_768) + "\u{8}".repeat(32_768) + "b") == "b\n"
}

test "a longer line has one break, at its end, and no character is cut in two" {
  line = "a".repeat(each(65_532..=65_537))
  (rest, kept) = each(("🔑", "🔑"), ("🔑\u{8}", ""), ("b ", "b"))
  expect plain(line + rest + each("", "\r", "\n", "\r\n")) == "{line}{kept}\n"
}

test "an endless line isn't held" {
  var lines = PlainLines()
  byte: u8 = each('a', ' ', 0x80)
  expect lines.push(List.filled(200_000, Marked { byte })).size > 200_000 - 65_540
}

table Token | text: Str             | is_character: Bool {
  letter    | "a"                   | true
  accented  | "é"                   | true
  emoji     | "🔑"                  | true
  space     | " "                   | true
  tab       | "\t"                  | true
  backspace | "\u{8}"               | false
  feed      | "\n"                  | false
  carriage  | "\r"                  | false
  bell      | "\u{7}"               | false
  color     | "\u{1b}[1m"           | false
  title     | "\u{1b}]0;title\u{7}" | false
}

// README.md's rules for --plain, applied to each stretch between two line feeds.
fn model(tokens: [Token]) -> Text {
  var out = ""
  stretches = tokens.split_where(token => token is :feed)
  for at, stretch in stretches {
    lines = stretch.split_where(token => token is :carriage).map(line => model_line(line))
    written = lines.filter(line => line != "")
    for line in written { out += "{line}\n" }
    if written.is_empty() and at < stretches.size - 1 { out += "\n" }
  }

  out
}

fn model_line(tokens: [Token]) -> Text {
  var kept = List<Token>()
  for token in tokens {
    if token.is_character { kept.push(token) }
    if token is :backspace { _ = kept.pop() }
  }

  while kept.last() == Token.space { _ = kept.pop() }
  kept.map(token => token.text).join("")
}

test "it matches a simple model" (tokens: List<Token>) {
  expect plain_bytes(tokens.map(token => token.text.bytes)) == model(tokens).bytes
}
