fn text_of(output: Str) -> Text {
  var scanner = Scanner(), text = List<u8>()
  for byte in output.bytes {
    if scanner.next(byte) is :text { text.push(byte) }
  }

  text.utf8_lossy()
}

expect text_of("\u{1b}[1;31mréd\u{1b}[0m\u{1b}[?25l\r\n") == "réd"
expect text_of("a\u{1b}(Bb\u{1b}7c\u{7}") == "abc"
expect text_of("\u{1b}]0;title\u{7}a\u{1b}]0;title\u{1b}\\b") == "ab"
expect text_of("\u{1b}]0;never closed\na") == "a"
expect text_of("a\u{1b}{each("P", "X", "^", "_")}for the terminal\u{1b}\\b") == "ab"
