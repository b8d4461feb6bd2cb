// Gives the output a byte at a time, as it may arrive.
fn is_showing(prompt: Str, output: Str) -> Bool {
  var screen = Screen()
  for byte in output.bytes { screen.push([byte]) }
  screen.shows(prompt)
}

test "the prompt is showing, however it's dressed" {
  output = each(
    "Passphrase:",
    "Unlocking\r\n  Passphrase: ",
    "Passphrase:\r\n \n",
    "\u{1b}[1mPass\u{1b}[0mphrase: \u{1b}[K\u{7}",
    "\u{1b}]0;signer\u{7}Passphrase: ",
    "Loading\r\u{1b}[KPassphrase: ",
    "Loading\u{1b}[2;1HPassphrase: ",
    "Passphrase: é\u{8} \u{8}",
    "Passphrase:\n\u{1b}[2K",
  )

  expect is_showing("Passphrase: ", output)
}

test "another question, or a prompt that has gone, isn't the prompt" {
  output = each(
    "",
    "Passphrase",
    "passphrase:",
    "New Passphrase:",
    "Passphrase: (for the other key) ",
    "Passphrase:\nPIN: ",
    "Passphrase:\rPIN: ",
    "Passphrase:\r           \r",
    "Passphrase:\r\u{1b}[K",
    "Passphrase:\u{1b}[1G\u{1b}[J",
    "Passphrase:\u{1b}[2K",
    "Passphrase:\n\u{1b}[2J",
    "PIN: \u{1b}]0;Passphrase:\u{7}",
  )

  expect not is_showing("Passphrase:", output)
}

test "text on another line isn't joined to the prompt" {
  move = each(
    "\n",
    "\u{b}",
    "\u{c}",
    "\u{1b}[A",
    "\u{1b}[B",
    "\u{1b}[E",
    "\u{1b}[F",
    "\u{1b}[H",
    "\u{1b}[5d",
    "\u{1b}[5;1f",
  )
  expect not is_showing("Passphrase*:", "Passphrase:{move}PIN:")
  expect is_showing("Passphrase:", "PIN:{move}Passphrase:")
}

table Token | text: Str {
  prompt    | "Passphrase:"
  other     | "PIN:"
  space     | " "
  newline   | "\r\n"
  color     | "\u{1b}[1m"
  title     | "\u{1b}]0;Passphrase:\u{7}"
}

test "the prompt is showing just when it's the last line with any text" (tokens: List<Token>) {
  var output = "", plain = ""
  for token in tokens {
    output += token.text
    if token is not :color | :title { plain += token.text }
    last_line = plain.lines().last_where(line => not line.is_blank()) else ""
    expect is_showing("Passphrase:", output) == (last_line.trim() == "Passphrase:")
  }
}

test "a wildcard stands for text on the same line" {
  expect is_showing("Enter passphrase for *:", "Enter passphrase for key 'a': ")
  expect not is_showing("Enter passphrase for *:", "Enter passphrase for key 'a':\nPIN: ")
  expect not is_showing("*", "\n")
  expect is_showing(`Key\?`, "Key? ") and not is_showing(`Key\?`, "Keys ")
}

test "a line that's too long to keep isn't judged by its start" {
  long_line = "Passphrase:" + " ".repeat(max_line_bytes) + "PIN:"
  expect not is_showing("Passphrase:", long_line)
  expect is_showing("Passphrase:", long_line + "\nPassphrase:")
}

test "no earlier output hides a prompt on a line of its own" (earlier: List<u8>) {
  var screen = Screen()
  screen.push(earlier)
  screen.push("\nPassphrase: ")
  expect screen.shows("Passphrase:")
}
