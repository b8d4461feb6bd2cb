// Gives the output a byte at a time, as it may arrive.
fn is_showing(prompt: Str, output: Str) -> Bool {
  var screen = Screen()
  for byte in output.bytes { screen.push([byte]) }
  screen.shows(prompt)
}

test "the prompt is showing, however it's dressed" {
  output = each(
    "Passphrase:",
    "Unlocking\r\n  Passphrase: ",
    "Passphrase:\r\n \n",
    "\u{1b}[1mPass\u{1b}[0mphrase: \u{1b}[K\u{7}",
    "\u{1b}]0;signer\u{7}Passphrase: ",
    "Loading\r\u{1b}[KPassphrase: ",
    "Loading\u{1b}[2;1HPassphrase: ",
    "Passphrase: é\u{8} \u{8}",
    "Passphrase:\n\u{1b}[2K",
    "Passphrase: \u{1b}[13G\u{1b}[K",
    "Passphrase: \n(it won't be shown)\u{1b}[A\u{1b}[13G",
    "Passphrase: \u{1b}[?2K\u{1b}(c\u{1b}[?1049hmenu\u{1b}[?1049l",
    "phrase:\r\u{1b}[4@Pass",
  )

  expect is_showing("Passphrase: ", output)
}

test "another question, or a prompt that has gone, isn't the prompt" {
  output = each(
    "",
    "Passphrase",
    "passphrase:",
    "New Passphrase:",
    "Passphrase: (for the other key) ",
    "Passphrase:\nPIN: ",
    "Passphrase:\rPIN: ",
    "Passphrase:\r           \r",
    "Passphrase:\r\u{1b}[K",
    "Passphrase:\u{1b}[1G\u{1b}[J",
    "Passphrase:\u{1b}[2K",
    "Passphrase:\n\u{1b}[2J",
    "PIN: \u{1b}]0;Passphrase:\u{7}",
    "Passphrase:\u{1b}[H\u{1b}[J",
    "Passphrase:\u{1b}[?1049h",
    "PIN: \u{1b}[?1049h\nPassphrase:\u{1b}[?1049l",
    "PIN: \u{1b}[s\nPassphrase:\u{1b}[u",
    "PIN: \u{1b}D\rPassphrase:\u{1b}M",
    "Passphrase:\r\u{1b}[LPIN: ",
    "New\u{1b}[99;1H\n\u{1b}[12;5HPassphrase:",
  )

  expect not is_showing("Passphrase:", output)
}

test "text on another line isn't joined to the prompt" {
  move = each(
    "\n",
    "\u{b}",
    "\u{c}",
    "\u{1b}[A",
    "\u{1b}[B",
    "\u{1b}[E",
    "\u{1b}[F",
    "\u{1b}[H",
    "\u{1b}[5d",
    "\u{1b}[5;1f",
  )
  expect not is_showing("Passphrase*:", "Passphrase:{move}PIN:")
  expect is_showing("Passphrase:", "PIN:{move}Passphrase:")
}

table Token | text: Str {
  prompt    | "Passphrase:"
  other     | "PIN:"
  space     | " "
  newline   | "\r\n"
  color     | "\u{1b}[1m"
  title     | "\u{1b}]0;Passphrase:\u{7}"
}

test "the prompt is showing just when it's the last line with any text" (tokens: List<Token>) {
  var output = "", plain = ""
  for token in tokens {
    output += token.text
    if token is not :color | :title { plain += token.text }
    rows = plain.split('\n').list()
    last_line = rows.last_items(24).last_where(line => not line.is_blank()) else ""
    expect is_showing("Passphrase:", output) == (last_line.trim() == "Passphrase:")
  }
}

test "a wildcard stands for text on the same line" {
  expect is_showing("Enter passphrase for *:", "Enter passphrase for key 'a': ")
  expect not is_showing("Enter passphrase for *:", "Enter passphrase for key 'a':\nPIN: ")
  expect not is_showing("*", "\n")
  expect is_showing(`Key\?`, "Key? ") and not is_showing(`Key\?`, "Keys ")
}

test "a line that's too long to keep isn't judged by its start" {
  long_line = "Passphrase:" + " ".repeat(max_columns) + "PIN:"
  expect not is_showing("Passphrase:", long_line)
  expect is_showing("Passphrase:", long_line + "\nPassphrase:")
}

test "no earlier output hides a prompt on a line of its own" (earlier: List<u8>) {
  var screen = Screen()
  screen.push(earlier)

  // An escape sequence may have moved the cursor up, so that the next line has text on it.
  screen.push(if earlier.has(0x1b) { "\n\u{1b}[KPassphrase: " } else { "\nPassphrase: " })
  expect screen.shows("Passphrase:")
}

// Gives the output a byte at a time, with "Passphrase*" as the prompt.
fn shows_success(pattern: Str, output: Str) -> Bool {
  var screen = Screen(success: Success { pattern, prompts: ["PIN:", "Passphrase*"] })
  for byte in output.bytes { screen.push([byte]) }
  screen.take_success()
}

test "a line shows success once a line feed or a carriage return ends it, whatever follows" {
  line = each("signed a", "  \u{1b}[1msigned\u{1b}[0m a ", "working\r\u{1b}[Ksigned a")
  rest = each("", "\n".repeat(30), "\u{1b}[K", "\u{1b}c", "error\n")
  expect shows_success("signed *", line + each("\n", "\r") + rest)
}

test "a line that's unfinished, different or hidden doesn't" {
  output = each(
    "signed a",
    "signed a\u{c}\n",
    "signed a\u{1b}]0;\r\u{7}",
    "not signed a\n",
    "signed\na\n",
    "signed a\u{1b}[2K\n",
    "\u{1b}]0;signed a\u{7}\n",
  )

  expect not shows_success("signed *", output)
}

test "nor does a blank line, or one that matches any prompt" {
  expect not shows_success("*", each("\n", " \r\n", "PIN: \n", "Passphrase accepted\r"))
  expect shows_success("*", "ok\n")
}

table Question | text: Str {
  expected     | "Passphrase:"
  longer_start | "New Passphrase:"
  longer_end   | "Passphrase: (new)"
  another      | "PIN:"
  nothing      | ""
}

// Each of these erases the question on the third row, from its end, and goes to the row's start.
table Erasure  | keys: Str {
  whole_line   | "\u{1b}[2K\r"
  to_start     | "\u{1b}[1K\r"
  from_start   | "\u{1b}[99D\u{1b}[K"
  from_below   | "\n\u{1b}[A\u{1b}[J"
  characters   | "\r\u{1b}[20X"
  deletion     | "\r\u{1b}[20P"
  line_deleted | "\r\u{1b}[M"
  spaces       | "\r                    \r"
  whole_screen | "\u{1b}[H\u{1b}[J\u{1b}[3H"
  reset        | "\u{1b}c\u{1b}[3d"
}

type Move = to_column | to_position | from_start | from_here | from_below | from_saved

// The keys that take the cursor from one column of the third row to another, counting from 0.
fn Move.keys(self, from: Int, to: Int) -> Text {
  match self {
    :to_column => "\u{1b}[{to + 1}G"
    :to_position => "\u{1b}[H\u{1b}[3;{to + 1}H"
    :from_start => "\r" + "\u{1b}[C".repeat(to)
    :from_here => if to > from { "\u{1b}[{to - from}C" } else { "\u{8}".repeat(from - to) }
    :from_below => "\u{1b}[2E\u{1b}[2F\u{1b}[{to + 1}`"
    :from_saved => "\u{1b}[{to + 1}G\u{1b}7\u{1b}[H\u{1b}8"
  }
}

test "the prompt is showing just when it's what was drawn, in any order, over anything" (
  earlier: Question,
  erasure: Erasure,
  question: Question,
  strokes: List<(u8, Move)>,
) {
  var output = "\u{1b}[3H{earlier.text}{erasure.keys}", column = 0
  var undrawn = List.filled_by(question.text.size, at => at)
  for (pick, move) in strokes.first_items(undrawn.size) {
    at = undrawn.remove(Int(pick) % undrawn.size)
    output += move.keys(column, at) + question.text[at..at + 1]
    column = at + 1
  }

  for at in undrawn {
    output += Move.from_here.keys(column, at) + question.text[at..at + 1]
    column = at + 1
  }

  expect is_showing("Passphrase:", output) == (question is :expected)
}
