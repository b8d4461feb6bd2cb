import ../passphrase { Passphrase }
import ./gap_pass { max_held_gaps }
import ./helpers { Token, overlaid }
import ./single_form { SingleForm }

// Checks the output with the two passphrases in each order, and cut at each place.
fn expect_overlaid(first: Str, second: Str, output: Str, expected: Str) {
  for cut in 0..=output.size {
    expect overlaid([first, second], [output[..cut], output[cut..]]) == expected
    expect overlaid([second, first], [output[..cut], output[cut..]]) == expected
  }
}

test "one that contains another gets one mask, however it's split" {
  inner = each("open", "sesame", "sesame 42", "e", "open sesame 42", "opensesame42")
  (output, expected) = each(
    ("<open sesame 42>", "<********>"),
    ("<open\u{1b}[1mses\name 42>", "<********>"),
    (`<open\ sesame\ 42>`, "<********>"),
    ("<open\nlog: sesame 42>", "<********\nlog: ********>"),
    ("\u{1b}]0;open sesame 42\u{7}", "\u{1b}]0;********\u{7}"),
    ("<open sesame\n", "<********\n"),
  )

  expect_overlaid(inner, "open sesame 42", output, expected)
}

test "the shorter one is masked by itself too" {
  expect_overlaid("sesame", "open sesame 42", "open sesame or else", "open ******** or else")
}

test "two that share words are both hidden whole" {
  (first, second) =
    each(("correct horse 2026", "correct horse 2027"), ("my store pass", "my key pass"))
  gap = each(" ", `\ `)
  output = "old={first.replace(" ", gap)} new={second.replace(" ", gap)}."
  expect_overlaid(first, second, output, "old=******** new=********.")
}

test "one that starts another isn't taken for a redrawn line of it" {
  gap = each("\n", " ", "] [", " to ")
  expect_overlaid(
    "open sesame",
    "open sesame 42",
    "<open sesame{gap}open sesame 42>",
    "<********{gap}********>",
  )
}

test "a line that's redrawn with the longer one still shows three letters at most" {
  output = List.filled_by(14, at => "\r> " + "open sesame 42"[..=at]).join("")
  expect_overlaid("open sesame", "open sesame 42", output, "\r> o\r> op\r> ope\r> ********")
}

test "two that overlap share a mask, and two that only touch don't" {
  expect_overlaid("abcdef", "defghi", "<abcdefghi>", "<********>")
  expect_overlaid("abcdef", "defghi", "<abcdefdefghi>", "<****************>")
}

test "one between the pieces of another is hidden whole" {
  output = "<correct, with horse1, is horse>"
  expect_overlaid("correct horse", "horse1", output, "<********, with ********, is ********>")
}

test "only what may be the start of one is held back" {
  var overlay = Overlay([copy "hunter2".bytes, copy "sesame".bytes], '*')
  expect overlay.push("PIN: ") == "PIN: ".bytes
  expect overlay.push("a hu") == "a ".bytes
  expect overlay.push("ge se") == "huge ".bytes
}

test "an endless gap isn't held, and doesn't get either through" {
  var overlay = Overlay([copy "hunter2".bytes, copy "nterval".bytes], '*')
  gap = "\n".repeat(max_held_gaps + 1)
  (rest, expected) = each(("er2.", "********."), ("erval.", "hu********."), ("ed.", "hunted."))
  expect overlay.push("hunt" + gap) == gap.bytes
  expect overlay.ledger.cells.size == 4
  expect overlay.push(rest) == expected.bytes
}

test "each is hidden just as if it were the only one" (tokens: List<Token>) {
  chunks = tokens.map(token => token.text)
  var single = SingleForm(Passphrase("correct horse 42"))
  alone = single.push(chunks.join("")) + single.finish()
  other = each("zzz", "debugger is running late", "correct horse 42")
  expect overlaid(["correct horse 42", other], chunks) == alone.utf8_lossy()
}

test "no letter shows that either would hide by itself" (tokens: List<Token>) {
  secrets = ["correct horse 42", each("correct horse 4", "ect horse", "horse 42 correct")]
  chunks = tokens.map(token => token.text)
  shown = overlaid(secrets, chunks)
  for secret in secrets {
    alone = overlaid([secret], chunks)
    for letter in "corethse42".bytes {
      expect shown.bytes.count(byte => byte == letter) <= alone.bytes.count(byte => byte == letter)
    }
  }

  expect shown.count("debug") == chunks.join("").count("debug")
}

// With three letters, the passphrases often occur, and overlap themselves and each other.
type Letter = a | b | c

fn spell(letters: [Letter]) -> Text { letters.map(each => each.name).join("") }

// Finds each passphrase from the left, and gives a mask to each byte that starts one of those
// occurrences and isn't inside another.
fn model(secrets: [Str], text: Str) -> Text {
  var starts = Set<Int>(), insides = Set<Int>(), out = ""
  for secret in secrets {
    var at = 0
    while text[at..].find_bytes(secret) is some(offset) {
      starts.add(at + offset)
      for inside in 1..secret.size { insides.add(at + offset + inside) }
      at += offset + secret.size
    }
  }

  for at in 0..text.size {
    if not insides.has(at) {
      out += if starts.has(at) { "********" } else { text[at..=at] }
    }
  }

  out
}

test "it matches a simple model" (drawn: List<(Letter, List<Letter>)>, chunks: List<List<Letter>>) {
  secrets = drawn.first_items(8).map(((first, rest)) => first.name + spell(rest.first_items(4)))
  texts = chunks.map(chunk => spell(chunk)) + ["."]
  names = secrets.map(secret => secret[..])
  expect overlaid(names, texts.map(text => text[..])) == model(names, texts.join(""))
}

test "the lines that are skipped in a long chunk make no difference" (tokens: List<Token>) {
  secret = each(
    "correct horse 42",
    "'correct horse 42",
    "c'c'correct h",
    "--ect h",
    "0;c",
    "'",
    "ccorrect horse 42c",
  )
  output = tokens.map(token => token.text).join("")
  bytes = List.filled_by(output.size, at => output[at..=at])
  expect overlaid([secret], [output]) == overlaid([secret], bytes)
}

test "a line isn't skipped if a whole copy comes inside the piece that it starts" {
  expect overlaid(["correct horse"], ["<co\ncorrect horse\nrrect horse>"]) == "<********>"
}
