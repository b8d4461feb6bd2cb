fn censored(secrets: [Str], output: Str, is_plain: Bool = false) -> Text {
  var censor = Censor(secrets.map(secret => Passphrase(secret)), is_plain)
  (censor.push(output) + censor.finish()).utf8_lossy()
}

test "every mask is of the first character that none of the passphrases has" {
  (secrets, mask) = each(
    (["one", "two", "one"], "*"),
    (["one", "t*o", "six"], "#"),
    (["#ne", "t*o", "six"], "-"),
    (["#-e", "t*~", "six"], "\u{1a}"),
  )

  expect censored(secrets, "<{secrets.join("><")}>") == "<{mask.repeat(8)}>".repeat(3)
}

test "a mask for one never helps to spell another" {
  expect censored(["abc", "<********>"], "<abc>.") == "<########>."
}

test "the end of the output doesn't give most of any of them away" {
  (output, expected) =
    each(("got hunt\n", "got ********\n"), ("got sesa", "got ********"), ("got s", "got s"))
  expect censored(["hunter2", "sesame"], output) == expected
}

test "any output is unchanged if it lacks each one's last letter" (output: List<u8>) {
  var censor = Censor([Passphrase("a b[z"), Passphrase("bz"), Passphrase("aaaaaaaaz")])
  text = output.filter(byte => byte != 'z') + "\n.".bytes
  expect censor.push(text) + censor.finish() == text
}

// Checks the plain transcript with and without another passphrase, and cut at each place.
fn expect_plain(secret: Str, output: Str, expected: Str) {
  for cut in 0..=output.size {
    for count in 1..=2 {
      var censor = Censor([Passphrase(secret), Passphrase("4711")][..count], is_plain: true)
      shown = censor.push(output.bytes[..cut]) + censor.push(output.bytes[cut..])
      expect (shown + censor.finish()).utf8_lossy() == expected
    }
  }
}

test "a passphrase is masked in plain lines, even if only they spell it" {
  output = each(
    "hunter2",
    "hun\u{1b}[1mte\r\nr2",
    "hunx\u{8}ter2",
    "h|\u{8}u/\u{8}né\u{8}t-\u{8}er2",
    "hunter3\u{8}2",
    "hun\u{1a}ter2",
  )

  expect_plain("hunter2", "<{output}>", "<********>\n")
}

test "in plain lines, a corrected passphrase gets one mask, and one that it contains is no help" {
  expect_plain("correct horse 42", "<correx\u{8}ct horse 42>", "<********>\n")
  expect censored(["sesame", "open sesame 42"], "<opx\u{8}en sesame 42>", true) == "<********>\n"
}

test "in plain lines, a passphrase that's erased or in a title takes nothing else with it" {
  secret = "correct horse 42"
  output = each(secret + "\u{8} \u{8}".repeat(secret.size), "\u{1b}]0;{secret}\u{7}")
  expect_plain(secret, "PIN: {output}ok", "PIN: ok\n")
}

test "the last plain line is masked, and ended" {
  expect_plain("hunter2", "got huntx\u{8}er", "got ********\n")
  expect_plain("hunter2", "got h ", "got h\n")
}

test "a mask of SUB stays in plain lines, and the command's own SUB doesn't" {
  expect_plain("*#x-~", "\u{1a}<*#x-~>\u{1a}", "<{"\u{1a}".repeat(8)}>\n")
}

test "a passphrase is masked across the parts of a long plain line" {
  start = ".".repeat(each(65_529..=65_536))
  expect censored(["hunter2"], "{start}hunter2.", true) == "{start}********.\n"
}
