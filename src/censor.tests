fn censored(secrets: [Str], output: Str) -> Text {
  var censor = Censor(secrets.map(secret => Passphrase(secret)))
  (censor.push(output) + censor.finish()).utf8_lossy()
}

test "every mask is of the first character that none of the passphrases has" {
  (secrets, mask) = each(
    (["one", "two", "one"], "*"),
    (["one", "t*o", "six"], "#"),
    (["#ne", "t*o", "six"], "-"),
    (["#-e", "t*~", "six"], "\u{1a}"),
  )

  expect censored(secrets, "<{secrets.join("><")}>") == "<{mask.repeat(8)}>".repeat(3)
}

test "a mask for one never helps to spell another" {
  expect censored(["abc", "<********>"], "<abc>.") == "<########>."
}

test "the end of the output doesn't give most of any of them away" {
  (output, expected) =
    each(("got hunt\n", "got ********\n"), ("got sesa", "got ********"), ("got s", "got s"))
  expect censored(["hunter2", "sesame"], output) == expected
}

test "any output is unchanged if it lacks each one's last letter" (output: List<u8>) {
  var censor = Censor([Passphrase("a b[z"), Passphrase("bz"), Passphrase("aaaaaaaaz")])
  text = output.filter(byte => byte != 'z') + "\n.".bytes
  expect censor.push(text) + censor.finish() == text
}
