import ./helpers { hidden }

test "it's hidden wherever the output is cut" {
  output = "got open sesame.\n"
  cut = each(0..=output.size)
  expect hidden("open sesame", [output[..cut], output[cut..]]) == "got ********.\n"
}

test "only what may be its start is held back" {
  var single = SingleForm(Passphrase("hunter2"))
  expect single.push("Passphrase: ") == "Passphrase: ".bytes
  expect single.push("a hu") == "a ".bytes
  expect single.push("t") == "hut".bytes
}

test "any output is unchanged if it lacks the passphrase's last letter" (output: List<u8>) {
  var single = SingleForm(Passphrase("a b[z"))
  text = output.filter(byte => byte != 'z') + "\n.".bytes
  expect single.push(text) == text
}

test "endless pieces and copies aren't held" {
  round = each(
    "corr, ",
    "corr, correct horse 42, ",
    "in correct, in horse, in 42, in 42, ",
    "corr, correct=horse=42, ",
  )
  var single = SingleForm(Passphrase("correct horse 42"))
  _ = single.push("corr, " + round.repeat(500))
  expect single.passes.among_text.held.size < 1000
}
