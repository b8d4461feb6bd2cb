// Several copies that are under way at once.
import ../helpers { hidden }

test "if each piece is printed twice, the last one is masked twice too" {
  output = "+ blue\ngot blue\n+ echo Xk39fjq2LmZp0\ngot Xk39fjq2LmZp0\nfinished"
  expect hidden("blue Xk39fjq2LmZp0", [output])
    == "+ ********\ngot ********\n+ echo ********\ngot ********\nfinished"
}

// One of three writers prints its next piece, of this size, after a short label or a long one.
data Turn { writer: Writer, size: PieceSize, is_far: Bool }
type Writer = Int where 0 <= it < 3
type PieceSize = Int where 4 <= it <= 10

// The labels and pieces of whole copies. A writer that has waited long takes the next turn, so that
// its pieces stay within 250 bytes of each other.
fn interleaved(secret: Str, turns: [Turn]) -> List<(Text, Text)> {
  var lines = List<(Text, Text)>(), printed = [0; 3], waited = [0; 3]
  while lines.size < turns.size or printed.any(size => size > 0) {
    longest = waited.find_max_by(bytes => bytes) else panic("there are writers")
    turn = turns.get(lines.size) else Turn { writer: longest, size: 5, is_far: false }
    writer = if waited[longest] > 80 { longest } else { turn.writer }
    label = "\ngot: " + ".".repeat(if turn.is_far { 40 } else { 0 })
    piece = secret[printed[writer]..].first_bytes(turn.size)
    lines.push((label, piece))
    printed[writer] = (printed[writer] + piece.size) % secret.size
    waited[writer] = 0
    for each in 0..3 {
      if printed[each] > 0 { waited[each] += label.size + piece.size }
    }
  }

  lines
}

// The last letters of the second come earlier in it too, and the third has its start inside it.
const interleaved_secrets: List<Text> = [
  "ABCDEFGHIJKLMNOPQ", "STREETRELEASE1000", "ABCDEFABCDGHIBCDE",
]

test "every piece of every copy is masked, however they're interleaved" (turns: List<Turn>) {
  secret = each(interleaved_secrets)
  lines = interleaved(secret, turns)
  output = lines.map(((label, piece)) => label + piece).join("")
  expect hidden(secret, [output, "\nok"])
    == lines.map(((label, _)) => "{label}********").join("") + "\nok"
}

test "no copy shows when pieces of different ones are side by side" (turns: List<Turn>) {
  secret = interleaved_secrets[0]
  gap = each("\n", ",")
  lines = interleaved(secret, turns)
  output = lines.map(((label, piece)) => if label.has('.') { label + piece } else { gap + piece })
  shown = hidden(secret, [output.join(""), "\nok"])
  expect not shown.bytes.any(byte => secret.has(byte))
  expect shown.count("got") == output.join("").count("got")
}

test "two copies are masked when their nearest pieces make a whole one" {
  (first, last) = each(("blue", "Xk39fjq2"), ("correct horse", "42"))
  gap = "u".repeat(240)
  expect hidden(first + last, ["<", first, gap, first, "\n", last, gap, last, ">"])
    == "<********{gap}********{gap}********>"
}
