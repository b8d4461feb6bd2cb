test "it hides each passphrase by itself, wherever the output is cut" {
  output = "hun ter2, ses\name, hunt"
  cut = each(0..=output.size)
  var backstop = Backstop([copy "hunter2".bytes, copy "sesame".bytes], '*')
  shown = backstop.push(copy output[..cut].bytes) + backstop.finish(copy output[cut..].bytes)
  expect shown == "********, ********, ********".bytes
}
