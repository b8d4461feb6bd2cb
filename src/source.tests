const me = 1000

test "a file or a pipe has to be mine or root's, and closed to others" {
  kind = each(system.FileKind.file, :pipe)
  expect refusal(kind, each(0o600, 0o400), each(me, 0), me) is none
  expect refusal(kind, each(0o640, 0o604, 0o620, 0o602, 0o610, 0o601), me, me) == :not_private
  expect refusal(kind, 0o600, me + 1, me) == :not_private
}

expect refusal(:char_device, 0o600, me, me) == :not_a_pipe_or_file
