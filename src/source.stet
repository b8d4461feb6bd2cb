// Reads the passphrases from pipes or private files.
import io
import system
import tasks
import unix
import ./passphrase { Passphrase }
import ./proc

pub table Refusal    | message: LogLine {
  not_a_pipe_or_file | "the passphrase has to come from a pipe or a private file"
  not_private        | "the passphrase's file has to be yours, and closed to others (chmod 600)"
  never_came         | "the passphrase didn't arrive in time"
  missing_line       | "there are fewer lines than prompts, and each needs a passphrase"
}

// It's a file or a pipe, it's mine or root's, and its group and others have no permissions on it.
spec fn is_private(kind: system.FileKind, mode: Int, owner: Int, user: Int) -> Bool {
  kind is :file | :pipe and (owner == user or owner == 0) and mode % 64 == 0
}

spec fn is_mine(file: unix.Metadata) -> Bool {
  any Process.user returned me { is_private(file.kind, file.mode, file.user, me) }
}

// Takes the first line of each file if there are several, and otherwise `count` lines of the one
// file, or of standard input.
pub fn read_passphrases(paths: [Path], count: Int, timeout: Duration) -> List<Passphrase> {
  if paths.size <= 1 { return read_lines(paths.first(), count, timeout) }
  paths.flat_map(path => read_lines(path, 1, timeout))
}

// Takes the first lines of the file, or else of standard input. It doesn't wait for a pipe to
// close.
fn read_lines(path: Path?, count: Int, timeout: Duration) -> List<Passphrase> {
  // A file isn't even read unless it's private.
  claim before io.Reader.read_line(_, _) {
    if path is not none or io.open_stdin returned some(_) {
      any FileInfo.stat_of returned :ok(file) { is_mine(file) }
    } else {
      named_stream returned none or any named_stream returned some(file) { is_mine(file) }
    }
  }

  claim if succeeds {
    every found in result {
      any io.Reader.read_line returned some(line) { found.expose() == line }
    }
  }

  var reader = open(path), found = List<Passphrase>()
  for at in 0..count {
    line = next_line(edit reader, timeout)
    if line is none and at > 0 { fail Refusal.missing_line }
    found.push(Passphrase(line else []))
  }

  found
}

fn next_line(edit reader: io.Reader, timeout: Duration) -> List<u8>? {
  max_line_bytes = passphrase.max_bytes + "\r\n".size
  tasks.limit_waits(timeout, () => reader.read_line(max_line_bytes)) catch e {
    match e.reason {
      :too_large => fail passphrase.Problem.too_long
      :busy | :canceled => fail Refusal.never_came
      else => fail e
    }
  }
}

fn open(path: Path?) -> io.Reader {
  if path is some(named) { return private_reader(io.open(named)) }
  if io.open_stdin() is some(file) { return private_reader(file) }

  // What's typed at a terminal would be echoed there.
  if Terminal.is_terminal(:input) { fail Refusal.not_a_pipe_or_file }

  if named_stream() is some(metadata) { require_private(metadata) }
  io.stdin()
}

// Standard input is also a stream if it's a named pipe, or a file that's partly read or is open for
// writing. Others could open those by name. An unnamed pipe is another user's after a sudo.
fn named_stream() -> unix.Metadata? {
  :ok(metadata) = FileInfo.stat(:path("/dev/stdin"), true) else return none
  has_name = match metadata.kind {
    :file => metadata.links > 0
    :pipe => input_mount_point() is not none
    else => false
  }

  if has_name { metadata } else { none }
}

fn input_mount_point() -> Text? {
  pid = Process.pid()
  proc.mount_point(try proc.read(pid, "fdinfo/0"), try proc.read(pid, "mountinfo"))
}

// It checks the open file and not its name, so the file can't be swapped after the check.
fn private_reader(take file: io.File) -> io.Reader {
  metadata = match FileInfo.stat_of(file.handle) {
    :ok(found) => found
    :failed(reason) => fail file.error(reason)
  }

  require_private(metadata)
  file.into_reader()
}

fn require_private(metadata: unix.Metadata) {
  if refusal(metadata.kind, metadata.mode, metadata.user, Process.user()) is some(reason) {
    fail reason
  }
}

fn refusal(kind: system.FileKind, mode: Int, owner: Int, user: Int) -> Refusal? {
  claim if mode >= 0 { (result is none) == is_private(kind, mode, owner, user) }

  if kind is not :file | :pipe { return :not_a_pipe_or_file }

  // Root can read any file anyway, and it's often root that hands a service its secrets.
  if (owner != user and owner != 0) or (mode & 0o077) != 0 { return :not_private }
  none
}
