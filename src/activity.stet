// Asks /proc whether the command is waiting for its terminal, which its output can't tell us.
import io
import unix
import ./proc

// `busy` is running, sleeping, or waiting for a child or a pipe. `unknown` is any other wait, such
// as poll, and any process that has several threads or that the system keeps us from looking at.
pub type Activity = reading | busy | unknown

// The numbers of the system calls that say what a process is waiting for.
table Processor | reads: List<Int> | sleeps_and_waits: List<Int> {
  x86_64        | [0, 19]          | [35, 230, 61, 247]
  aarch64       | [63, 65]         | [101, 115, 260, 95]
}

// What the command and its descendants are doing. One reader is enough to make it `reading`.
pub fn of_command(command: Int, session: Int) -> Activity {
  :ok(machine) = Process.uname(:machine) else return :unknown
  processor = Processor.from_name(machine) else return :unknown

  var overall = Activity.busy, pids: List<Int> = [command]
  while pids.pop() is some(pid) {
    match of_process(pid, session, processor) {
      :reading => return :reading
      :unknown => overall = :unknown
      :busy => {}
    }

    if proc.read(pid, "task/{pid}/children") is some(children) {
      pids.extend(children.words().filter_map(word => word.to_int()))
    } else {
      overall = :unknown
    }
  }

  overall
}

fn of_process(pid: Int, session: Int, processor: Processor) -> Activity {
  stat = proc.stat(pid) else return :unknown
  if not is_lone_thread_in_session(stat, session) { return :unknown }

  call = proc.read(pid, "syscall") else return :unknown
  match parse_wait(call, processor) {
    :no_input => :busy
    :other => :unknown
    :read(descriptor) => of_read(pid, descriptor)
  }
}

// A process in another session has another terminal. A thread that reads may be doing so in the
// background, while the others work.
fn is_lone_thread_in_session(stat: proc.Stat, session: Int) -> Bool {
  stat.session == session and stat.threads == 1
}

type Wait = read(Int) | no_input | other

// The line is "running", or -1 outside any call, or a call's number and its arguments in hex.
fn parse_wait(line: Str, processor: Processor) -> Wait {
  words = line.words().list()
  if words is ["running" | "-1", ..] { return :no_input }
  [first, argument, ..] = words else return :other
  number = first.to_int() else return :other
  if processor.sleeps_and_waits.has(number) { return :no_input }
  if not processor.reads.has(number) { return :other }
  descriptor = argument.trim_prefix("0x").parse_digits(16) else return :other
  :read(descriptor)
}

// Anything but a terminal or a pipe is unknown, since a socket may lead to an agent that reads the
// terminal on the command's behalf.
fn of_read(pid: Int, descriptor: Int) -> Activity {
  if proc.read(pid, "wchan") is some(kernel_function) and kernel_function.contains("pipe") {
    return :busy
  }

  // The links in /proc/PID/fd would name the file, but the runtime doesn't let us read them.
  details = proc.read(pid, "fdinfo/{descriptor}") else return :unknown
  mounts = proc.read(pid, "mountinfo") else return :unknown
  dev_tty = io.stat("/dev/tty") catch _ { none }
  if is_terminal(details, mounts, dev_tty?.inode) { :reading } else { :unknown }
}

// Whether the open file that `details` describes is /dev/tty or is in /dev/pts.
fn is_terminal(details: Str, mounts: Str, dev_tty_inode: Int?) -> Bool {
  match proc.mount_point(details, mounts) {
    some("/dev/pts" | "/dev/tty") => true
    some("/dev") => proc.field(details, "ino:") is some(inode) and inode == dev_tty_inode
    else => false
  }
}
