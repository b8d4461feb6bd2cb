// A third copy of this program, which puts its new process group in the terminal's foreground and
// then becomes the command. The leader could only do that once the command was already running.
// handshake.stet has what it tells the leader.
import exec
import ./handshake { NotStarted, own_stream }

// Returns only if the command didn't start.
pub fn run(program: Str, arguments: [Text]) -> NotStarted {
  claim before Exec.replace(_, _) { Exec.reclaim_foreground returned :done }

  terminal = own_stream(:output)
  if Exec.reclaim_foreground(terminal) is :failed(reason) { return :failed("{reason}") }

  command = exec.any_program(program, arguments)
  match exec.replace(command, exec.Start { output: :conn(terminal), error: :same_as_output }) {
    :missing => :not_found
    :denied | :is_folder => :not_runnable
    // A file that's neither a binary nor a #! script is invalid, but so is a loop of links.
    :invalid if program.is_empty() or exists(command) => :not_runnable
    reason => :failed("{reason}")
  }
}

fn exists(command: exec.Command) -> Bool {
  exec.check_exists(command) catch _ { return false }
  true
}
