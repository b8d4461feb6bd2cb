// What the command was running outside its process group, as under setsid or timeout. This program
// adopts those processes as their parents end, so that it can stop them.
import exec
import tasks
import unix
import ./proc

// /proc says when a process started in these.
const nanoseconds_per_tick = 10_000_000

// The children that aren't the command's work, as they were found at a tick since boot.
pub data Bystanders { pids: List<Int>, found_at: Int }

// Call this just before any signal that may end the command. Adopting only starts with the first
// call, so a daemon that the command has already let go of is left alone. So are the children that
// this program started with, such as a shell's `> >(tee log)`.
pub fn find_bystanders(earlier: Bystanders?, session: Int) -> Bystanders {
  _ = Exec.adopt_orphans()
  var pids = adopted()
  if earlier is some(known) {
    pids = pids.filter(pid => known.pids.has(pid) or has_detached(pid, session, known.found_at))
  }

  Bystanders { pids, found_at: Process.read_clock(:since_boot) / nanoseconds_per_tick }
}

// A command that outlives a signal may go on to start daemons. But an older process may only have
// lost its parent to that signal.
fn has_detached(pid: Int, session: Int, since: Int) -> Bool {
  proc.stat(pid) is some(stat) and stat.started_at > since and stat.session != session
}

// Until an orphan that has ended is reaped, it looks alive to whoever is waiting for it.
pub fn reap() {
  while Exec.reap() is :exited(_, _) | :killed(_, _) {}
}

// Sends one kind of signal to each orphan once. Those in `group` get theirs with the group.
pub type Sweep { kind: unix.SignalKind, group: Int, spared: List<Int>, signaled: Set<Int> = Set() }

pub fn Sweep.new(kind: unix.SignalKind, group: Int, bystanders: Bystanders) -> Sweep {
  Sweep { kind, group, spared: bystanders.pids }
}

// Signals orphans as they come, until it's canceled.
pub fn Sweep.keep_up(edit self) {
  while tasks.sleep(10ms) is :woke { @signal_new() }
}

// Signals orphans, and those that they leave in turn, until none is left or `limit` has passed.
pub fn Sweep.finish(edit self, limit: Duration) {
  tasks.uncanceled(limit, () => {
    // One that ends during a look may leave children that only the next look finds.
    while @targets().size > 0 or @targets().size > 0 {
      @signal_new()
      if tasks.sleep(10ms) is not :woke { break }
    }
  })
}

fn Sweep.signal_new(edit self) {
  claim before Exec.signal_adopted(pid, _) { not (old @spared).has(pid) }

  for pid in @targets() {
    if @signaled.has(pid) or proc.stat(pid)?.group == @group { continue }
    @signaled.add(pid)
    _ = Exec.signal_adopted(pid, @kind)
    _ = Exec.signal_adopted(pid, :cont)
  }
}

fn Sweep.targets(self) -> List<Int> { adopted().filter(pid => not @spared.has(pid)) }

// There are none without /proc.
fn adopted() -> List<Int> {
  if Exec.adopted() is :ok(pids) { pids } else { [] }
}
