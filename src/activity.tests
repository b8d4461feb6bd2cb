expect parse_wait("0 0xa 0x7f34 0x1 0x0 0x0 0x0 0x7ffc 0x7f35\n", :x86_64) == :read(10)
expect parse_wait("63 0x3 0x7f34 0x1 0x0 0x0 0x0 0x7ffc 0x7f35\n", :aarch64) == :read(3)
expect parse_wait("230 0x0 0x0 0x7ffd 0x7ffd 0x0 0x0 0x7ffd 0x7fe9\n", :x86_64) == :no_input
expect parse_wait("running\n", :x86_64) == :no_input
expect parse_wait("7 0x7ffd 0x1 0xffff 0x0 0x0 0x0 0x7ffd 0x7fe9\n", :x86_64) == :other
expect parse_wait("", :x86_64) == :other

fn stat_of(session: Int, threads: Int) -> proc.Stat {
  proc.Stat { group: 9, session, threads, started_at: 5150 }
}

expect is_lone_thread_in_session(stat_of(7, 1), 7)
expect not is_lone_thread_in_session(stat_of(7, 2), 7)
expect not is_lone_thread_in_session(stat_of(9, 1), 7)

test "a terminal is told from other devices, and from a socket" {
  mounts = "28 32 0:9 / /dev rw - devtmpfs udev rw\n31 28 0:28 / /dev/pts rw - devpts devpts rw\n"
  (mount_id, inode, expected) = each((31, 3, true), (28, 9, true), (28, 80, false), (3, 9, false))
  details = "pos:\t0\nflags:\t02\nmnt_id:\t{mount_id}\nino:\t{inode}\n"
  expect is_terminal(details, mounts, 9) == expected
}
