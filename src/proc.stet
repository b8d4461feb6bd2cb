// Reads what /proc says about a process and its open files.
import io

// Any failure just means that we can't tell, whether the process is gone or is set-uid.
pub fn read(pid: Int, name: Str) -> Text? {
  folder: Path = "/proc/{pid}"
  bytes = io.read(try folder.inside(name)) catch _ { return none }
  bytes.utf8_lossy()
}

// `started_at` is in hundredths of a second since boot.
pub data Stat { group: Int, session: Int, threads: Int, started_at: Int }

pub fn stat(pid: Int) -> Stat? { parse_stat(try read(pid, "stat")) }

fn parse_stat(line: Str) -> Stat? {
  // The fields follow the name, which is in parentheses and may have any characters in it.
  (_, some(after_name)) = line.cut_last(')') else return none
  fields = after_name.words().list()
  Stat {
    group: try fields.get(2)?.to_int(),
    session: try fields.get(3)?.to_int(),
    threads: try fields.get(17)?.to_int(),
    started_at: try fields.get(19)?.to_int(),
  }
}

// Where the open file that `details` describes is mounted. That's nowhere for an unnamed pipe.
pub fn mount_point(details: Str, mounts: Str) -> Text? {
  mount_id = try field(details, "mnt_id:")
  mount = try mounts.lines().first_where(line => line.starts_with("{mount_id} "))
  try mount.words().get(4)
}

pub fn field(details: Str, label: Str) -> Int? {
  line = try details.lines().first_where(each_line => each_line.starts_with(label))
  line.trim_prefix(label).trim().to_int()
}
