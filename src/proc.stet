// Reads what /proc says about a process and its open files.
import io

// Any failure just means that we can't tell, whether the process is gone or is set-uid.
pub fn read(pid: Int, name: Str) -> Text? {
  folder: Path = "/proc/{pid}"
  bytes = io.read(try folder.inside(name)) catch _ { return none }
  bytes.utf8_lossy()
}

// Where the open file that `details` describes is mounted. That's nowhere for an unnamed pipe.
pub fn mount_point(details: Str, mounts: Str) -> Text? {
  mount_id = try field(details, "mnt_id:")
  mount = try mounts.lines().first_where(line => line.starts_with("{mount_id} "))
  try mount.words().get(4)
}

pub fn field(details: Str, label: Str) -> Int? {
  line = try details.lines().first_where(each_line => each_line.starts_with(label))
  line.trim_prefix(label).trim().to_int()
}
