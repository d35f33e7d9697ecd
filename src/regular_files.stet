// Reads the files that an operator can replace.
import io

// Returns a file's contents, and its stat from just before, which an edit during the read makes out
// of date.
pub fn read(path: Path) -> (io.Stat, List<u8>) {
  // Reading a pipe or a device may never end, and all other work would stop with it.
  claim before io.read(from, _) {
    last io.stat(from) returned some(stat) and stat.kind is :file
  }

  stat = io.stat(path) else fail io.error(path, :missing)
  if stat.kind is :folder { fail io.error(path, :is_folder) }
  if stat.kind is not :file { fail io.error(path, :not_file) }
  (stat, io.read(path))
}
