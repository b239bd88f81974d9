// Notices if a file or a folder has changed since it was opened.

import file_details
import io

// A file or a folder, and how it looked before anything was read from it. It's kept open, or else
// one that replaced it could be given its inode, and pass for it.
pub type Watched { pub readonly path: Path, pub readonly stat: io.Stat, pub readonly file: io.File }

fn Watched.new(path: Path, take file: io.File) -> Watched {
  Watched { path, stat: file.stat(), file }
}

pub fn open_folder(path: Path) -> Watched { Watched(path, io.open(path)) }
pub fn open_file(path: Path) -> Watched { Watched(path, file_details.open_regular_file(path)) }

// A folder only has to be the same one, since other files may come and go, as the output does.
pub fn Watched.fail_if_changed(self) {
  now = io.stat(@path) else fail io.error(@path, :changed)
  is_unchanged = if @stat.kind is :folder { now.is_same_file(@stat) } else { now == @stat }
  if not is_unchanged { fail io.error(@path, :changed) }
}
