import file_details
import system { FakeDisk }

// The folder "in" has a track with one frame of three bytes.
pub fn disk_with_a_track() -> FakeDisk {
  var disk = FakeDisk.new()
  disk.files["in/a.frames"] = copy "buffer 9\n3 0".bytes
  disk.files["in/a.data"] = copy "abc".bytes
  disk
}

with Fs, Disk, FileInfo, FileControl = disk_with_a_track()

test "a pipe isn't read as a list or as data" {
  path: Path = "in/a.{each("frames", "data")}"
  io.remove(path)
  file_details.make_pipe(path, 0o600)
  expect open("in") fails io.Error { reason: :not_file, .. }
}
