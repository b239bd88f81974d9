import system { FakeDisk }

fn disk_with_a_track() -> FakeDisk {
  var disk = FakeDisk.new()
  disk.files["in/a.frames"] = copy "buffer 9\n3 0".bytes
  disk.files["in/a.data"] = copy "abc".bytes
  disk
}

with Fs, Disk, FileInfo, FileControl = disk_with_a_track()

test "data that shrinks after it's opened is noticed" {
  var (_, sources) = open("in")
  io.open_to_write("in/a.data").resize(2)
  var frame = [u8(0); 3]
  expect sources.read_next(0, edit frame) fails io.Error { reason: :changed, .. }
}

test "data that grows after it's opened is noticed" {
  (_, sources) = open("in")
  sources.fail_if_changed()
  io.open_to_write("in/a.data").add("d")
  expect sources.fail_if_changed() fails io.Error { reason: :changed, .. }
}

test "other files may come and go" {
  (_, sources) = open("in")
  io.save("in/notes.txt", "new")
  sources.fail_if_changed()
}

test "a pipe isn't read as a list or as data" {
  path: Path = "in/a.{each("frames", "data")}"
  io.remove(path)
  file_details.make_pipe(path, 0o600)
  expect open("in") fails io.Error { reason: :not_file, .. }
}
