import ./folders { disk_with_a_track }

with Fs, Disk, FileInfo, FileControl = disk_with_a_track()

test "data that shrinks after it's opened is noticed" {
  var (_, sources) = folders.open("in")
  io.open_to_write("in/a.data").resize(2)
  var frame = [u8(0); 3]
  expect sources.read_next(0, edit frame) fails io.Error { reason: :changed, .. }
}

test "data that grows after it's opened is noticed" {
  (_, sources) = folders.open("in")
  sources.fail_if_changed()
  io.open_to_write("in/a.data").add("d")
  expect sources.fail_if_changed() fails io.Error { reason: :changed, .. }
}

test "other files may come and go" {
  (_, sources) = folders.open("in")
  io.save("in/notes.txt", "new")
  sources.fail_if_changed()
}
