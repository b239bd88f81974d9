import system { FakeDisk }

with Fs, Disk, FileInfo, FileControl = FakeDisk.new()

test "a file that has just been opened meets the condition of the claim on check" {
  io.save("stream", "WEAV")
  input = io.reader_or_stdin("stream")
  expect input.position() == 0 and input.end == system.no_limit
}
