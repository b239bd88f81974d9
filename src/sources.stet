// The open files that join's tracks came from. Their data is read as the stream is written.

import crc
import io
import ./watching { Watched }

// A track's two files, and the CRC-32C of all that's been read of its data.
type Source { list: Watched, data: Watched, reader: io.Reader, checksum: u32 = 0 }

pub type Sources { folder: Watched, by_track: List<Source> }

pub fn Sources.new(take folder: Watched) -> Sources { Sources { folder, by_track: [] } }

pub fn Sources.add_track(edit self, take list: Watched, take data: Watched) {
  reader = data.file.reader()
  @by_track.push(Source { list, data, reader })
}

// Returns whether a path leads to one of the tracks' files.
pub fn Sources.is_input(self, path: Path) -> Bool {
  @by_track.any(
    source => io.is_same_file(path, source.list.path) or io.is_same_file(path, source.data.path)
  )
}

// Fills `into` with a track's next bytes.
pub inline fn Sources.read_next(edit self, track: Size, edit into: [u8]) {
  edit source = @by_track[track]
  if source.reader.buffered().size < into.size { source.refill(into.size) }
  into.copy_from(source.reader.buffered()[..into.size])
  source.reader.skip(into.size)
}

// Bytes go into the checksum as they come from the file, and not as they're handed out, so that it
// shows any that are skipped or repeated.
fn Source.refill(edit self, wanted: Size) {
  left_over = @reader.buffered().size
  buffered = @reader.fill(wanted) catch error {
    @data.fail_if_changed()  // A reader only says that a file which has shrunk is busy.
    fail error
  }

  if buffered < wanted { fail io.error(@data.path, :changed) }
  @checksum = crc.crc32c(@checksum, @reader.buffered()[left_over..])
}

pub fn Sources.checksums(self) -> List<u32> { @by_track.map(source => source.checksum) }

pub fn Sources.fail_if_changed(self) {
  for source in @by_track {
    source.list.fail_if_changed()
    source.data.fail_if_changed()
  }

  // If it was swapped just after it was listed, the files are the new ones but the names are old.
  @folder.fail_if_changed()
}
