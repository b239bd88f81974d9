// Tracks on disk. In a folder, each has NAME.frames, which lists its frames, and NAME.data, which
// has their bytes end to end.

import crc
import file_details
import io
import ./complaints { Unusable }
import ./tracks { Name, Track }

pub const list_suffix = ".frames"
pub const data_suffix = ".data"

pub fn has_track_suffix(file: Str) -> Bool {
  file.ends_with(list_suffix) or file.ends_with(data_suffix)
}

// A file or a folder, and how it looked before anything was read from it. It's kept open, or else
// one that replaced it could be given its inode, and pass for it.
type Watched { path: Path, stat: io.Stat, file: io.File }

fn Watched.new(path: Path, take file: io.File) -> Watched {
  Watched { path, stat: file.stat(), file }
}

fn open_file(path: Path) -> Watched { Watched(path, file_details.open_regular_file(path)) }

// A folder only has to be the same one, since other files may come and go, as the output does.
fn Watched.fail_if_changed(self) {
  now = io.stat(@path) else fail io.error(@path, :changed)
  is_unchanged = if @stat.kind is :folder { now.is_same_file(@stat) } else { now == @stat }
  if not is_unchanged { fail io.error(@path, :changed) }
}

// A track's two files, and the CRC-32C of all that's been read of its data.
type Source { list: Watched, data: Watched, reader: io.Reader, checksum: u32 = 0 }

pub type Sources { folder: Watched, by_track: List<Source> }

// Returns a folder's tracks, in order of their lists' names, and opens their data.
pub fn open(folder: Path) -> (List<Track>, Sources) {
  var all = List<Track>()
  var sources = Sources { folder: Watched(folder, io.open(folder)), by_track: [] }
  for name in track_names(folder) {
    list = open_file("{folder}/{name}{list_suffix}")
    track = tracks.parse(name, list.file.read_all()) catch tracks.BadList(bad) {
      fail Unusable { message: "{name}{list_suffix}, line {bad.line}: {bad.mistake.message}" }
    }

    data = open_data(folder, track)
    reader = data.file.reader()
    sources.by_track.push(Source { list, data, reader })
    all.push(track)
  }

  (all, sources)
}

fn track_names(folder: Path) -> List<Name> {
  files = Set.of(io.list_names(folder))
  for file in files {
    if has_track_suffix(file.lower_ascii()) and not has_track_suffix(file) {
      fail Unusable {
        message: "{file}: the endings {list_suffix} and {data_suffix} have to be in small letters",
      }
    }
  }

  var names = List<Name>()
  for file in files {
    if file.strip_suffix(list_suffix) is some(stem) {
      names.push(Name.of(stem) else fail Unusable { message: "{file}: {tracks.name_rule}" })
    }

    // Otherwise a track would be left out of the stream without a word.
    if file.strip_suffix(data_suffix) is some(stem) and not files.has("{stem}{list_suffix}") {
      fail Unusable { message: "{file} has no {stem}{list_suffix} to list its frames" }
    }
  }

  if not (1 <= names.size <= tracks.max_tracks) {
    fail Unusable {
      message: "expected from 1 to {tracks.max_tracks} {list_suffix} files, but found {names.size}",
    }
  }

  names
}

fn open_data(folder: Path, track: Track) -> Watched {
  path: Path = "{folder}/{track.name}{data_suffix}"
  if io.stat(path) is some(stat) and stat.kind is not :file { fail io.error(path, :not_file) }
  data = open_file(path)
  (size, listed) = (data.stat.size, track.frames.sum(frame => Int(frame.size)))
  if size != listed {
    fail Unusable {
      message: "{track.name}{data_suffix} has {size} bytes, but its frames add up to {listed}",
    }
  }

  data
}

// Fills `into` with a track's next bytes.
pub inline fn Sources.read_next(edit self, track: Size, edit into: [u8]) {
  edit source = @by_track[track]
  if source.reader.buffered().size < into.size { source.refill(into.size) }
  into.copy_from(source.reader.buffered()[..into.size])
  source.reader.skip(into.size)
}

// Bytes go into the checksum as they come from the file, and not as they're handed out, so that it
// shows any that are skipped or repeated.
fn Source.refill(edit self, wanted: Size) {
  left_over = @reader.buffered().size
  buffered = @reader.fill(wanted) catch error {
    @data.fail_if_changed()  // A reader only says that a file which has shrunk is busy.
    fail error
  }

  if buffered < wanted { fail io.error(@data.path, :changed) }
  @checksum = crc.crc32c(@checksum, @reader.buffered()[left_over..])
}

pub fn Sources.checksums(self) -> List<u32> { @by_track.map(source => source.checksum) }

pub fn Sources.fail_if_changed(self) {
  for source in @by_track {
    source.list.fail_if_changed()
    source.data.fail_if_changed()
  }

  // If it was swapped just after it was listed, the files are the new ones but the names are old.
  @folder.fail_if_changed()
}

// Returns whether a path leads to one of the files that the tracks came from.
pub fn is_input(path: Path, folder: Path, all: [Track]) -> Bool {
  all.any(
    track => io.is_same_file(path, "{folder}/{track.name}{list_suffix}")
      or io.is_same_file(path, "{folder}/{track.name}{data_suffix}")
  )
}
