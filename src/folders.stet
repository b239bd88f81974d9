// Finds the tracks in a folder. Each has NAME.frames, which lists its frames, and NAME.data, which
// has their bytes end to end.

import io
import ./complaints { Unusable }
import ./sources { Sources }
import ./tracks { Name, Track }
import ./watching { Watched }

pub const list_suffix = ".frames"
pub const data_suffix = ".data"

pub fn has_track_suffix(file: Str) -> Bool {
  file.ends_with(list_suffix) or file.ends_with(data_suffix)
}

// Returns a folder's tracks, in order of their lists' names, and opens their data.
pub fn open(folder: Path) -> (List<Track>, Sources) {
  var all = List<Track>()
  var sources = Sources(watching.open_folder(folder))
  for name in track_names(folder) {
    list = watching.open_file("{folder}/{name}{list_suffix}")
    track = tracks.parse(name, list.file.read_all()) catch tracks.BadList(bad) {
      fail Unusable { message: "{name}{list_suffix}, line {bad.line}: {bad.mistake.message}" }
    }

    sources.add_track(list, open_data(folder, track))
    all.push(track)
  }

  (all, sources)
}

fn track_names(folder: Path) -> List<Name> {
  files = Set.of(io.list_names(folder))
  for file in files {
    if has_track_suffix(file.lower_ascii()) and not has_track_suffix(file) {
      fail Unusable {
        message: "{file}: the endings {list_suffix} and {data_suffix} have to be in small letters",
      }
    }
  }

  var names = List<Name>()
  for file in files {
    if file.strip_suffix(list_suffix) is some(stem) {
      names.push(Name.of(stem) else fail Unusable { message: "{file}: {tracks.name_rule}" })
    }

    // Otherwise a track would be left out of the stream without a word.
    if file.strip_suffix(data_suffix) is some(stem) and not files.has("{stem}{list_suffix}") {
      fail Unusable { message: "{file} has no {stem}{list_suffix} to list its frames" }
    }
  }

  if not (1 <= names.size <= tracks.max_tracks) {
    fail Unusable {
      message: "expected from 1 to {tracks.max_tracks} {list_suffix} files, but found {names.size}",
    }
  }

  names
}

fn open_data(folder: Path, track: Track) -> Watched {
  path: Path = "{folder}/{track.name}{data_suffix}"
  if io.stat(path) is some(stat) and stat.kind is not :file { fail io.error(path, :not_file) }
  data = watching.open_file(path)
  (size, listed) = (data.stat.size, track.frames.sum(frame => Int(frame.size)))
  if size != listed {
    fail Unusable {
      message: "{track.name}{data_suffix} has {size} bytes, but its frames add up to {listed}",
    }
  }

  data
}
