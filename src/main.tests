// Sets up a simulated machine for the tests in commands/, which run the real main on it. These
// helpers are here because only main's own test file can name it.

import server/scenarios { CommandResult }
import ./samples { data_of, example_stream, example_tracks }
import ./tracks { Track }

pub const example_report = """
  startup delay: 0.005000 s (5 packets)
  stream: 0.010000 s (10 packets) at 1504000 bit/s, 10.0% padding
  track  frames  bytes  buffer  fullest  least margin
  a           3    750     300      300    0.000000 s
  b           1      0       9        0    0.007000 s

  """

pub const example_files: List<Text> = ["a.data", "a.frames", "b.data", "b.frames"]

// Returns the text of a track's .frames file. It shares no code with split, whose lists it checks.
pub fn list_of(original: Track) -> Text {
  var list = "buffer {original.buffer}\n"
  for frame in original.frames {
    list.add("{frame.size} {frame.due / 1_000_000}.{(frame.due % 1_000_000).zero_pad(6)}\n")
  }

  list
}

// Runs a scene on a machine that has just these tracks, in the folder "in", and these other files.
pub fn with_tracks(all: [Track], others: [(Str, [u8])] = [], scene: fn()) {
  var owned = List<(Text, List<u8>)>()
  for number, original in all {
    owned.push(("in/{original.name}.frames", list_of(original).into_bytes()))
    owned.push(("in/{original.name}.data", data_of(all, number)))
  }

  var files = List<(Str, [u8])>()
  files.extend(others)
  for (path, contents) in owned { files.push((path, contents)) }
  scenarios.run(main, autostart: false, files: files, scene)
}

// Runs a scene with the example's tracks, and their stream in the file "good".
pub fn with_example(scene: fn()) {
  stream = example_stream()
  others: [(Str, [u8])] = [("good", stream), ("in/notes.txt", "Other files are ignored.")]
  with_tracks(example_tracks(), others, scene)
}

pub fn complaint(exit_code: Int, message: Str) -> CommandResult {
  CommandResult { exit_code, stderr: "weave: {message}\n" }
}

// Returns the options that pack just the tracks which are packed here.
pub fn pack_options(all: [Track]) -> Text {
  all.filter(original => original.is_packed).map(original => " --pack {original.name}").join("")
}
