// These tests run the real main on a simulated machine.
import server/scenarios {
  CommandResult, check_all_or_nothing, check_concurrent, read_file_bytes, run_command,
}
import ./samples { data_of, example_stream, example_tracks }
import ./tracks { Track }

pub const example_report = """
  startup delay: 0.005000 s (5 packets)
  stream: 0.010000 s (10 packets) at 1504000 bit/s, 10.0% padding
  track  frames  bytes  buffer  fullest  least margin
  a           3    750     300      300    0.000000 s
  b           1      0       9        0    0.007000 s

  """

pub const example_files: List<Text> = ["a.data", "a.frames", "b.data", "b.frames"]

// Returns the text of a track's .frames file. It shares no code with split, whose lists it checks.
pub fn list_of(original: Track) -> Text {
  var list = "buffer {original.buffer}\n"
  for frame in original.frames {
    list.add("{frame.size} {frame.due / 1_000_000}.{(frame.due % 1_000_000).zero_pad(6)}\n")
  }

  list
}

// Runs a scene on a machine that has just these tracks, in the folder "in", and these other files.
pub fn with_tracks(all: [Track], others: [(Str, [u8])] = [], scene: fn()) {
  var owned = List<(Text, List<u8>)>()
  for number, original in all {
    owned.push(("in/{original.name}.frames", list_of(original).into_bytes()))
    owned.push(("in/{original.name}.data", data_of(all, number)))
  }

  var files = List<(Str, [u8])>()
  files.extend(others)
  for (path, contents) in owned { files.push((path, contents)) }
  scenarios.run(main, autostart: false, files: files, scene)
}

// Runs a scene with the example's tracks, and their stream in the file "good".
pub fn with_example(scene: fn()) {
  stream = example_stream()
  others: [(Str, [u8])] = [("good", stream), ("in/notes.txt", "Other files are ignored.")]
  with_tracks(example_tracks(), others, scene)
}

pub fn complaint(exit_code: Int, message: Str) -> CommandResult {
  CommandResult { exit_code, stderr: "weave: {message}\n" }
}

test "check reports on a file, or on standard input" with scenarios {
  with_example(() => {
    expect run_command("check good") == CommandResult { stdout: example_report }
    expect run_command("check -", input: example_stream())
      == CommandResult { stdout: example_report }
  })
}

test "check says where a stream goes wrong" with scenarios {
  with_example(() => {
    var stream = example_stream()
    expect run_command("check -", input: stream[..1800])
      == complaint(1, "at byte 1692: the stream ends before frame 3 of a is complete")
    stream[1000] ^= 1
    expect run_command("check -", input: stream)
      == complaint(1, "at byte 940: the packet's checksum is wrong")
    expect run_command("check -") == complaint(1, "this isn't a woven stream")
    expect run_command("check nothing") == complaint(2, "nothing: no such file or folder")
  })
}

test "join writes the stream, and reports the startup delay" with scenarios {
  with_example(() => {
    options = each(
      "--rate 1504k",
      "-r 1.504M --max-delay 5ms",
      "-r 1504k --max-delay 78188h",
      "-r 1504k --margin 0",
    )
    expect run_command("join in -o out {options}") == CommandResult { stdout: example_report }
    expect read_file_bytes("out") == example_stream()
  })
}

// Returns the options that pack just the tracks which are packed here.
pub fn pack_options(all: [Track]) -> Text {
  all.filter(original => original.is_packed).map(original => " --pack {original.name}").join("")
}

test "join refuses wrong options" with scenarios {
  with_example(() => {
    expect run_command("join in -r 2M -o in/a.{each("data", "frames")}")
      == complaint(2, "--out is one of the inputs")
    expect run_command("join in -o out -r 0")
      == complaint(2, "--rate has to be from 1 to 4294967295, as in 64k or 1.5M")
    expect run_command("join in -o out -r 2M --max-delay=-1us") == complaint(
      2,
      "--max-delay has to be a length of time, such as 250ms, 30s or 1h30m (see --help)",
    )
    expect run_command("join in -o out -r 2M --max-size={each("0", "-1", "1.5", "1000000001G")}")
      == complaint(
        2,
        "--max-size has to be a whole number from 1 to 1000000000G, as in 2068 or 1.5M",
      )
    expect run_command("join . -o out -r 2M")
      == complaint(2, "expected from 1 to 255 .frames files, but found 0")
  })
}

test "whatever fails, join leaves the old stream or the new one" with scenarios {
  with_example(() => check_all_or_nothing("join in -r 2M -o good", reads: ["check good"]))
}

test "join beside another command acts as if one ran after the other" with scenarios {
  other = each("check good", "join in -r 3M -o good")
  with_example(() => check_concurrent("join in -r 2M -o good", other))
}
