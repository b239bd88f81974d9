// These tests run the real main on a simulated machine.
import file_details
import io
import sim
import server/scenarios {
  CommandResult, check_all_or_nothing, check_concurrent, main_host, read_file, read_file_bytes,
  run_command, write_file,
}
import ./samples { data_of, example_stream, example_tracks, track }
import ./tracks { Track }

pub const example_report = """
  startup delay: 0.005000 s (5 packets)
  stream: 0.010000 s (10 packets) at 1504000 bit/s, 10.0% padding
  track  frames  bytes  buffer  fullest  least margin
  a           3    750     300      300    0.000000 s
  b           1      0       9        0    0.007000 s

  """

pub const example_files: List<Text> = ["a.data", "a.frames", "b.data", "b.frames"]

// Returns the text of a track's .frames file. It shares no code with split, whose lists it checks.
pub fn list_of(original: Track) -> Text {
  var list = "buffer {original.buffer}\n"
  for frame in original.frames {
    list.add("{frame.size} {frame.due / 1_000_000}.{(frame.due % 1_000_000).zero_pad(6)}\n")
  }

  list
}

// Runs a scene on a machine that has just these tracks, in the folder "in", and these other files.
pub fn with_tracks(all: [Track], others: [(Str, [u8])] = [], scene: fn()) {
  var owned = List<(Text, List<u8>)>()
  for number, original in all {
    owned.push(("in/{original.name}.frames", list_of(original).into_bytes()))
    owned.push(("in/{original.name}.data", data_of(all, number)))
  }

  var files = List<(Str, [u8])>()
  files.extend(others)
  for (path, contents) in owned { files.push((path, contents)) }
  scenarios.run(main, autostart: false, files: files, scene)
}

// Runs a scene with the example's tracks, and their stream in the file "good".
pub fn with_example(scene: fn()) {
  stream = example_stream()
  others: [(Str, [u8])] = [("good", stream), ("in/notes.txt", "Other files are ignored.")]
  with_tracks(example_tracks(), others, scene)
}

pub fn complaint(exit_code: Int, message: Str) -> CommandResult {
  CommandResult { exit_code, stderr: "weave: {message}\n" }
}

test "check reports on a file, or on standard input" with scenarios {
  with_example(() => {
    expect run_command("check good") == CommandResult { stdout: example_report }
    expect run_command("check -", input: example_stream())
      == CommandResult { stdout: example_report }
  })
}

test "check says where a stream goes wrong" with scenarios {
  with_example(() => {
    var stream = example_stream()
    expect run_command("check -", input: stream[..1800])
      == complaint(1, "at byte 1692: the stream ends before frame 3 of a is complete")
    stream[1000] ^= 1
    expect run_command("check -", input: stream)
      == complaint(1, "at byte 940: the packet's checksum is wrong")
    expect run_command("check -") == complaint(1, "this isn't a woven stream")
    expect run_command("check nothing") == complaint(2, "nothing: no such file or folder")
  })
}

test "join writes the stream, and reports the startup delay" with scenarios {
  with_example(() => {
    options = each(
      "--rate 1504k",
      "-r 1.504M --max-delay 5ms",
      "-r 1504k --max-delay 78188h",
      "-r 1504k --margin 0",
    )
    expect run_command("join in -o out {options}") == CommandResult { stdout: example_report }
    expect read_file_bytes("out") == example_stream()
  })
}

// Returns the options that pack just the tracks which are packed here.
pub fn pack_options(all: [Track]) -> Text {
  all.filter(original => original.is_packed).map(original => " --pack {original.name}").join("")
}

test "join reads a list that begins with a byte-order mark" with scenarios {
  report = """
    startup delay: 0.070500 s (3 packets)
    stream: 0.070500 s (3 packets) at 64000 bit/s, 0.0% padding
    track  frames  bytes  buffer  fullest  least margin
    a           1      3      10        3    0.000000 s

    """

  with_tracks([], () => {
    contents = each("xxx", "\u{feff}")  // In a .data file, a mark is three bytes like any others.
    write_file("in/a.frames", "\u{feff}buffer 10\n3 0\n")
    write_file("in/a.data", contents)
    expect run_command("join in -r 64000 -o out") == CommandResult { stdout: report }
    expect run_command("split out -o back").exit_code == 0
    expect read_file_bytes("back/a.frames") == "buffer 10\n3 0.000000\n".bytes
    expect read_file_bytes("back/a.data") == contents.bytes
  })
}

test "join refuses a folder whose files don't agree" with scenarios {
  (file, contents, message) = each(
    ("in/b.data", "x", "b.data has 1 bytes, but its frames add up to 0"),
    ("in/b.frames", "buffer 9\n1 0", "b.data has 0 bytes, but its frames add up to 1"),
    ("in/b.frames", "0 0", "b.frames, line 1: expected \"buffer BYTES\" before any frames"),
    (
      "in/b.frames",
      "buffer 10\n\u{feff}3 0\n",
      "b.frames, line 2: {tracks.Mistake.bad_size.message}",
    ),
    ("in/c.data", "", "c.data has no c.frames to list its frames"),
    ("in/c.frames", "buffer 0", "in/c.data: no such file or folder"),
    ("in/.frames", "", ".frames: {tracks.name_rule}"),
  )

  with_example(() => {
    write_file(file, contents)
    expect run_command("join in -o out -r 2M") == complaint(2, message)
    expect read_file_bytes("out") is none
  })
}

fn needs_small_letters(file: Str) -> CommandResult {
  complaint(2, "{file}: the endings .frames and .data have to be in small letters")
}

test "join doesn't leave out a track whose files' endings are in capitals" with scenarios {
  with_tracks([track("picture", 100, [(10, 0)])], () => {
    write_file("in/sound.FRAMES", "buffer 10\n3 0\n")
    write_file("in/sound.DATA", "xxx")
    expect run_command("join in --rate 64000 --out out") == needs_small_letters("sound.DATA")
    expect read_file_bytes("out") is none
  })
}

// Puts in capitals the letters whose bits are set.
fn with_capitals(word: Str, bits: u8) -> Text {
  var spelled = ""
  for at, letter in word.char_list() {
    spelled.add(if ((bits >> at) & 1) == 1 { "{letter}".upper_ascii() } else { "{letter}" })
  }

  spelled
}

test "however its endings are spelled, a track is woven or the folder is refused" with scenarios {
  name = each("sound", "Sound.DATA")
  list = "{name}.{with_capitals("frames", u8(each(0..64)))}"
  data = "{name}.{with_capitals("data", u8(each(0..16)))}"
  with_tracks([track("picture", 100, [(10, 0)])], () => {
    for other in ["NOTES.TXT", "DATA", "a.DATA.bak", "METADATA"] { write_file("in/{other}", "") }
    write_file("in/{list}", "buffer 10\n3 0\n")
    write_file("in/{data}", "xxx")
    outcome = run_command("join in -r 64k -o out")
    misspelled = [list, data].filter(file => file != "{name}.frames" and file != "{name}.data")
    if misspelled.min() is some(first) {
      expect outcome == needs_small_letters(first) and read_file_bytes("out") is none
    } else {
      expect outcome.exit_code == 0 and outcome.stdout.contains("\n{name} ")
    }
  })
}

test "an ending in capitals is reported before any other mistake in the folder" with scenarios {
  (file, contents) = each(("a.frames", "buffer 1\n2 0"), ("a.frames", "?"), ("b.data", ""))
  with_tracks([track("a", 9, [(2, 0)])], () => {
    write_file("in/{file}", contents)
    write_file("in/z.Data", "")
    expect run_command("join in -r 64k -o out") == needs_small_letters("z.Data")
  })
}

test "join says what's wrong with a track's name" with scenarios {
  (name, reason) = each(
    ("a\\b", "backslash"),
    ("caf\u{10fee9}", "UTF-8"),  // This is how a listing spells the lone byte 0xe9.
    ("a\u{200f}", "direction mark"),
  )

  with_example(() => {
    write_file("in/{name}.frames", "buffer 0")
    outcome = run_command("join in -o out -r 2M")
    expect outcome.exit_code == 2 and outcome.stderr.contains(reason)
  })
}

test "join refuses wrong options" with scenarios {
  with_example(() => {
    expect run_command("join in -r 2M -o in/a.{each("data", "frames")}")
      == complaint(2, "--out is one of the inputs")
    expect run_command("join in -o out -r 0")
      == complaint(2, "--rate has to be from 1 to 4294967295, as in 64k or 1.5M")
    expect run_command("join in -o out -r 2M --max-delay=-1us") == complaint(
      2,
      "--max-delay has to be a length of time, such as 250ms, 30s or 1h30m (see --help)",
    )
    expect run_command("join in -o out -r 2M --max-size={each("0", "-1", "1.5", "1000000001G")}")
      == complaint(
        2,
        "--max-size has to be a whole number from 1 to 1000000000G, as in 2068 or 1.5M",
      )
    expect run_command("join . -o out -r 2M")
      == complaint(2, "expected from 1 to 255 .frames files, but found 0")
  })
}

test "whatever fails, join leaves the old stream or the new one" with scenarios {
  with_example(() => check_all_or_nothing("join in -r 2M -o good", reads: ["check good"]))
}

test "join beside another command acts as if one ran after the other" with scenarios {
  other = each("check good", "join in -r 3M -o good")
  with_example(() => check_concurrent("join in -r 2M -o good", other))
}

test "join doesn't weave a track's old list with its new data" with scenarios {
  (old_track, new_track) = (track("a", 9, [(2, 1), (2, 1)]), track("a", 9, [(4, 2)]))
  with_tracks([old_track], () => {
    write_file("next/a.frames", list_of(new_track))
    write_file("next/a.data", "WXYZ")
    operation = each(1..=60)
    (joined, replaced) = sim.pause_at_file_operation(
      operation,
      1m,
      () => run_command("join in -r 2M -o out"),
      _ => main_host().run_function(() => {
        io.rename("next/a.frames", "in/a.frames")
        io.rename("next/a.data", "in/a.data")
      }),
    )
    if operation == 60 { expect replaced is none }  // So no operation was left out.

    if joined.exit_code == 0 {
      expect run_command("split out -o back").exit_code == 0
      expect read_file("back/a.frames")
        == list_of(if read_file("back/a.data") == "WXYZ" { new_track } else { old_track })
    } else {
      expect joined.exit_code == 2 and read_file_bytes("out") is none
    }
  })
}

// What someone else may do to a file in the folder "in". The folder "next" has a new version of it.
type Change = replace | edit_in_place | remove | remake_with_same_time | swap_folder

fn make_change(change: Change, name: Str) {
  (path, next): (Path, Path) = ("in/{name}", "next/{name}")
  match change {
    :replace => io.rename(next, path)
    :edit_in_place => io.open_to_write(path).write_at(0, io.read(next))
    :remove => io.remove(path)
    :remake_with_same_time => {
      time = (io.stat(path) else panic("it's missing")).modified
      io.remove(path)
      io.save(path, io.read(next))
      file_details.set_times(path, time, time)
    }
    :swap_folder => {
      io.rename("in", "previous")
      io.rename("next", "in")
    }
  }
}

test "whenever a file changes before join saves, it weaves the new tracks or refuses them"
    with scenarios {
  (change, name) = (each(Change.all), each(example_files))
  with_tracks([track("a", 9, [(1, 1), (3, 1)]), track("b", 9, [(2, 1)])], () => {
    // Each file keeps its size, and there's one more track.
    for newer in [track("a", 9, [(3, 2), (1, 2)]), track("b", 9, [(2, 2)]), track("c", 9, [])] {
      write_file("next/{newer.name}.frames", list_of(newer))
      write_file("next/{newer.name}.data", "x".repeat(newer.frames.sum(frame => Int(frame.size))))
    }

    expect run_command("join in -r 2M -o before").exit_code == 0
    write_file("saved/out", "mine")
    operation = each(1..=60)
    (joined, was_saving) = sim.pause_at_file_operation(
      operation,
      1m,
      () => run_command("join in -r 2M -o saved/out"),
      _ => main_host().run_function(() => {
        make_change(change, name)
        io.list_names("saved") != ["out"] or io.read("saved/out") != "mine".bytes
      }),
    )
    if operation == 60 { expect was_saving is none }  // So no operation was left out.

    if joined.exit_code != 0 {
      culprit = if change is :swap_folder { "weave: in" } else { name }
      expect joined.exit_code == 2 and joined.stderr.contains(culprit)
      expect read_file("saved/out") == "mine"
    } else if read_file_bytes("saved/out") == read_file_bytes("before") {
      expect was_saving != false
    } else {
      expect run_command("join in -r 2M -o after") == joined
      expect read_file_bytes("saved/out") == read_file_bytes("after")
    }
  })
}
