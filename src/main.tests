// These tests run the real main on a simulated machine.
import file_details
import io
import sim
import server/scenarios {
  CommandResult, check_all_or_nothing, check_concurrent, main_host, read_file, read_file_bytes,
  run_command, write_file,
}
import ./checker { Checker }
import ./decimals
import ./samples {
  Sample, SmallRate, data_of, example_stream, example_tracks, some_packed, track, woven,
}
import ./tracks { Track }

pub const example_report = """
  startup delay: 0.005000 s (5 packets)
  stream: 0.010000 s (10 packets) at 1504000 bit/s, 10.0% padding
  track  frames  bytes  buffer  fullest  least margin
  a           3    750     300      300    0.000000 s
  b           1      0       9        0    0.007000 s

  """

pub const example_files: List<Text> = ["a.data", "a.frames", "b.data", "b.frames"]

// Returns the text of a track's .frames file. It shares no code with split, whose lists it checks.
pub fn list_of(original: Track) -> Text {
  var list = "buffer {original.buffer}\n"
  for frame in original.frames {
    list.add("{frame.size} {frame.due / 1_000_000}.{(frame.due % 1_000_000).zero_pad(6)}\n")
  }

  list
}

// Runs a scene on a machine that has just these tracks, in the folder "in", and these other files.
pub fn with_tracks(all: [Track], others: [(Str, [u8])] = [], scene: fn()) {
  var owned = List<(Text, List<u8>)>()
  for number, original in all {
    owned.push(("in/{original.name}.frames", list_of(original).into_bytes()))
    owned.push(("in/{original.name}.data", data_of(all, number)))
  }

  var files = List<(Str, [u8])>()
  files.extend(others)
  for (path, contents) in owned { files.push((path, contents)) }
  scenarios.run(main, autostart: false, files: files, scene)
}

// Runs a scene with the example's tracks, and their stream in the file "good".
pub fn with_example(scene: fn()) {
  stream = example_stream()
  others: [(Str, [u8])] = [("good", stream), ("in/notes.txt", "Other files are ignored.")]
  with_tracks(example_tracks(), others, scene)
}

pub fn complaint(exit_code: Int, message: Str) -> CommandResult {
  CommandResult { exit_code, stderr: "weave: {message}\n" }
}

test "check reports on a file, or on standard input" with scenarios {
  with_example(() => {
    expect run_command("check good") == CommandResult { stdout: example_report }
    expect run_command("check -", input: example_stream())
      == CommandResult { stdout: example_report }
  })
}

test "check says where a stream goes wrong" with scenarios {
  with_example(() => {
    var stream = example_stream()
    expect run_command("check -", input: stream[..1800])
      == complaint(1, "at byte 1692: the stream ends before frame 3 of a is complete")
    stream[1000] ^= 1
    expect run_command("check -", input: stream)
      == complaint(1, "at byte 940: the packet's checksum is wrong")
    expect run_command("check -") == complaint(1, "this isn't a woven stream")
    expect run_command("check nothing") == complaint(2, "nothing: no such file or folder")
  })
}

test "join writes the stream, and reports the startup delay" with scenarios {
  with_example(() => {
    options = each(
      "--rate 1504k",
      "-r 1.504M --max-delay 5ms",
      "-r 1504k --max-delay 78188h",
      "-r 1504k --margin 0",
    )
    expect run_command("join in -o out {options}") == CommandResult { stdout: example_report }
    expect read_file_bytes("out") == example_stream()
  })
}

// Returns the options that pack just the tracks which are packed here.
pub fn pack_options(all: [Track]) -> Text {
  all.filter(original => original.is_packed).map(original => " --pack {original.name}").join("")
}

test "join writes a stream of just --max-size, and names the last packet's frame in a larger one"
    with scenarios {
  with_tracks([track("a", 10, [(10, 10_000), (10, 12_000)]), track("b", 10, [(4, 20_000)])], () => {
    expect run_command("join in -r 1504 -o out --max-size 2067") == complaint(
      2,
      "the stream would be 2068 bytes, and --max-size allows 2067. "
        + "It ends with frame 2 of a, due at 12.000000 s.",
    )
    expect read_file_bytes("out") is none

    report = """
      startup delay: 0.000000 s (0 packets)
      stream: 11.000000 s (11 packets) at 1504 bit/s, 45.5% padding
      track  frames  bytes  buffer  fullest  least margin
      a           2     20      10       10    1.000000 s
      b           1      4      10        4   15.000000 s

      """
    expect run_command("join in -r 1504 -o out --max-size 2.068k")
      == CommandResult { stdout: report }
    expect read_file_bytes("out")?.size == 2068
  })
}

// Returns how a refusal ends, going by what the checker reads in a stream's last packet.
fn ending_of(stream: [u8], all: [Track]) -> Text {
  var player = Checker.new(), complete = List.filled(all.size, 0), ending = ""
  player.feed(stream, event => {
    if event is :piece(piece) and piece.is_last {
      complete[piece.track] += 1
      ending = " It ends with frame {complete[piece.track]} of {all[piece.track].name}, "
        + "due at {decimals.seconds(piece.frame.due)} s."
    }
  })

  ending
}

test "a refusal describes the stream that its size allows" (samples: List<Sample>, rate: SmallRate)
    with scenarios {
  all = some_packed(samples, each(false, true)) + [track("without frames", 0, [])]
  join = "join in -r {rate} -o out{pack_options(all)}"
  stream = woven(all, rate) catch _ { return }
  with_tracks(all, () => {
    write_file("out", "mine")
    expect run_command("{join} --max-size {stream.size - 1}") == complaint(
      2,
      "the stream would be {stream.size} bytes, and --max-size allows {stream.size - 1}."
        + ending_of(stream, all),
    )
    expect read_file("out") == "mine"
    expect run_command("{join} --max-size {stream.size}").exit_code == 0
    expect read_file_bytes("out") == stream
  })
}

test "the header counts toward --max-size, even if there are no frames" with scenarios {
  with_tracks([track("a", 9, []), track("b", 9, [])], () => {
    expect run_command("join in -r 2M -o out --max-size 563")
      == complaint(2, "the stream would be 564 bytes, and --max-size allows 563.")
  })
}

test "tracks that can't be scheduled are refused for that, and not for their size" with scenarios {
  with_example(() => {
    command = "join in -o out {each("-r 1503999", "-r 1504k --max-delay 4999us")}"
    refusal = run_command(command)
    expect refusal.exit_code == 1 and run_command("{command} --max-size 1") == refusal
  })
}

test "join packs the tracks that it's told to, and says what that saved" with scenarios {
  sound = track("sound", 400, List.filled_by(24, n => (u32(50), 500 * n)))
  report = """
    startup delay: 4.000000 s (4 packets)
    stream: 13.000000 s (13 packets) at 1504 bit/s, 0.0% padding
    track  frames  bytes  buffer  fullest  least margin
    sound      24   1200     400      400    0.000000 s
    words       2     10      20        5    1.000000 s
    packed sound: 8 packets instead of 24

    """

  with_tracks([sound, track("words", 20, [(5, 4000), (5, 9000)])], () => {
    expect run_command("join in -r 1504 -o out --pack sound") == CommandResult { stdout: report }
    expect run_command("split out -o back") == CommandResult { stdout: report }
    for name in ["sound.frames", "sound.data", "words.frames", "words.data"] {
      expect read_file_bytes("back/{name}") is some(bytes) and read_file_bytes("in/{name}") == bytes
    }
  })
}

test "packed tracks are reported in the table's order, once each" with scenarios {
  all = [
    track("a", 1000, [(162, 10_000), (0, 11_000)]),
    track("b", 1000, [(163, 10_000), (0, 11_000)]),
    track("c", 1000, [(162, 10_000), (183, 11_000)]),
    track("d", 0, []),
  ]

  report = """
    startup delay: 0.000000 s (0 packets)
    stream: 10.000000 s (10 packets) at 1504 bit/s, 0.0% padding
    track  frames  bytes  buffer  fullest  least margin
    a           2    162    1000      162    4.000000 s
    b           2    163    1000      163    2.000000 s
    c           2    345    1000      345    1.000000 s
    d           0      0       0        0             -
    packed a: 1 packet instead of 2
    packed b: 2 packets instead of 2
    packed c: 2 packets instead of 3
    packed d: 0 packets instead of 0

    """

  with_tracks(all, () => {
    expect run_command("join in -r 1504 -o out --pack d --pack c --pack b --pack a --pack a")
      == CommandResult { stdout: report }
  })
}

test "a frame doesn't share a packet if the buffer is a byte too small for that" with scenarios {
  all = [
    track("a", 230, [(173, 5000), (27, 5000), (30, 8000)]),
    track("b", 229, [(173, 6000), (27, 6000), (30, 8000)]),
  ]

  report = """
    startup delay: 1.000000 s (1 packet)
    stream: 8.000000 s (8 packets) at 1504 bit/s, 0.0% padding
    track  frames  bytes  buffer  fullest  least margin
    a           3    230     230      230    1.000000 s
    b           3    230     229      200    0.000000 s
    packed a: 2 packets instead of 3
    packed b: 3 packets instead of 3

    """

  with_tracks(all, () => {
    expect run_command("join in -r 1504 -o out --pack a --pack b")
      == CommandResult { stdout: report }
  })
}

test "a refusal for size names the last of the frames that share the last packet" with scenarios {
  with_tracks([track("a", 100, [(10, 5000), (10, 6000), (10, 7000)])], () => {
    expect run_command("join in -o out --pack a -r 1504 --max-size 563") == complaint(
      2,
      "the stream would be 564 bytes, and --max-size allows 563. "
        + "It ends with frame 3 of a, due at 7.000000 s.",
    )
  })
}

test "--pack has to name a track, even one that couldn't be scheduled" with scenarios {
  name = each("suond", "Sound", "sound.frames", "")
  with_tracks([track("sound", 10, [(11, 0)])], () => {
    expect run_command("join in -r 64000 -o out --pack sound --pack={name}")
      == complaint(2, "--pack has to name a track, and none is named \"{name}\"")
  })
}

test "a stream has version 2 just if a track is packed, even one with no frames" with scenarios {
  (option, version) = each(("", 1), (" --pack b", 2))
  with_tracks([track("a", 9, [(1, 0)]), track("b", 9, [])], () => {
    expect run_command("join in -r 1504 -o out{option}").exit_code == 0
    expect read_file_bytes("out") is some(stream) and stream[4] == version
  })
}

test "join waits just long enough to give the margin, and check needs no option" with scenarios {
  (margin, delay, least) = each(("2s", 8, 2), ("2000001us", 9, 3))
  report = """
    startup delay: {delay}.000000 s ({delay} packets)
    stream: 8.000000 s (8 packets) at 1504 bit/s, 0.0% padding
    track    frames  bytes  buffer  fullest  least margin
    picture       2    220    1000      220    {least}.000000 s
    sound         2     20     100       20    {least}.500000 s

    """

  picture = track("picture", 1000, [(200, 0), (20, 1000)])
  with_tracks([picture, track("sound", 100, [(10, 500), (10, 6000)])], () => {
    expect run_command("join in -r 1504 -o out --margin {margin}")
      == CommandResult { stdout: report }
    expect run_command("check out") == CommandResult { stdout: report }
  })
}

test "the longest margin needs no delay if the frames are due late enough" with scenarios {
  report = """
    startup delay: 0.000000 s (0 packets)
    stream: 4.000000 s (4 packets) at 1504 bit/s, 0.0% padding
    track  frames  bytes  buffer  fullest   least margin
    a           2     20     100       20  3600.000000 s

    """

  with_tracks([track("a", 100, [(10, 3_603_000), (10, 3_610_000)])], () => {
    expect run_command("join in -r 1504 -o out --margin 1h --max-delay 0s")
      == CommandResult { stdout: report }
  })
}

test "a packed track gets the margin too" with scenarios {
  report = """
    startup delay: 0.188000 s (8 packets)
    stream: 0.164500 s (7 packets) at 64000 bit/s, 0.0% padding
    track    frames  bytes  buffer  fullest  least margin
    picture       1    200    1000      200    0.070500 s
    sound         5    200    1000      200    0.047000 s
    packed sound: 2 packets instead of 5

    """

  sound = track("sound", 1000, List.filled_by(5, n => (u32(40), 20 * n)))
  with_tracks([track("picture", 1000, [(200, 0)]), sound], () => {
    expect run_command("join in -r 64000 -o out --margin 40ms --pack sound")
      == CommandResult { stdout: report }
  })
}

test "--max-size counts the padding that a margin adds, and its refusal is worded as ever"
    with scenarios {
  with_tracks([track("a", 10, [(10, 0), (10, 5000)])], () => {
    expect run_command("join in -r 1504 -o out --max-size 752").exit_code == 0
    expect run_command("join in -r 1504 -o out --max-size 752 --margin 2s") == complaint(
      2,
      "the stream would be 1128 bytes, and --max-size allows 752. "
        + "It ends with frame 2 of a, due at 5.000000 s.",
    )
  })
}

test "--margin has to be a time from 0 to 1h, and only join takes it" with scenarios {
  with_example(() => {
    expect run_command("join in -r 2M -o out --margin {each("3600000001us", "300000000h")}")
      == complaint(2, "--margin has to be from 0 to 1h, as in 40ms")
    expect run_command("join in -r 2M -o out --margin={each("-1us", "40", "0.5us", "")}")
      == complaint(
        2,
        "--margin has to be a length of time, such as 250ms, 30s or 1h30m (see --help)",
      )
    expect run_command("check good --margin 0s").exit_code == 2
    expect run_command("split good -o back --margin 0s").exit_code == 2
  })
}

test "join reads a list that begins with a byte-order mark" with scenarios {
  report = """
    startup delay: 0.070500 s (3 packets)
    stream: 0.070500 s (3 packets) at 64000 bit/s, 0.0% padding
    track  frames  bytes  buffer  fullest  least margin
    a           1      3      10        3    0.000000 s

    """

  with_tracks([], () => {
    contents = each("xxx", "\u{feff}")  // In a .data file, a mark is three bytes like any others.
    write_file("in/a.frames", "\u{feff}buffer 10\n3 0\n")
    write_file("in/a.data", contents)
    expect run_command("join in -r 64000 -o out") == CommandResult { stdout: report }
    expect run_command("split out -o back").exit_code == 0
    expect read_file_bytes("back/a.frames") == "buffer 10\n3 0.000000\n".bytes
    expect read_file_bytes("back/a.data") == contents.bytes
  })
}

test "join refuses a folder whose files don't agree" with scenarios {
  (file, contents, message) = each(
    ("in/b.data", "x", "b.data has 1 bytes, but its frames add up to 0"),
    ("in/b.frames", "buffer 9\n1 0", "b.data has 0 bytes, but its frames add up to 1"),
    ("in/b.frames", "0 0", "b.frames, line 1: expected \"buffer BYTES\" before any frames"),
    (
      "in/b.frames",
      "buffer 10\n\u{feff}3 0\n",
      "b.frames, line 2: {tracks.Mistake.bad_size.message}",
    ),
    ("in/c.data", "", "c.data has no c.frames to list its frames"),
    ("in/c.frames", "buffer 0", "in/c.data: no such file or folder"),
    ("in/.frames", "", ".frames: {tracks.name_rule}"),
  )

  with_example(() => {
    write_file(file, contents)
    expect run_command("join in -o out -r 2M") == complaint(2, message)
    expect read_file_bytes("out") is none
  })
}

fn needs_small_letters(file: Str) -> CommandResult {
  complaint(2, "{file}: the endings .frames and .data have to be in small letters")
}

test "join doesn't leave out a track whose files' endings are in capitals" with scenarios {
  with_tracks([track("picture", 100, [(10, 0)])], () => {
    write_file("in/sound.FRAMES", "buffer 10\n3 0\n")
    write_file("in/sound.DATA", "xxx")
    expect run_command("join in --rate 64000 --out out") == needs_small_letters("sound.DATA")
    expect read_file_bytes("out") is none
  })
}

// Puts in capitals the letters whose bits are set.
fn with_capitals(word: Str, bits: u8) -> Text {
  var spelled = ""
  for at, letter in word.char_list() {
    spelled.add(if ((bits >> at) & 1) == 1 { "{letter}".upper_ascii() } else { "{letter}" })
  }

  spelled
}

test "however its endings are spelled, a track is woven or the folder is refused" with scenarios {
  name = each("sound", "Sound.DATA")
  list = "{name}.{with_capitals("frames", u8(each(0..64)))}"
  data = "{name}.{with_capitals("data", u8(each(0..16)))}"
  with_tracks([track("picture", 100, [(10, 0)])], () => {
    for other in ["NOTES.TXT", "DATA", "a.DATA.bak", "METADATA"] { write_file("in/{other}", "") }
    write_file("in/{list}", "buffer 10\n3 0\n")
    write_file("in/{data}", "xxx")
    outcome = run_command("join in -r 64k -o out")
    misspelled = [list, data].filter(file => file != "{name}.frames" and file != "{name}.data")
    if misspelled.min() is some(first) {
      expect outcome == needs_small_letters(first) and read_file_bytes("out") is none
    } else {
      expect outcome.exit_code == 0 and outcome.stdout.contains("\n{name} ")
    }
  })
}

test "an ending in capitals is reported before any other mistake in the folder" with scenarios {
  (file, contents) = each(("a.frames", "buffer 1\n2 0"), ("a.frames", "?"), ("b.data", ""))
  with_tracks([track("a", 9, [(2, 0)])], () => {
    write_file("in/{file}", contents)
    write_file("in/z.Data", "")
    expect run_command("join in -r 64k -o out") == needs_small_letters("z.Data")
  })
}

test "join says what's wrong with a track's name" with scenarios {
  (name, reason) = each(
    ("a\\b", "backslash"),
    ("caf\u{10fee9}", "UTF-8"),  // This is how a listing spells the lone byte 0xe9.
    ("a\u{200f}", "direction mark"),
  )

  with_example(() => {
    write_file("in/{name}.frames", "buffer 0")
    outcome = run_command("join in -o out -r 2M")
    expect outcome.exit_code == 2 and outcome.stderr.contains(reason)
  })
}

test "join refuses wrong options" with scenarios {
  with_example(() => {
    expect run_command("join in -r 2M -o in/a.{each("data", "frames")}")
      == complaint(2, "--out is one of the inputs")
    expect run_command("join in -o out -r 0")
      == complaint(2, "--rate has to be from 1 to 4294967295, as in 64k or 1.5M")
    expect run_command("join in -o out -r 2M --max-delay=-1us") == complaint(
      2,
      "--max-delay has to be a length of time, such as 250ms, 30s or 1h30m (see --help)",
    )
    expect run_command("join in -o out -r 2M --max-size={each("0", "-1", "1.5", "1000000001G")}")
      == complaint(
        2,
        "--max-size has to be a whole number from 1 to 1000000000G, as in 2068 or 1.5M",
      )
    expect run_command("join . -o out -r 2M")
      == complaint(2, "expected from 1 to 255 .frames files, but found 0")
  })
}

test "whatever fails, join leaves the old stream or the new one" with scenarios {
  with_example(() => check_all_or_nothing("join in -r 2M -o good", reads: ["check good"]))
}

test "join beside another command acts as if one ran after the other" with scenarios {
  other = each("check good", "join in -r 3M -o good")
  with_example(() => check_concurrent("join in -r 2M -o good", other))
}

test "join doesn't weave a track's old list with its new data" with scenarios {
  (old_track, new_track) = (track("a", 9, [(2, 1), (2, 1)]), track("a", 9, [(4, 2)]))
  with_tracks([old_track], () => {
    write_file("next/a.frames", list_of(new_track))
    write_file("next/a.data", "WXYZ")
    operation = each(1..=60)
    (joined, replaced) = sim.pause_at_file_operation(
      operation,
      1m,
      () => run_command("join in -r 2M -o out"),
      _ => main_host().run_function(() => {
        io.rename("next/a.frames", "in/a.frames")
        io.rename("next/a.data", "in/a.data")
      }),
    )
    if operation == 60 { expect replaced is none }  // So no operation was left out.

    if joined.exit_code == 0 {
      expect run_command("split out -o back").exit_code == 0
      expect read_file("back/a.frames")
        == list_of(if read_file("back/a.data") == "WXYZ" { new_track } else { old_track })
    } else {
      expect joined.exit_code == 2 and read_file_bytes("out") is none
    }
  })
}

// What someone else may do to a file in the folder "in". The folder "next" has a new version of it.
type Change = replace | edit_in_place | remove | remake_with_same_time | swap_folder

fn make_change(change: Change, name: Str) {
  (path, next): (Path, Path) = ("in/{name}", "next/{name}")
  match change {
    :replace => io.rename(next, path)
    :edit_in_place => io.open_to_write(path).write_at(0, io.read(next))
    :remove => io.remove(path)
    :remake_with_same_time => {
      time = (io.stat(path) else panic("it's missing")).modified
      io.remove(path)
      io.save(path, io.read(next))
      file_details.set_times(path, time, time)
    }
    :swap_folder => {
      io.rename("in", "previous")
      io.rename("next", "in")
    }
  }
}

test "whenever a file changes before join saves, it weaves the new tracks or refuses them"
    with scenarios {
  (change, name) = (each(Change.all), each(example_files))
  with_tracks([track("a", 9, [(1, 1), (3, 1)]), track("b", 9, [(2, 1)])], () => {
    // Each file keeps its size, and there's one more track.
    for newer in [track("a", 9, [(3, 2), (1, 2)]), track("b", 9, [(2, 2)]), track("c", 9, [])] {
      write_file("next/{newer.name}.frames", list_of(newer))
      write_file("next/{newer.name}.data", "x".repeat(newer.frames.sum(frame => Int(frame.size))))
    }

    expect run_command("join in -r 2M -o before").exit_code == 0
    write_file("saved/out", "mine")
    operation = each(1..=60)
    (joined, was_saving) = sim.pause_at_file_operation(
      operation,
      1m,
      () => run_command("join in -r 2M -o saved/out"),
      _ => main_host().run_function(() => {
        make_change(change, name)
        io.list_names("saved") != ["out"] or io.read("saved/out") != "mine".bytes
      }),
    )
    if operation == 60 { expect was_saving is none }  // So no operation was left out.

    if joined.exit_code != 0 {
      culprit = if change is :swap_folder { "weave: in" } else { name }
      expect joined.exit_code == 2 and joined.stderr.contains(culprit)
      expect read_file("saved/out") == "mine"
    } else if read_file_bytes("saved/out") == read_file_bytes("before") {
      expect was_saving != false
    } else {
      expect run_command("join in -r 2M -o after") == joined
      expect read_file_bytes("saved/out") == read_file_bytes("after")
    }
  })
}
