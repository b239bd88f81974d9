// Which files join takes for tracks, and which folders it refuses.

import server/scenarios { CommandResult, read_file_bytes, run_command, write_file }
import ../main { complaint, with_example, with_tracks }
import ../samples { track }
import ../tracks

fn needs_small_letters(file: Str) -> CommandResult {
  complaint(2, "{file}: the endings .frames and .data have to be in small letters")
}

// Puts in capitals the letters whose bits are set.
fn with_capitals(word: Str, bits: u8) -> Text {
  var spelled = ""
  for at, letter in word.char_list() {
    spelled.add(if ((bits >> at) & 1) == 1 { "{letter}".upper_ascii() } else { "{letter}" })
  }

  spelled
}

test "join reads a list that begins with a byte-order mark" with scenarios {
  report = """
    startup delay: 0.070500 s (3 packets)
    stream: 0.070500 s (3 packets) at 64000 bit/s, 0.0% padding
    track  frames  bytes  buffer  fullest  least margin
    a           1      3      10        3    0.000000 s

    """

  with_tracks([], () => {
    contents = each("xxx", "\u{feff}")  // In a .data file, a mark is three bytes like any others.
    write_file("in/a.frames", "\u{feff}buffer 10\n3 0\n")
    write_file("in/a.data", contents)
    expect run_command("join in -r 64000 -o out") == CommandResult { stdout: report }
    expect run_command("split out -o back").exit_code == 0
    expect read_file_bytes("back/a.frames") == "buffer 10\n3 0.000000\n".bytes
    expect read_file_bytes("back/a.data") == contents.bytes
  })
}

test "join refuses a folder whose files don't agree" with scenarios {
  (file, contents, message) = each(
    ("in/b.data", "x", "b.data has 1 bytes, but its frames add up to 0"),
    ("in/b.frames", "buffer 9\n1 0", "b.data has 0 bytes, but its frames add up to 1"),
    ("in/a.frames", "buffer 10\n3 0\n", "a.data has 750 bytes, but its frames add up to 3"),
    ("in/b.frames", "0 0", "b.frames, line 1: expected \"buffer BYTES\" before any frames"),
    (
      "in/b.frames",
      "buffer 10\n\u{feff}3 0\n",
      "b.frames, line 2: {tracks.Mistake.bad_size.message}",
    ),
    ("in/c.data", "", "c.data has no c.frames to list its frames"),
    ("in/c.frames", "buffer 0", "in/c.data: no such file or folder"),
    ("in/.frames", "", ".frames: {tracks.name_rule}"),
  )

  with_example(() => {
    write_file(file, contents)
    expect run_command("join in -o out -r 2M") == complaint(2, message)
    expect read_file_bytes("out") is none
  })
}

test "a hidden file counts as a track, and can get the folder refused" with scenarios {
  with_example(() => {
    write_file("in/._a.frames", "attributes\n")
    expect run_command("join in -o out -r 64k")
      == complaint(2, "._a.frames, line 1: expected \"buffer BYTES\" before any frames")
  })
}

test "join doesn't leave out a track whose files' endings are in capitals" with scenarios {
  with_tracks([track("picture", 100, [(10, 0)])], () => {
    write_file("in/sound.FRAMES", "buffer 10\n3 0\n")
    write_file("in/sound.DATA", "xxx")
    expect run_command("join in --rate 64000 --out out") == needs_small_letters("sound.DATA")
    expect read_file_bytes("out") is none
  })
}

test "however its endings are spelled, a track is woven or the folder is refused" with scenarios {
  name = each("sound", "Sound.DATA")
  list = "{name}.{with_capitals("frames", u8(each(0..64)))}"
  data = "{name}.{with_capitals("data", u8(each(0..16)))}"
  with_tracks([track("picture", 100, [(10, 0)])], () => {
    for other in ["NOTES.TXT", "DATA", "a.DATA.bak", "METADATA"] { write_file("in/{other}", "") }
    write_file("in/{list}", "buffer 10\n3 0\n")
    write_file("in/{data}", "xxx")
    outcome = run_command("join in -r 64k -o out")
    misspelled = [list, data].filter(file => file != "{name}.frames" and file != "{name}.data")
    if misspelled.min() is some(first) {
      expect outcome == needs_small_letters(first) and read_file_bytes("out") is none
    } else {
      expect outcome.exit_code == 0 and outcome.stdout.contains("\n{name} ")
    }
  })
}

test "an ending in capitals is reported before any other mistake in the folder" with scenarios {
  (file, contents) = each(("a.frames", "buffer 1\n2 0"), ("a.frames", "?"), ("b.data", ""))
  with_tracks([track("a", 9, [(2, 0)])], () => {
    write_file("in/{file}", contents)
    write_file("in/z.Data", "")
    expect run_command("join in -r 64k -o out") == needs_small_letters("z.Data")
  })
}

test "join says what's wrong with a track's name" with scenarios {
  (name, reason) = each(
    ("a\\b", "backslash"),
    ("caf\u{10fee9}", "UTF-8"),  // This is how a listing spells the lone byte 0xe9.
    ("a\u{200f}", "direction mark"),
  )

  with_example(() => {
    write_file("in/{name}.frames", "buffer 0")
    outcome = run_command("join in -o out -r 2M")
    expect outcome.exit_code == 2 and outcome.stderr.contains(reason)
  })
}
