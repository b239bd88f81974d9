// What join says when a frame would be late.

import server/scenarios { CommandResult, read_file_bytes, run_command, write_file }
import ../decimals
import ../main { complaint, with_example, with_tracks }
import ../samples { example_stream, track }
import ../tracks { Track }

// Returns the refusal for a frame such as "frame 1 of a". The times are in seconds.
fn late(
  frame: Str,
  due: Str,
  ending: Str,
  margin: Str? = none,
  missing: Str = "1 packet",
) -> CommandResult {
  opening = margin.map(seconds => "with a margin of {seconds} s, ") else ""
  complaint(
    1,
    "{opening}{frame} would be late: it's due at {due} s, with {missing} still to come. {ending}",
  )
}

// These are the six endings.
fn too_large_alone(bytes: Int, buffer: Int) -> Text {
  "Its {bytes} bytes don't fit in a buffer of {buffer}."
}

fn too_large_together(count: Int, bytes: Int, buffer: Int) -> Text {
  "{count} frames of this track are due then, "
    + "and their {bytes} bytes don't fit in a buffer of {buffer}."
}

fn too_large_within_margin(count: Int, bytes: Int, buffer: Int) -> Text {
  "{count} frames of this track are due within the margin, "
    + "and their {bytes} bytes don't fit in a buffer of {buffer}. "
    + "Try a larger buffer or a smaller margin."
}

fn too_large_packed(bytes: Int, buffer: Int) -> Text {
  "Packed, this track needs room for {bytes} bytes at once, in a buffer of {buffer}. "
    + "Try a larger buffer, a smaller margin or leaving it unpacked."
}

const no_delay_helps = "No startup delay would help: it takes a higher rate or larger buffers."

fn delay_would_do(seconds: Str) -> Text { "A startup delay of {seconds} s would do." }

// Returns when a frame is due, in seconds. Frames are numbered from 1, as in a refusal.
fn due_of(original: Track, number: Int) -> Text {
  decimals.seconds(original.frames[number - 1].due)
}

// Sound frames of 60 bytes, 20 ms apart.
fn steady(buffer: u32) -> Track {
  track("a", buffer, List.filled_by(8, n => (u32(60), 20 * n)))
}

// Its fourth frame is due just 40 ms after its second, and the two don't fit together.
fn uneven() -> Track {
  track("a", 1000, [(1, 500), (400, 1000), (0, 1020), (700, 1040), (200, 1040), (500, 1050)])
}

test "join names the frame that would be late, and leaves the output alone" with scenarios {
  with_example(() => {
    expect run_command("join in -o good -r 1504k --max-delay 4999us")
      == late("frame 1 of a", "0.000000", delay_would_do("0.005000"))
    expect run_command("join in -o good -r 1503999")
      == late("frame 3 of a", "0.005000", no_delay_helps)
    write_file("in/a.frames", "buffer 749\n750 1")
    expect run_command("join in -o good -r 1G")
      == late("frame 1 of a", "1.000000", too_large_alone(750, buffer: 749))
    expect read_file_bytes("good") == example_stream()
  })
}

test "join blames the buffer for frames that are due together and don't fit" with scenarios {
  (frames, number, count, bytes): (List<(u32, Int)>, Int, Int, Int) = each(
    ([(6, 1000), (6, 1000)], 2, 2, 12),
    ([(6, 1000), (6, 1000), (3, 1000), (9, 2000)], 2, 3, 15),
    ([(9, 0), (0, 1000), (10, 1000), (1, 1000), (0, 1000)], 4, 4, 11),
    ([(6, 1000), (10, 1000), (11, 1000)], 2, 3, 27),
  )

  with_tracks([track("subs", 10, frames)], () => {
    options = each("-r 64000 --max-size 1", "-r 4294967295", "-r 64k --max-delay 0s")
    expect run_command("join in -o out {options}")
      == late("frame {number} of subs", "1.000000", too_large_together(count, bytes, buffer: 10))
  })
}

test "join doesn't blame frames that fit together, or if the late one is too large alone"
    with scenarios {
  (frames, number, due, ending): (List<(u32, Int)>, Int, Str, Text) = each(
    ([(11, 1000), (6, 1000)], 1, "1.000000", too_large_alone(11, buffer: 10)),
    ([(6, 1000), (4, 1000), (6, 1001)], 3, "1.001000", no_delay_helps),
    ([(6, 1000), (6, 1001), (4, 1001)], 2, "1.001000", no_delay_helps),
  )

  with_tracks([track("subs", 10, frames)], () => {
    expect run_command("join in -o out -r 64000") == late("frame {number} of subs", due, ending)
  })
}

test "join refuses a packed track in the same words as any other" with scenarios {
  (original, options, refusal) = each(
    (
      track("a", 1000, [(100, 0), (225, 0), (5, 9000)]),
      "-r 1504 --max-delay 3s",
      late("frame 2 of a", "0.000000", delay_would_do("4.000000")),
    ),
    (
      track("a", 10, [(2, 0), (6, 1000), (6, 1000)]),
      "-r 64000",
      late("frame 3 of a", "1.000000", too_large_together(2, 12, buffer: 10)),
    ),
  )

  with_tracks([original], () => {
    expect run_command("join in -o out --pack a {options}") == refusal
  })
}

test "a refusal is about the packing that was asked for, even if another would work"
    with scenarios {
  // Packed, the second frame's packet has part of the third, and so can't go until the first is
  // due.
  with_tracks([track("a", 273, [(173, 5000), (100, 5500), (100, 9000)])], () => {
    expect run_command("join in -r 1504 -o out").exit_code == 0
    expect run_command("join in -r 1504 -o out --pack a")
      == late("frame 2 of a", "5.500000", no_delay_helps)
  })
}

test "a refusal begins with a margin that isn't 0, and suggests a delay that gives it"
    with scenarios {
  (option, ceiling, margin, missing, needed): (Str, Int, Str?, Str, Int) =
    each(("2s", 4, "2.000000", "2 packets", 6), ("0s", 3, none, "1 packet", 4))

  join = "join in -r 1504 -o out --margin {option}"
  with_tracks([track("a", 1000, [(400, 1000)])], () => {
    expect run_command("{join} --max-delay {ceiling}s")
      == late("frame 1 of a", "1.000000", delay_would_do("{needed}.000000"), margin, missing)
    expect read_file_bytes("out") is none
    expect run_command("{join} --max-delay {needed}s").exit_code == 0
  })
}

test "a refusal that no delay would help begins with the margin" with scenarios {
  (second, ending): ((u32, Int), Text) = each(
    ((11, 2000), too_large_alone(11, buffer: 10)),
    ((6, 1000), too_large_together(2, 12, buffer: 10)),
    ((6, 1020), too_large_within_margin(2, 12, buffer: 10)),
    ((6, 1041), no_delay_helps),
  )

  original = track("a", 10, [(6, 1000), second])
  with_tracks([original], () => {
    expect run_command("join in -r 1M -o out --margin 40ms")
      == late("frame 2 of a", due_of(original, 2), ending, margin: "0.040000")
  })
}

test "join blames the margin for frames that are due within it and don't fit" with scenarios {
  mostly_empty = track("a", 999, List.filled(1000, (u32(0), 0)) + [(999, 0), (1, 40)])
  (original, options, number, count, bytes): (Track, Str, Int, Int, Int) = each(
    (track("Sound", 10, [(6, 1000), (6, 1020)]), "-r 4294967", 2, 2, 12),
    (track("a", 10, [(6, 1000), (6, 1020)]), "-r 4294967295 --max-delay 0s", 2, 2, 12),
    (uneven(), "-r 1M", 4, 4, 1300),
    (steady(179), "-r 128k --pack a", 3, 3, 180),
    (mostly_empty, "-r 1M", 1002, 1002, 1000),
  )

  frame = "frame {number} of {original.name}"
  ending = too_large_within_margin(count, bytes, original.buffer)
  with_tracks([original], () => {
    expect run_command("join in -o out --margin 40ms {options}")
      == late(frame, due_of(original, number), ending, margin: "0.040000")
  })
}

test "a frame that's due a microsecond too early doesn't count as within the margin"
    with scenarios {
  with_tracks([uneven()], () => {
    expect run_command("join in -r 1M -o out --margin 39999us")
      == late("frame 4 of a", "1.040000", no_delay_helps, margin: "0.039999")
  })
}

test "join doesn't blame the margin if the frames that are due together don't fit" with scenarios {
  ending = too_large_together(2, 12, buffer: 10)
  with_tracks([track("a", 10, [(3, 990), (6, 1000), (6, 1000)])], () => {
    expect run_command("join in -r 64000 -o out --margin 40ms --pack a")
      == late("frame 3 of a", "1.000000", ending, margin: "0.040000")
  })
}

test "join blames the packing if a shared packet doesn't fit beside the frames within the margin"
    with scenarios {
  (original, rate, number, bytes): (Track, Str, Int, Int) = each(
    (steady(300), "128k", 3, 301),
    (steady(300), "4294967295", 3, 301),
    (track("a", 195, [(170, 1000), (10, 1020), (185, 2000)]), "1M", 2, 332),
    (track("a", 1100, [(1000, 1000), (100, 1020), (500, 2000)]), "1M", 2, 1249),
  )

  ending = too_large_packed(bytes, original.buffer)
  with_tracks([original], () => {
    join = "join in -r {rate} -o out"
    expect run_command("{join} {each("--pack a", "--margin 40ms")}").exit_code == 0
    expect run_command("{join} --pack a --margin 40ms")
      == late("frame {number} of a", due_of(original, number), ending, margin: "0.040000")
  })
}

// At 75.2k a packet lasts just the 20 ms between frames. At 128k it's shorter, but some of those
// gaps have no whole slot in them.
test "a tight buffer can be refused at a higher rate than one that works" with scenarios {
  list = "# a tight buffer\r\nbuffer 160\r\n\r\n160\t0 # first\r\n"
    + "160 0.02\n160 0.04\n160 0.06\n160 0.08\n160 0.1"
  report = """
    startup delay: 0.060000 s (3 packets)
    stream: 0.160000 s (8 packets) at 75200 bit/s, 0.0% padding
    track  frames  bytes  buffer  fullest  least margin
    a           6    960     160      160    0.000000 s

    """

  with_tracks([], () => {
    write_file("in/a.frames", list)
    write_file("in/a.data", "x".repeat(960))
    expect run_command("join in --rate 75.2k --out out") == CommandResult { stdout: report }
    expect run_command("join in --rate 128k --out out")
      == late("frame 5 of a", "0.080000", no_delay_helps)
    expect run_command("check out") == CommandResult { stdout: report }
  })
}

test "a packed track with a margin can be refused with a larger buffer than one that works"
    with scenarios {
  (buffer, exit_code): (u32, Int) = each((194, 0), (195, 1), (300, 1), (365, 0))
  with_tracks([track("a", buffer, [(170, 1000), (10, 1020), (185, 2000)])], () => {
    expect run_command("join in -r 1M -o out --pack a --margin 40ms").exit_code == exit_code
  })
}
