// What join does with --pack.

import server/scenarios { CommandResult, read_file_bytes, run_command }
import ../main { complaint, with_tracks }
import ../samples { track }

test "join packs the tracks that it's told to, and says what that saved" with scenarios {
  sound = track("sound", 400, List.filled_by(24, n => (u32(50), 500 * n)))
  report = """
    startup delay: 4.000000 s (4 packets)
    stream: 13.000000 s (13 packets) at 1504 bit/s, 0.0% padding
    track  frames  bytes  buffer  fullest  least margin
    sound      24   1200     400      400    0.000000 s
    words       2     10      20        5    1.000000 s
    packed sound: 8 packets instead of 24

    """

  with_tracks([sound, track("words", 20, [(5, 4000), (5, 9000)])], () => {
    expect run_command("join in -r 1504 -o out --pack sound") == CommandResult { stdout: report }
    expect run_command("split out -o back") == CommandResult { stdout: report }
    for name in ["sound.frames", "sound.data", "words.frames", "words.data"] {
      expect read_file_bytes("back/{name}") is some(bytes) and read_file_bytes("in/{name}") == bytes
    }
  })
}

test "packed tracks are reported in the table's order, once each" with scenarios {
  all = [
    track("a", 1000, [(162, 10_000), (0, 11_000)]),
    track("b", 1000, [(163, 10_000), (0, 11_000)]),
    track("c", 1000, [(162, 10_000), (183, 11_000)]),
    track("d", 0, []),
  ]

  report = """
    startup delay: 0.000000 s (0 packets)
    stream: 10.000000 s (10 packets) at 1504 bit/s, 0.0% padding
    track  frames  bytes  buffer  fullest  least margin
    a           2    162    1000      162    4.000000 s
    b           2    163    1000      163    2.000000 s
    c           2    345    1000      345    1.000000 s
    d           0      0       0        0             -
    packed a: 1 packet instead of 2
    packed b: 2 packets instead of 2
    packed c: 2 packets instead of 3
    packed d: 0 packets instead of 0

    """

  with_tracks(all, () => {
    expect run_command("join in -r 1504 -o out --pack d --pack c --pack b --pack a --pack a")
      == CommandResult { stdout: report }
  })
}

test "a frame doesn't share a packet if the buffer is a byte too small for that" with scenarios {
  all = [
    track("a", 230, [(173, 5000), (27, 5000), (30, 8000)]),
    track("b", 229, [(173, 6000), (27, 6000), (30, 8000)]),
  ]

  report = """
    startup delay: 1.000000 s (1 packet)
    stream: 8.000000 s (8 packets) at 1504 bit/s, 0.0% padding
    track  frames  bytes  buffer  fullest  least margin
    a           3    230     230      230    1.000000 s
    b           3    230     229      200    0.000000 s
    packed a: 2 packets instead of 3
    packed b: 3 packets instead of 3

    """

  with_tracks(all, () => {
    expect run_command("join in -r 1504 -o out --pack a --pack b")
      == CommandResult { stdout: report }
  })
}

test "--pack has to name a track, even one that couldn't be scheduled" with scenarios {
  name = each("suond", "Sound", "sound.frames", "")
  with_tracks([track("sound", 10, [(11, 0)])], () => {
    expect run_command("join in -r 64000 -o out --pack sound --pack={name}")
      == complaint(2, "--pack has to name a track, and none is named \"{name}\"")
  })
}

test "a stream has version 2 just if a track is packed, even one with no frames" with scenarios {
  (option, version) = each(("", 1), (" --pack b", 2))
  with_tracks([track("a", 9, [(1, 0)]), track("b", 9, [])], () => {
    expect run_command("join in -r 1504 -o out{option}").exit_code == 0
    expect read_file_bytes("out") is some(stream) and stream[4] == version
  })
}
