// What join does with --margin.

import server/scenarios { CommandResult, run_command }
import ../main { complaint, with_example, with_tracks }
import ../samples { track }

test "join waits just long enough to give the margin, and check needs no option" with scenarios {
  (margin, delay, least) = each(("2s", 8, 2), ("2000001us", 9, 3))
  report = """
    startup delay: {delay}.000000 s ({delay} packets)
    stream: 8.000000 s (8 packets) at 1504 bit/s, 0.0% padding
    track    frames  bytes  buffer  fullest  least margin
    picture       2    220    1000      220    {least}.000000 s
    sound         2     20     100       20    {least}.500000 s

    """

  picture = track("picture", 1000, [(200, 0), (20, 1000)])
  with_tracks([picture, track("sound", 100, [(10, 500), (10, 6000)])], () => {
    expect run_command("join in -r 1504 -o out --margin {margin}")
      == CommandResult { stdout: report }
    expect run_command("check out") == CommandResult { stdout: report }
  })
}

test "the longest margin needs no delay if the frames are due late enough" with scenarios {
  report = """
    startup delay: 0.000000 s (0 packets)
    stream: 4.000000 s (4 packets) at 1504 bit/s, 0.0% padding
    track  frames  bytes  buffer  fullest   least margin
    a           2     20     100       20  3600.000000 s

    """

  with_tracks([track("a", 100, [(10, 3_603_000), (10, 3_610_000)])], () => {
    expect run_command("join in -r 1504 -o out --margin 1h --max-delay 0s")
      == CommandResult { stdout: report }
  })
}

test "a packed track gets the margin too" with scenarios {
  report = """
    startup delay: 0.188000 s (8 packets)
    stream: 0.164500 s (7 packets) at 64000 bit/s, 0.0% padding
    track    frames  bytes  buffer  fullest  least margin
    picture       1    200    1000      200    0.070500 s
    sound         5    200    1000      200    0.047000 s
    packed sound: 2 packets instead of 5

    """

  sound = track("sound", 1000, List.filled_by(5, n => (u32(40), 20 * n)))
  with_tracks([track("picture", 1000, [(200, 0)]), sound], () => {
    expect run_command("join in -r 64000 -o out --margin 40ms --pack sound")
      == CommandResult { stdout: report }
  })
}

test "--margin has to be a time from 0 to 1h, and only join takes it" with scenarios {
  with_example(() => {
    expect run_command("join in -r 2M -o out --margin {each("3600000001us", "300000000h")}")
      == complaint(2, "--margin has to be from 0 to 1h, as in 40ms")
    expect run_command("join in -r 2M -o out --margin={each("-1us", "40", "0.5us", "")}")
      == complaint(
        2,
        "--margin has to be a length of time, such as 250ms, 30s or 1h30m (see --help)",
      )
    expect run_command("check good --margin 0s").exit_code == 2
    expect run_command("split good -o back --margin 0s").exit_code == 2
  })
}
