// What join writes and reports, even if something fails or another command is running.

import server/scenarios {
  CommandResult, check_all_or_nothing, check_concurrent, read_file_bytes, run_command,
}
import ../main { complaint, example_report, with_example }
import ../samples { example_stream }

test "join writes the stream, and reports the startup delay" with scenarios {
  with_example(() => {
    options = each(
      "--rate 1504k",
      "-r 1.504M --max-delay 5ms",
      "-r 1504k --max-delay 78188h",
      "-r 1504k --margin 0",
    )
    expect run_command("join in -o out {options}") == CommandResult { stdout: example_report }
    expect read_file_bytes("out") == example_stream()
  })
}

test "join refuses wrong options" with scenarios {
  with_example(() => {
    expect run_command("join in -r 2M -o in/a.{each("data", "frames")}")
      == complaint(2, "--out is one of the inputs")
    expect run_command("join in -o out -r 0")
      == complaint(2, "--rate has to be from 1 to 4294967295, as in 64k or 1.5M")
    expect run_command("join in -o out -r 2M --max-delay=-1us") == complaint(
      2,
      "--max-delay has to be a length of time, such as 250ms, 30s or 1h30m (see --help)",
    )
    expect run_command("join in -o out -r 2M --max-size={each("0", "-1", "1.5", "1000000001G")}")
      == complaint(
        2,
        "--max-size has to be a whole number from 1 to 1000000000G, as in 2068 or 1.5M",
      )
    expect run_command("join . -o out -r 2M")
      == complaint(2, "expected from 1 to 255 .frames files, but found 0")
  })
}

test "whatever fails, join leaves the old stream or the new one" with scenarios {
  with_example(() => check_all_or_nothing("join in -r 2M -o good", reads: ["check good"]))
}

test "join beside another command acts as if one ran after the other" with scenarios {
  other = each("check good", "join in -r 3M -o good")
  with_example(() => check_concurrent("join in -r 2M -o good", other))
}
