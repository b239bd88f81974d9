// What check says of a sound stream, and of a faulty one.

import server/scenarios { CommandResult, run_command }
import ../main { complaint, example_report, with_example }
import ../samples { example_stream }

test "check reports on a file, or on standard input" with scenarios {
  with_example(() => {
    expect run_command("check good") == CommandResult { stdout: example_report }
    expect run_command("check -", input: example_stream())
      == CommandResult { stdout: example_report }
  })
}

test "check says where a stream goes wrong" with scenarios {
  with_example(() => {
    var stream = example_stream()
    expect run_command("check -", input: stream[..1800])
      == complaint(1, "at byte 1692: the stream ends before frame 3 of a is complete")
    stream[1000] ^= 1
    expect run_command("check -", input: stream)
      == complaint(1, "at byte 940: the packet's checksum is wrong")
    expect run_command("check -") == complaint(1, "this isn't a woven stream")
    expect run_command("check in/notes.txt") == complaint(1, "this isn't a woven stream")
    expect run_command("check nothing") == complaint(2, "nothing: no such file or folder")
  })
}
