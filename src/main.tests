// These tests run the real main on a simulated machine.
import server/scenarios { CommandResult, run_command, write_file }
import ./plans
import ./samples { slot_each_ms, stream_of, track }

fn example_stream() -> List<u8> {
  all = [track("a", 300, [(300, 0), (150, 3), (300, 5)]), track("b", 9, [(0, 9)])]
  stream_of(all, plans.plan(all, slot_each_ms, none))
}

const example_report = """
  startup delay: 0.005000 s (5 packets)
  stream: 0.010000 s (10 packets) at 1504000 bit/s, 10.0% padding
  track  frames  bytes  buffer  fullest  least margin
  a           3    750     300      300    0.000000 s
  b           1      0       9        0    0.007000 s

  """

fn with_tool(scene: fn()) {
  scenarios.run(main, autostart: false, files: [("good", example_stream()[..])], scene)
}

fn complaint(exit_code: Int, message: Str) -> CommandResult {
  CommandResult { exit_code, stderr: "weave: {message}\n" }
}

test "check reports on a file, or on standard input" with scenarios {
  with_tool(() => {
    expect run_command("check good") == CommandResult { stdout: example_report }
    expect run_command("check -", input: example_stream())
      == CommandResult { stdout: example_report }
  })
}

test "check says where a stream goes wrong" with scenarios {
  with_tool(() => {
    var stream = example_stream()
    expect run_command("check -", input: stream[..1800])
      == complaint(1, "at byte 1692: the stream ends before frame 3 of a is complete")
    stream[1000] ^= 1
    expect run_command("check -", input: stream)
      == complaint(1, "at byte 940: the packet's checksum is wrong")
    expect run_command("check -") == complaint(1, "this isn't a woven stream")
    expect run_command("check nothing") == complaint(2, "nothing: no such file or folder")
  })
}
