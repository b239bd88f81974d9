// What join does with --max-size.

import server/scenarios { CommandResult, read_file, read_file_bytes, run_command, write_file }
import ../checker { Checker }
import ../decimals
import ../main { complaint, pack_options, with_example, with_tracks }
import ../samples { Sample, SmallRate, some_packed, track, woven }
import ../tracks { Track }

// Returns how a refusal ends, going by what the checker reads in a stream's last packet.
fn ending_of(stream: [u8], all: [Track]) -> Text {
  var player = Checker.new(), complete = List.filled(all.size, 0), ending = ""
  player.feed(stream, event => {
    if event is :piece(piece) and piece.is_last {
      complete[piece.track] += 1
      ending = " It ends with frame {complete[piece.track]} of {all[piece.track].name}, "
        + "due at {decimals.seconds(piece.frame.due)} s."
    }
  })

  ending
}

test "join writes a stream of just --max-size, and names the last packet's frame in a larger one"
    with scenarios {
  with_tracks([track("a", 10, [(10, 10_000), (10, 12_000)]), track("b", 10, [(4, 20_000)])], () => {
    expect run_command("join in -r 1504 -o out --max-size 2067") == complaint(
      2,
      "the stream would be 2068 bytes, and --max-size allows 2067. "
        + "It ends with frame 2 of a, due at 12.000000 s.",
    )
    expect read_file_bytes("out") is none

    report = """
      startup delay: 0.000000 s (0 packets)
      stream: 11.000000 s (11 packets) at 1504 bit/s, 45.5% padding
      track  frames  bytes  buffer  fullest  least margin
      a           2     20      10       10    1.000000 s
      b           1      4      10        4   15.000000 s

      """
    expect run_command("join in -r 1504 -o out --max-size 2.068k")
      == CommandResult { stdout: report }
    expect read_file_bytes("out")?.size == 2068
  })
}

test "a refusal describes the stream that its size allows" (samples: List<Sample>, rate: SmallRate)
    with scenarios {
  all = some_packed(samples, each(false, true)) + [track("without frames", 0, [])]
  join = "join in -r {rate} -o out{pack_options(all)}"
  stream = woven(all, rate) catch _ { return }
  with_tracks(all, () => {
    write_file("out", "mine")
    expect run_command("{join} --max-size {stream.size - 1}") == complaint(
      2,
      "the stream would be {stream.size} bytes, and --max-size allows {stream.size - 1}."
        + ending_of(stream, all),
    )
    expect read_file("out") == "mine"
    expect run_command("{join} --max-size {stream.size}").exit_code == 0
    expect read_file_bytes("out") == stream
  })
}

test "a refusal for size names the last of the frames that share the last packet" with scenarios {
  with_tracks([track("a", 100, [(10, 5000), (10, 6000), (10, 7000)])], () => {
    expect run_command("join in -o out --pack a -r 1504 --max-size 563") == complaint(
      2,
      "the stream would be 564 bytes, and --max-size allows 563. "
        + "It ends with frame 3 of a, due at 7.000000 s.",
    )
  })
}

test "the header counts toward --max-size, even if there are no frames" with scenarios {
  with_tracks([track("a", 9, []), track("b", 9, [])], () => {
    expect run_command("join in -r 2M -o out --max-size 563")
      == complaint(2, "the stream would be 564 bytes, and --max-size allows 563.")
  })
}

test "tracks that can't be scheduled are refused for that, and not for their size" with scenarios {
  with_example(() => {
    command = "join in -o out {each("-r 1503999", "-r 1504k --max-delay 4999us")}"
    refusal = run_command(command)
    expect refusal.exit_code == 1 and run_command("{command} --max-size 1") == refusal
  })
}

test "--max-size counts the padding that a margin adds, and its refusal doesn't name the margin"
    with scenarios {
  with_tracks([track("a", 10, [(10, 0), (10, 5000)])], () => {
    expect run_command("join in -r 1504 -o out --max-size 752").exit_code == 0
    expect run_command("join in -r 1504 -o out --max-size 752 --margin 2s") == complaint(
      2,
      "the stream would be 1128 bytes, and --max-size allows 752. "
        + "It ends with frame 2 of a, due at 5.000000 s.",
    )
  })
}
