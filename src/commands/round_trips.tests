// Tracks that go through join and then split come back as the same files.

import server/scenarios { read_file, read_file_bytes, run_command }
import ../main { list_of, pack_options, with_tracks }
import ../packing
import ../plans
import ../samples { Sample, SmallMargin, SmallRate, data_of, slot_each_ms, some_packed, track }
import ../tracks { Track }

// Runs join and then split, and expects the same files back.
fn expect_round_trip(all: [Track], rate: u32, options: Str = "") {
  with_tracks(all, () => {
    joined = run_command("join in -r {rate} -o out{pack_options(all)}{options}")
    expect joined.exit_code == 0
    expect run_command("check out") == joined and run_command("split out -o back") == joined
    for number, original in all {
      expect read_file("back/{original.name}.frames") == list_of(original)
      expect read_file_bytes("back/{original.name}.data") == data_of(all, number)
    }
  })
}

test "any tracks that can be joined come back from split" (samples: List<Sample>, rate: SmallRate)
    with scenarios {
  all = some_packed(samples, each(false, true)) + [track("without frames", 0, [])]
  _ = plans.plan(all, rate, none) catch _ { return }
  expect_round_trip(all, rate)
}

test "any tracks that can be joined with a margin come back from split" (
  samples: List<Sample>,
  rate: SmallRate,
  margin: SmallMargin,
) with scenarios {
  all = some_packed(samples, each(false, true)) + [track("without frames", 0, [])]
  _ = plans.plan(all, rate, none, margin) catch _ { return }
  expect_round_trip(all, rate, " --margin {margin}us")
}

test "a frame comes back if it ends at the edge of a packet, a block or a flush" with scenarios {
  fills_a_block = 1022 * 183 - 10
  size = u32(each(173, 356, fills_a_block, 1 << 18) + each(-1, 0, 1))
  expect_round_trip([track("a", size, [(size, 0)])], slot_each_ms)
}

test "a frame comes back wherever in a shared packet it begins or ends" with scenarios {
  (first, second) = (u32(each(0, 161, 162, 163, 173, 174)), u32(each(0, 1, 162, 183, 184)))
  frames = [(first, 0), (second, 0)] + List.filled(20, (u32(0), 1)) + [(1, 1)]
  expect_round_trip([packing.pack(track("a", 999, frames))], slot_each_ms)
}
