import ./packing { pack }
import ./samples {
  PlainPart, Sample, SmallMargin, SmallRate, some_packed, plain_cut, slot_each_ms, track,
}

// Draws the slots after the header, with each track's number or a dot for padding.
fn picture(all: [Track], planned: [Burst]) -> Text {
  var slots = ""
  for burst in planned {
    slots.add(".".repeat(burst.slot - 1 - all.size - slots.size))
    slots.add("{burst.track}".repeat(burst.count))
  }

  slots
}

fn drawn(all: [Track], delay: Size, margin: Margin = 0) -> Text {
  picture(all, bursts(all, slot_each_ms, margin, delay))
}

test "the most urgent packet goes first, and the first track wins a tie" {
  expect drawn([track("a", 999, [(300, 9)]), track("b", 999, [(9, 1), (9, 9)])], 3) == "1001"
}

test "padding goes while the buffer is full" {
  expect drawn([track("a", 100, [(100, 1), (100, 5), (100, 6)])], 2) == "00...0"
}

test "a less urgent track fills in, until the urgent one has room again" {
  all = [track("a", 100, [(100, 3), (100, 4)]), track("b", 999, [(800, 20)])]
  expect drawn(all, 3) == "0110111"
}

test "a frame's room can't be used in the slot during which it's due" {
  frames = [Frame { size: 100, due: 1001 }, Frame { size: 100, due: 3000 }]
  expect drawn([Track { name: "a", buffer: 100, frames }], 2) == "0.0"
}

test "a failure names the late frame" {
  all = [track("a", 999, [(9, 1)]), track("b", 600, [(600, 5), (600, 7), (600, 8)])]
  expect bursts(all, slot_each_ms, 0, 3) fails Late { track: 1, frame: 1, missing: 2 }
}

test "a frame that's larger than its buffer is late" {
  all = [track("a", 399, [(9, 1), (400, 1000)])]
  expect bursts(all, slot_each_ms, 0, 50) fails Late { track: 0, frame: 1, missing: 1 }
}

test "a shared packet is as urgent as its first frame" {
  all = [track("a", 99, [(9, 5)]), pack(track("b", 99, [(9, 4), (9, 9)]))]
  expect drawn(all, 3) == "10"
}

test "a shared packet waits for room for all of its frames, which leave one at a time" {
  frames: List<(u32, Int)> = [(81, 1), (81, 4), (81, 8), (81, 9)]
  expect drawn([pack(track("a", 243, frames))], 2) == "00"
  expect drawn([pack(track("a", 242, frames))], 2) == "0...0"
}

test "a late frame doesn't miss the packet that it shares with one that's on time" {
  all = [pack(track("a", 999, [(100, 1), (400, 1)]))]
  expect bursts(all, slot_each_ms, 0, 2) fails Late { track: 0, frame: 1, missing: 2 }
}

test "a frame that has its margin still keeps its room until it's due" {
  all = [track("a", 100, [(100, 3), (100, 6)])]
  expect drawn(all, 2, margin: 2000) == "0..0"
  expect drawn(all, 99, margin: 2001) fails Late { track: 0, frame: 1, missing: 1 }
}

// The spec's words, a slot at a time, with each buffer added up afresh. Times are in microseconds
// times the rate.
fn plain_schedule(all: [Track], rate: Int, margin: Int, delay: Int) -> Text fails Late {
  slot_time = 188 * 8 * 1_000_000
  var unsent = all.map(plain_cut), slots = "", arrived = List.filled(all.size, List<PlainPart>())
  while unsent.any(cut => not cut.is_empty()) {
    start = (1 + all.size + slots.size - delay) * slot_time
    waiting = List
      .filled_by(all.size, t => t)
      .filter(t => not unsent[t].is_empty())
      .sorted_by(t => unsent[t][0][0].due)
    urgent = waiting[0]
    frame = unsent[urgent][0][0].frame
    if (all[urgent].frames[frame].due - margin) * rate < start + slot_time {
      missing = unsent[urgent].count(parts => parts.any(each => each.frame == frame))
      fail Late { track: urgent, frame, missing }
    }

    fitting = waiting.filter(t => {
      held = arrived[t].filter(p => p.due * rate > start).sum(p => p.bytes)
      held + unsent[t][0].sum(p => p.bytes) <= all[t].buffer
    })

    if fitting.first() is some(t) {
      arrived[t].append(unsent[t].remove(0))
      slots.add("{t}")
    } else {
      slots.add(".")
    }
  }

  slots
}

test "bursts match a plain scheduler" (
  samples: List<Sample>,
  rate: SmallRate,
  some_margin: SmallMargin,
  delay: u8,
) {
  margin = each(0, some_margin)
  all = some_packed(samples, each(false, true))
  expected = plain_schedule(all, rate, margin, delay) catch late { "{late}" }
  actual = picture(all, bursts(all, rate, margin, delay)) catch late { "{late}" }
  expect actual == expected
}
