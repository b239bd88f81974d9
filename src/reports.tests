import random
import ./checker { Checker, Problem }
import ./packing
import ./plans
import ./samples { example_stream, forged, packed_by_hand, plain_cut, slot_each_ms, track }

fn worded(problem: Problem) -> Text { fault(Fault { packet: 10, problem }) }

const third_of_sound = FrameName { track: "sound", index: 2 }

expect worded(:late(third_of_sound, 40_000))
  == "at byte 1880: frame 3 of sound is late: it's due at 0.040000 s"

expect worded(:overflow(third_of_sound, 1))
  == "at byte 1880: frame 3 of sound overflows its buffer by 1 byte"

fn report_on(stream: [u8]) -> Text {
  var player = Checker.new()
  {
    player.feed(stream, _ => {})
    summary(player.finish())
  } catch found {
    fault(found)
  }
}

type PacketNumber = Size where it < 10
type Offset = Size where it < 20

test "a forged stream always gets a report" (edits: List<(PacketNumber, Offset, u8)>) {
  var stream = example_stream()
  for (packet, offset, byte) in edits.first_items(3) {
    stream = forged(stream, packet, offset, [byte])
  }

  expect not report_on(stream).is_empty()
}

test "a forged stream with shared packets always gets a report" (
  edits: List<(PacketNumber, u8, u8)>,
) {
  var stream = packed_by_hand()
  for (packet, offset, byte) in edits.first_items(3) {
    stream = forged(stream, packet % 4, offset % 184, [byte])
  }

  expect not report_on(stream).is_empty()
}

expect report_on(packed_by_hand()).ends_with(" s\npacked a: 2 packets instead of 5\n")
expect worded(:unknown_version(3)) == "this is version 3 of the format, and not 1 or 2"

// Returns the words that set a refusal's ending apart, going by the plain cut.
fn plain_ending(original: Track, late: Size, margin: Int) -> Text {
  (frames, due) = (original.frames, original.frames[late].due)
  together = frames.filter(frame => frame.due == due)
  if together.sum(frame => Int(frame.size)) > original.buffer { return "are due then" }

  near = frames.filter(frame => due - margin <= frame.due <= due)
  bytes = near.sum(frame => Int(frame.size))
  if bytes > original.buffer {
    return "{near.size} frames of this track are due within the margin, and their {bytes} bytes"
  }

  cut = plain_cut(original)
  last = cut.find_last_where(parts => parts.any(p => p.frame == late)) else panic("it isn't there")
  held = cut[..last + 1].sum(parts => parts.filter(p => p.due >= due - margin).sum(p => p.bytes))
  if held > original.buffer { "needs room for {held} bytes at once" } else { "a higher rate" }
}

test "a refusal ends as the plain cut says, with any packing and margin" {
  (is_packed, margin) = (each(false, true), each(0, 1000, 1999, 2000))
  var rng = random.new(1), endings = List<Text>()
  for _ in 0..1000 {
    var frames = List<(u32, Int)>(), due = 0
    for _ in 0..8 {
      due += rng.below(4)
      frames.push((u32(rng.below(5) * rng.below(50)), due))
    }

    drawn = track("a", u32(200 + rng.below(200)), frames)
    all = [if is_packed { packing.pack(drawn) } else { drawn }]
    _ = plans.plan(all, slot_each_ms, none, margin) catch refused {
      ending = plain_ending(all[0], refused.late.frame, margin)
      expect refusal(refused, all, slot_each_ms, margin).contains(ending)
      endings.push(ending)
      continue
    }
  }

  expect endings.has("are due then") and endings.has("a higher rate")
  expect endings.any(ending => ending.contains("within the margin")) == (margin > 0)
  expect endings.any(ending => ending.contains("at once")) == (margin > 0 and is_packed)
}
