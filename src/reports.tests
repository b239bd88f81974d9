import ./checker { Checker, Problem }
import ./plans
import ./samples { forged, packed_by_hand, slot_each_ms, stream_of, track }

fn worded(problem: Problem) -> Text { fault(Fault { packet: 10, problem }) }

const third_of_sound = FrameName { track: "sound", index: 2 }

expect worded(:late(third_of_sound, 40_000))
  == "at byte 1880: frame 3 of sound is late: it's due at 0.040000 s"

expect worded(:overflow(third_of_sound, 1))
  == "at byte 1880: frame 3 of sound overflows its buffer by 1 byte"

fn report_on(stream: [u8]) -> Text {
  var player = Checker.new()
  {
    player.feed(stream, _ => {})
    summary(player.finish())
  } catch found {
    fault(found)
  }
}

type PacketNumber = Size where it < 10
type Offset = Size where it < 20

test "a forged stream always gets a report" (edits: List<(PacketNumber, Offset, u8)>) {
  all = [track("a", 300, [(300, 0), (150, 3), (300, 5)]), track("b", 9, [(0, 9)])]
  var stream = stream_of(all, plans.plan(all, slot_each_ms, none))
  for (packet, offset, byte) in edits.first_items(3) {
    stream = forged(stream, packet, offset, [byte])
  }

  expect not report_on(stream).is_empty()
}

test "so does a forged stream with shared packets" (edits: List<(PacketNumber, u8, u8)>) {
  var stream = packed_by_hand()
  for (packet, offset, byte) in edits.first_items(3) {
    stream = forged(stream, packet % 4, offset % 184, [byte])
  }

  expect not report_on(stream).is_empty()
}

expect report_on(packed_by_hand()).ends_with(" s\npacked a: 2 packets instead of 5\n")
expect worded(:unknown_version(3)) == "this is version 3 of the format, and not 1 or 2"
