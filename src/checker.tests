import tasks
import ./packing
import ./samples {
  Sample, SmallRate, data_of, example_stream, forged, packed_by_hand, plain_cut, slot_each_ms,
  some_packed, track, tracks_of, woven,
}
import ./tracks { Track }

fn check(stream: [u8]) -> Summary fails Fault {
  var checker = Checker.new()
  checker.feed(stream, _ => {})
  checker.finish()
}

fn fault_in(stream: [u8]) -> Fault? {
  _ = check(stream) catch fault { return fault }
  none
}

fn fault(packet: Size, problem: Problem) -> Fault? { Fault { packet, problem } }
fn frame(name: Str, index: Size) -> FrameName { FrameName { track: name, index } }

test "a summary says how close the stream came to its limits" {
  summary = check(example_stream())
  expect summary.header == StreamHeader { track_count: 2, rate: slot_each_ms, delay: 5 }
  expect summary.packets == 10 and summary.padding == 1
  expect summary.receivers.map(each => (each.bytes, each.fullest)) == [(750, 300), (0, 0)]
  expect summary.receivers.map(each => each.least_margin) == [0, 7 * timing.slot_scale]
}

test "every written stream passes, and gives back its frames" (
  samples: List<Sample>,
  rate: SmallRate,
) {
  all = some_packed(samples, each(false, true))
  stream = woven(all, rate) catch _ { return }
  var checker = Checker.new()
  var contents = List.filled(all.size, List<u8>()), frames = List.filled(all.size, List<Frame>())
  checker.feed(stream, event => {
    :piece(piece) = event else return
    contents[piece.track].extend(piece.bytes)
    if piece.is_last { frames[piece.track].push(piece.frame) }
  })

  summary = checker.finish()
  for number, original in all {
    header = summary.receivers[number].header
    is_packed = header.is_packed
    expect Track { name: header.name, buffer: header.buffer, frames: frames[number], is_packed }
      == original
    expect summary.receivers[number].packets == plain_cut(original).size
    expect summary.receivers[number].unpacked == plain_cut(tracks_of(samples)[number]).size
    expect contents[number] == data_of(all, number)
  }
}

test "a frame that's late by a microsecond is named" {
  expect fault_in(forged(example_stream(), 8, 9, [0x13, 0x87]))
    == fault(9, :late(frame("a", 2), 4999))
}

test "a delay that's a packet too short makes a frame late" {
  expect fault_in(forged(example_stream(), 0, 17, [4])) == fault(4, :late(frame("a", 0), 0))
}

test "a buffer that's a byte too small overflows" {
  expect fault_in(forged(example_stream(), 1, 3, [43])) == fault(4, :overflow(frame("a", 0), 1))
}

test "a frame that stays a microsecond longer causes an overflow" {
  expect fault_in(forged(example_stream(), 5, 9, [0x0b, 0xb9]))
    == fault(8, :overflow(frame("a", 2), 23))
}

test "impossible contents are refused" {
  expect fault_in("RIFF") == fault(0, :not_a_stream)
  expect fault_in(forged(example_stream(), 0, 4, [3])) == fault(0, :unknown_version(3))

  // the rate
  expect fault_in(forged(example_stream(), 0, 6, [0, 0, 0, 0])) == fault(0, :bad_header)
  expect fault_in(forged(example_stream(), 0, 10, [255])) == fault(0, :bad_header)  // the delay

  // the frame count
  expect fault_in(forged(example_stream(), 2, 4, [255])) == fault(2, :bad_header)
  expect fault_in(forged(example_stream(), 2, 12, [each(0, 255)])) == fault(2, :bad_header)
  expect fault_in(forged(example_stream(), 2, 13, [each('a', '/', 0xff)])) == fault(2, :bad_header)
  expect fault_in(forged(example_stream(), 7, 0, [2])) == fault(7, :unknown_track(2))
  expect fault_in(forged(example_stream(), 7, 0, [1])) == fault(7, :unlisted(frame("b", 1)))
  expect fault_in(forged(example_stream(), 8, 9, [0, 0])) == fault(8, :out_of_order(frame("a", 2)))
}

test "damage to any byte is found in its packet" {
  stream = example_stream()
  for at in 5..stream.size {
    var damaged = copy stream
    damaged[at] ^= u8(1) << (at % 8)
    expect fault_in(damaged) == fault(at / packets.size, :damaged)
  }
}

test "a packet that's lost or repeated is found" {
  stream = example_stream()
  (start, end) = (7 * packets.size, 8 * packets.size)
  expect fault_in(stream[..start] + stream[end..]) == fault(7, :damaged)
  expect fault_in(stream[..end] + stream[start..]) == fault(8, :damaged)
}

test "a stream that's cut short anywhere, or goes on, is refused" {
  stream = example_stream()
  for size in 0..stream.size {
    expected: Problem = if size < 4 {
      :not_a_stream
    } else if size < 3 * packets.size {
      :header_cut_short
    } else {
      :cut_short(
        frame(
          "a",
          if size < 5 * packets.size { 0 } else if size < 6 * packets.size { 1 } else { 2 },
        )
      )
    }

    expect fault_in(stream[..size]) == fault(size / packets.size, expected)
  }

  expect fault_in(stream + [0]) == fault(10, :trailing_bytes)
  expect fault_in(stream + stream) == fault(10, :trailing_bytes)
}

test "a shared packet gives a piece of each frame that has a part in it" {
  var checker = Checker.new(), seen = List<(u32, Int, Bool)>(), contents = List<u8>()
  checker.feed(packed_by_hand(), event => {
    :piece(piece) = event else return
    seen.push((piece.frame.size, piece.bytes.size, piece.is_last))
    contents.extend(piece.bytes)
  })

  expect seen
    == [(3, 3, true), (0, 0, true), (137, 137, true), (5, 0, false), (5, 5, true), (2, 2, true)]
  expect contents == List.filled_by(147, at => u8(1 + at))
  receiver = checker.finish().receivers[0]
  expect (receiver.packets, receiver.unpacked, receiver.fullest) == (2, 5, 144)
}

test "every frame of a shared packet is held to the rules" {
  stream = packed_by_hand()
  expect fault_in(forged(stream, 2, 34, [0x03, 0xe7])) == fault(2, :out_of_order(frame("a", 2)))
  expect fault_in(forged(stream, 1, 3, [139])) == fault(2, :overflow(frame("a", 2), 1))
  expect fault_in(forged(stream, 1, 3, [143])) == fault(3, :overflow(frame("a", 4), 1))
  expect fault_in(forged(stream, 1, 11, [3])) == fault(2, :unlisted(frame("a", 3)))
  expect fault_in(forged(stream, 3, 19, [1])) == fault(3, :unlisted(frame("a", 5)))
  expect fault_in(stream[..3 * packets.size]) == fault(3, :cut_short(frame("a", 3)))

  // The last three frames to begin in the first packet are now due just before the second ends.
  var hurried = stream
  for at in [23, 34, 182] { hurried = forged(hurried, 2, at, [0x03, 0xe7]) }
  expect fault_in(hurried) == fault(3, :late(frame("a", 3), 999))
}

test "a stream may be cut in a way that join wouldn't choose" {
  expect fault_in(forged(packed_by_hand(), 1, 3, [144])) is none
}

test "a track's flag has to be 0 or 1, and only a packed track shares packets" {
  expect fault_in(forged(packed_by_hand(), 1, 173, [2])) == fault(1, :bad_header)
  version_2 = forged(example_stream(), 0, 4, [2])
  expect fault_in(forged(version_2, 6, 11, [1])) is none
}

test "in version 1, the bytes that version 2 uses are still ignored" {
  stream = forged(forged(example_stream(), 2, 173, [each(1, 2)]), 6, 11, [1])
  expect not check(stream).receivers[1].header.is_packed
}

test "a checker that has refused part of a packet goes no further" {
  var checker = Checker.new()
  stream = forged(packed_by_hand(), 3, 19, [1])
  expect checker.feed(stream, _ => {}) fails Fault { packet: 3, .. }
  expect checker.feed(packed_by_hand()[3 * packets.size..], _ => {}) fails Fault { packet: 3, .. }
  expect checker.finish() fails Fault { packet: 3, problem: :unlisted(_) }
}

test "empty frames take no memory while they wait, even behind one that has bytes" {
  (first, gap): (u32, Int) = each((0, 0), (1, 1))
  frames = List.filled_by(200_000, n => (if n == 0 { first } else { 0 }, 3_600_000 + gap * n))
  stream = woven([packing.pack(track("a", first, frames))], 1_000_000_000)
  unpacked = tasks.isolated(
    limits: tasks.Limits { memory: 1 << 20 },
    () => check(stream).receivers[0].unpacked,
  )

  expect unpacked == frames.size
}
