import crc
import ./checker { Checker }
import ./packing
import ./samples { data_of, forged, track, woven }

// Woven, its packets are three of header, a, a, a and b.
fn example() -> List<Track> {
  [track("a", 400, [(300, 0), (5, 9)]), track("b", 9, [(5, 9)])]
}

// Compares a stream with the example. A fault that the checker finds fails the test.
fn mismatch_in(stream: [u8], margin: Margin = 0) -> Mismatch? {
  all = example()
  checksums = List.filled_by(all.size, number => crc.crc32c(0, data_of(all, number)))
  var originals = Originals(all, margin), player = Checker.new()
  {
    player.feed(stream, event => originals.compare(event))
    originals.finish(player.finish(), checksums)
  } catch Mismatch(mismatch) {
    return mismatch
  }

  none
}

test "a faithful stream matches" { expect mismatch_in(woven(example())) is none }

test "a change to any byte of a frame is found" {
  stream = woven(example())
  for (packet, start, end, number) in [
    (3, 11, 184, 0),
    (4, 1, 128, 0),
    (5, 11, 16, 0),
    (6, 11, 16, 1),
  ] {
    for offset in start..end {
      expect mismatch_in(forged(stream, packet, offset, [0])) == :bytes(number)
    }
  }
}

test "another buffer, name, size or due time is found" {
  stream = woven(example())
  expect mismatch_in(forged(stream, 2, 3, [10])) == :header(1)
  expect mismatch_in(forged(stream, 2, 13, ['c'])) == :header(1)
  expect mismatch_in(forged(stream, 6, 4, [4])) == :frames(1)
  expect mismatch_in(forged(stream, 6, 10, [0])) == :frames(1)
}

test "a track that's packed when it shouldn't be is found" {
  expect mismatch_in(woven([example()[0], packing.pack(example()[1])])) == :header(1)
}

test "a track or a frame too few or too many is found" {
  (a, b) = (example()[0], example()[1])
  expect mismatch_in(woven([a])) == :header(1)
  expect mismatch_in(woven([a, track("b", 9, [])])) == :frames(1)
  expect mismatch_in(woven([a, b, track("c", 0, [])])) == :header(2)
  expect mismatch_in(woven([a, track("b", 9, [(5, 9), (0, 9)])])) == :frames(1)
}

test "a margin that's missed by a microsecond is found" {
  expect mismatch_in(woven(example()), margin: 1) == :margin
}
