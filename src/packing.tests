import ./samples { Sample, plain_cut, track, tracks_of }

fn offsets(buffer: u32, frames: [(u32, Int)]) -> List<Int> {
  pack(track("a", buffer, frames)).frames.map(frame => Int(frame.offset))
}

test "a frame shares a packet if 11 bytes are left there" {
  expect offsets(999, [(162, 0), (0, 1)]) == [0, 172]
  expect offsets(999, [(163, 0), (0, 1)]) == [0, 0]
  expect offsets(999, [(173, 0), (0, 1)]) == [0, 0]
  expect offsets(999, [(174, 0), (0, 1), (5, 2), (5, 3)]) == [0, 1, 12, 28]
}

test "a label can be all of a frame that's in a packet" {
  expect offsets(999, [(162, 0), (7, 1), (0, 2)]) == [0, 172, 7]
}

test "the buffer has to hold the frames that are due with the packet, even from earlier ones" {
  expect offsets(230, [(173, 5), (27, 5), (30, 8)]) == [0, 0, 37]
  expect offsets(229, [(173, 5), (27, 5), (30, 8)]) == [0, 0, 0]
  expect offsets(57, [(173, 4), (27, 5), (30, 8)]) == [0, 0, 37]
}

test "a packet is due with the frame that goes on in it" {
  expect offsets(200, [(100, 0), (100, 1), (100, 2), (1, 3)]) == [0, 110, 38, 0]
}

test "packing matches a plain cut, and takes no more packets" (samples: List<Sample>) {
  for original in tracks_of(samples) {
    packed = pack(original)
    cut = plain_cut(packed)
    expect cut.size <= plain_cut(original).size
    for index, frame in packed.frames {
      expect Frame { ..frame, offset: 0 } == original.frames[index]
      expect packets.owned_by(frame) == cut.count(parts => parts[0].frame == index)
      expect (frame.offset > 0) == cut.any(parts => parts[1..].any(each => each.frame == index))
    }
  }
}
