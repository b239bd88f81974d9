// The tracks, streams and plain models that several modules' tests share.

import crc
import ./timing { Rate }
import ./container
import ./packets
import ./packing
import ./plans { Plan }
import ./tracks { Frame, Track }
import ./writer

pub type SmallRate = u32 where 100_000 <= it <= 400_000
pub type SmallMargin = Int where 0 <= it <= 60_000
type SmallSize = u32 where it <= 700
type SpareRoom = Int where -20 <= it <= 900
type Gap = Int where 0 <= it <= 12

// A small, crowded track for generated tests. A slot lasts about 10 ms at a SmallRate, and the
// frames are a few slots apart, so that ties, full buffers, padding and late frames are all common.
// A tiny track's sizes are a tenth as large, so that several of its frames would fit in a packet.
pub data Sample {
  spare_room: SpareRoom,
  frames: List<(SmallSize, Gap)>,
  is_tiny: Bool,
  stays_unpacked: Bool,
}

pub const slot_each_ms: Rate = 1_504_000

pub fn tracks_of(samples: [Sample]) -> List<Track> {
  var all = List<Track>()
  for index, sample in samples.first_items(4) {
    var frames = List<Frame>(), due = 0, largest = 0
    scale = if sample.is_tiny { 10 } else { 1 }
    for (drawn_size, gap) in sample.frames.first_items(12) {
      size = u32(drawn_size / scale)
      due += gap * 5000
      largest = max(largest, Int(size))
      frames.push(Frame { size, due })
    }

    buffer = u32(max(largest + sample.spare_room / scale, 0))
    all.push(Track { name: "t{index}", buffer, frames })
  }

  all
}

// The same tracks, of which some or all are packed if `may_pack` is true.
pub fn some_packed(samples: [Sample], may_pack: Bool) -> List<Track> {
  var all = tracks_of(samples)
  for number, edit each_track in all {
    if may_pack and not samples[number].stays_unpacked { each_track = packing.pack(each_track) }
  }

  all
}

// Makes a track from each frame's size and its due time in milliseconds.
pub fn track(name: Str, buffer: u32, frames: [(u32, Int)]) -> Track {
  Track { name, buffer, frames: frames.map(((size, ms)) => Frame { size, due: ms * 1000 }) }
}

// Returns the bytes of a track's frames. They differ from track to track, and don't soon repeat.
pub fn data_of(all: [Track], track_number: Size) -> List<u8> {
  size = all[track_number].frames.sum(frame => Int(frame.size))
  List.filled_by(size, at => u8((at + at / 251 + 100 * track_number) % 251 + 1))
}

pub fn stream_of(all: [Track], plan: Plan) -> List<u8> {
  contents = List.filled_by(all.size, number => data_of(all, number))
  var stream = List<u8>(), positions = List.filled(all.size, 0)
  _ = writer.write(
    all,
    plan,
    (number, edit into) => {
      into.copy_from(contents[number][positions[number]..positions[number] + into.size])
      positions[number] += into.size
    },
    bytes => stream.extend(bytes),
  )

  stream
}

// Returns the stream that join would write for some tracks, or fails if it would refuse them.
pub fn woven(all: [Track], rate: Rate = slot_each_ms) -> List<u8> {
  stream_of(all, plans.plan(all, rate, none))
}

pub fn example_tracks() -> List<Track> {
  [track("a", 300, [(300, 0), (150, 3), (300, 5)]), track("b", 9, [(0, 9)])]
}

// Its packets are three of header, a, a, a, b, padding, a and a. The clock starts at packet 5.
pub fn example_stream() -> List<u8> { woven(example_tracks()) }

// Pads each packet with zeros, and adds its checksum.
pub fn sealed(contents: [List<u8>]) -> List<u8> {
  var stream = List<u8>(), covered = List<u8>()
  for content in contents {
    packet = content + List.filled(184 - content.size, u8(0))
    covered.extend(packet)
    stream.extend(packet)
    stream.put_be32(crc.crc32c(0, covered))
  }

  stream
}

// Replaces some bytes, and mends the checksums, as a faulty or hostile writer would.
pub fn forged(take stream: List<u8>, packet: Size, offset: Size, bytes: [u8]) -> List<u8> {
  at = packet * packets.size + offset
  stream[at..at + bytes.size].copy_from(bytes)
  var checksum = u32(0)
  for start in 0..stream.size by packets.size {
    checksum = container.seal(edit stream[start..start + packets.size], checksum)
  }

  stream
}

// The part of a frame that a packet has. It has no bytes if it's just the label.
pub data PlainPart { frame: Int, due: Int, bytes: Int }

// Cuts a track into packets a byte at a time, by the rule in NOTES.md on where a frame begins. It
// ignores the frames' offsets, so that it can check the code that chose them.
pub fn plain_cut(original: Track) -> List<List<PlainPart>> {
  var cut = List<List<PlainPart>>(), left = 0
  for index, frame in original.frames {
    no_bytes = PlainPart { frame: index, due: frame.due, bytes: 0 }
    shares = original.is_packed
      and left >= 11
      and original.frames[..index + 1]
          .filter(other => other.due >= cut[cut.size - 1][0].due)
          .sum(other => Int(other.size))
        <= original.buffer
    if shares {
      cut[cut.size - 1].push(no_bytes)
      left -= 11
    } else {
      cut.push([no_bytes])
      left = 183 - 10
    }

    for _ in 0..frame.size {
      if left == 0 {
        cut.push([no_bytes])
        left = 183
      }

      edit packet = cut[cut.size - 1]
      packet[packet.size - 1].bytes += 1
      left -= 1
    }
  }

  cut
}

// A stream of one packed track, worked by hand. A slot lasts 1 ms, and the clock starts at
// packet 3. Its frames are 3 bytes due at 0 ms, none at 1 ms, 137 at 2 ms, 5 at 3 ms and 2 at 4 ms.
// The fourth has only its label in the first packet.
pub fn packed_by_hand() -> List<u8> {
  sealed([
    ['W', 'E', 'A', 'V', 2, 1, 0, 0x16, 0xf3, 0, 0, 0, 0, 0, 0, 0, 0, 3],
    concat([[0, 0, 0, 145, 0, 0, 0, 0, 0, 0, 0, 5, 1, 'a'], List.filled(159, u8(0)), [1]]),
    concat([
      [0, 0, 0, 0, 3, 0, 0, 0, 0, 0, 0, 1, 2, 3],
      [1, 0, 0, 0, 0, 0, 0, 0, 0, 0x03, 0xe8],
      [1, 0, 0, 0, 137, 0, 0, 0, 0, 0x07, 0xd0],
      List.filled_by(137, at => u8(4 + at)),
      [1, 0, 0, 0, 5, 0, 0, 0, 0, 0x0b, 0xb8],
    ]),
    concat([[0, 141, 142, 143, 144, 145], [1, 0, 0, 0, 2, 0, 0, 0, 0, 0x0f, 0xa0, 146, 147]]),
  ])
}
