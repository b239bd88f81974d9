// How frames are cut into packets. Each frame begins with a label that gives its size and due time.
// Its bytes follow the label, and go on in its track's next packets.
//
// A frame starts a new packet, or in a packed track may share the one where the frame before it
// ends. A packet is owned by the first frame that has a part in it, and is due when that frame is.
// So a small frame may own none.

must not panic

import ./tracks { Frame }

pub const size = 188
pub const body_size = 183  // A packet has one byte before its body, and a checksum after it.
pub const label_size = 10
pub const shared_label_size = 11  // Partway through a packet, a mark comes before the label.

// Where a label begins in a packet's body. It's never cut in two.
pub type Offset = u8 where it <= body_size - shared_label_size

// A stream begins with one packet about itself, and one about each track.
pub fn in_header(track_count: Size) -> Int { 1 + track_count }

// Returns how many packets a frame takes unpacked. Even an empty frame needs one, for its label.
pub fn needed_unpacked(frame_size: u32) -> Int {
  (Int(frame_size) + label_size).ceil_div(body_size)
}

// Returns where a frame's bytes begin in the body of the packet that has its label.
pub fn label_end(offset: Offset) -> Size {
  if offset == 0 { label_size } else { Int(offset) + shared_label_size }
}

// The same, but counting from the first packet that it owns. That's the next one if it shares.
fn lead(frame: Frame) -> Int {
  label_end(frame.offset) - if frame.offset == 0 { 0 } else { body_size }
}

pub fn owned_by(frame: Frame) -> Size { (frame.size + lead(frame) + body_size - 1) / body_size }

// Returns how much of its last packet's body is in use where a frame ends.
pub fn end_of(frame: Frame) -> Size { frame.size + lead(frame) - (owned_by(frame) - 1) * body_size }

// Returns how many of a frame's bytes have gone with the first `count` packets that it owns. That
// includes any in the packet that it shares before those.
pub fn bytes_in_first(count: Size, frame: Frame) -> Size {
  require count <= owned_by(frame)

  min(max(count * body_size - lead(frame), 0), Int(frame.size))
}

// Whether these are just the frames that begin in the packet where the one before them ends.
pub spec fn are_sharers(frames: [Frame], start: Int, end: Int) -> Bool {
  0 <= start <= end <= frames.size
    and (every i in start..end {
      frames[i].offset > 0 and (i + 1 == end or owned_by(frames[i]) == 0)
    })
    and (end == frames.size
      or frames[end].offset == 0
      or (start < end and owned_by(frames[end - 1]) > 0))
}

// Returns the frames that begin in the packet where an earlier one ends.
pub fn sharing_with(frames: [Frame], index: Size) -> [Frame] {
  require index < frames.size
  claim are_sharers(frames, index + 1, index + 1 + result.size)
  claim result == frames[index + 1..index + 1 + result.size]

  var end = index + 1
  while end < frames.size and frames[end].offset > 0 {
    end += 1
    if owned_by(frames[end - 1]) > 0 { break }
  }

  frames[index + 1..end]
}

// Returns how many of the packets that a frame owns, counting from its first, fit in `room` bytes
// of a buffer. The last one also has some `shared` bytes of later frames.
pub fn that_fit(frame: Frame, shared: Size, room: u32) -> Size {
  spec owned = owned_by(frame)
  claim result <= owned
  claim result == 0
    or bytes_in_first(result, frame) + (if result == owned { shared } else { 0 }) <= room
  claim result == owned
    or bytes_in_first(result + 1, frame) + (if result + 1 == owned { shared } else { 0 }) > room

  if frame.size + shared <= room { return owned_by(frame) }
  max(min((room + lead(frame)) / body_size, owned_by(frame) - 1), 0)
}

expect [0, 173, 174, 356, 357].map(bytes => needed_unpacked(u32(bytes))) == [1, 1, 2, 2, 3]

const alone = Frame { size: 400, due: 0 }
const sharer = Frame { size: 300, due: 0, offset: 44 }

expect [0, 1, 2, 3].map(count => bytes_in_first(count, alone)) == [0, 173, 356, 400]
expect [0, 1].map(count => bytes_in_first(count, sharer)) == [128, 300]
expect [172, 173, 399, 400].map(room => that_fit(alone, 0, u32(room))) == [0, 1, 2, 3]
expect [400, 527, 528].map(room => that_fit(alone, 128, u32(room))) == [2, 2, 3]
