// How frames are cut into packets. Each frame begins with a label that gives its size and due time.
// Its bytes follow the label, and go on in its track's next packets.
//
// A frame starts a new packet, or in a packed track may share the one where the frame before it
// ends. A packet is owned by the first frame that has a part in it, and is due when that frame is.
// So a small frame may own none.

must not panic

import ./tracks { Frame }

pub const size = 188
pub const body_size = 183  // A packet has one byte before its body, and a checksum after it.
pub const label_size = 10
pub const shared_label_size = 11  // Partway through a packet, a mark comes before the label.

// Where a label begins in a packet's body. It's never cut in two.
pub type Offset = u8 where it <= body_size - shared_label_size

// A stream begins with one packet about itself, and one about each track.
pub fn in_header(track_count: Size) -> Int { 1 + track_count }

// Returns how many packets a frame takes unpacked. Even an empty frame needs one, for its label.
pub fn in_frame(frame_size: u32) -> Int { (Int(frame_size) + label_size).ceil_div(body_size) }

// Returns where a frame's bytes begin in the body of the packet that has its label.
pub fn label_end(offset: Offset) -> Size {
  if offset == 0 { label_size } else { Int(offset) + shared_label_size }
}

// The same, but counting from the first packet that it owns. That's the next one if it shares.
fn lead(frame: Frame) -> Int {
  label_end(frame.offset) - if frame.offset == 0 { 0 } else { body_size }
}

pub fn owned_by(frame: Frame) -> Size { (frame.size + lead(frame) + body_size - 1) / body_size }

// Returns how much of its last packet's body is in use where a frame ends.
pub fn end_of(frame: Frame) -> Size { frame.size + lead(frame) - (owned_by(frame) - 1) * body_size }

// Returns how many of a frame's bytes are in its first `count` packets.
pub fn bytes_in_first(count: Size, frame_size: u32) -> Int {
  require count <= in_frame(frame_size)

  if count == 0 { 0 } else { min(count * body_size - label_size, Int(frame_size)) }
}

// Returns how many of a frame's packets, counting from its first, fit in `room` bytes of a buffer.
pub fn that_fit(frame_size: u32, room: u32) -> Int {
  claim 0 <= result <= in_frame(frame_size)
  claim bytes_in_first(result, frame_size) <= room
  claim result == in_frame(frame_size) or bytes_in_first(result + 1, frame_size) > room

  if frame_size <= room { in_frame(frame_size) } else { (Int(room) + label_size) / body_size }
}

expect [0, 173, 174, 356, 357].map(bytes => in_frame(u32(bytes))) == [1, 1, 2, 2, 3]
expect [0, 1, 2, 3].map(count => bytes_in_first(count, 400)) == [0, 173, 356, 400]
expect [172, 173, 399, 400].map(room => that_fit(400, u32(room))) == [0, 1, 2, 3]
