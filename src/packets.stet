// How frames are cut into packets. Each frame begins a new packet, with a label that gives its size
// and due time. Its bytes follow the label, and go on in its track's next packets.

must not panic

pub const size = 188
pub const body_size = 183  // A packet has one byte before its body, and a checksum after it.
pub const label_size = 10

// A stream begins with one packet about itself, and one about each track.
pub fn in_header(track_count: Size) -> Int { 1 + track_count }

// Even an empty frame needs a packet, for its label.
pub fn in_frame(frame_size: u32) -> Int { (Int(frame_size) + label_size).ceil_div(body_size) }

// Returns how many of a frame's bytes are in its first `count` packets.
pub fn bytes_in_first(count: Size, frame_size: u32) -> Int {
  require count <= in_frame(frame_size)

  if count == 0 { 0 } else { min(count * body_size - label_size, Int(frame_size)) }
}

// Returns how many of a frame's packets, counting from its first, fit in `room` bytes of a buffer.
pub fn that_fit(frame_size: u32, room: u32) -> Int {
  claim 0 <= result <= in_frame(frame_size)
  claim bytes_in_first(result, frame_size) <= room
  claim result == in_frame(frame_size) or bytes_in_first(result + 1, frame_size) > room

  if frame_size <= room { in_frame(frame_size) } else { (Int(room) + label_size) / body_size }
}

expect [0, 173, 174, 356, 357].map(bytes => in_frame(u32(bytes))) == [1, 1, 2, 2, 3]
expect [0, 1, 2, 3].map(count => bytes_in_first(count, 400)) == [0, 173, 356, 400]
expect [172, 173, 399, 400].map(room => that_fit(400, u32(room))) == [0, 1, 2, 3]
