// What a stream's packets mean to a player, for the claims of the checker and the writer. This
// follows the description in container.stet, and uses none of their functions.

import ./container
import ./packets
import ./rules
import ./timing { slot_scale }
import ./tracks { Frame }

pub type Packet = List<u8> where it.size == packets.size

// What some packets of one track have brought.
pub spec data Received {
  frames: List<Frame> = [],  // those that are complete
  partial: Frame? = none,    // one that has begun, and isn't complete
  arrived: Int = 0,          // how many of that one's bytes have come
  bytes: List<u8> = [],      // all of the bytes, end to end
}

// Returns the frame that the track's next packet is a part of.
pub spec fn Received.frame_of(self, packet: Packet) -> Frame {
  @partial else container.label(packet)
}

// Returns the bytes of that frame which the packet has.
pub spec fn Received.piece_in(self, packet: Packet) -> [u8] {
  body = packet[1..container.checksum_at]
  space = if @partial is none { body[packets.label_size..] } else { body }
  space[..min(space.size, max(@frame_of(packet).size - @arrived, 0))]
}

pub spec fn Received.after(self, packet: Packet) -> Received {
  (frame, piece) = (@frame_of(packet), @piece_in(packet))
  (arrived, bytes) = (@arrived + piece.size, @bytes + piece)
  if arrived == frame.size { return Received { frames: @frames + [frame], bytes } }
  Received { frames: @frames, partial: frame, arrived, bytes }
}

pub spec fn Received.is_in_order(self, packet: Packet) -> Bool {
  (@frames.last()?.due else 0) <= @frame_of(packet).due
}

// Whether a packet ends by its frame's due time. Slots count from when the player's clock starts.
pub spec fn Received.is_on_time(self, packet: Packet, rate: Int, slot: Int) -> Bool {
  (slot + 1) * slot_scale <= @frame_of(packet).due * rate
}

// Returns how many bytes the buffer has to hold as a packet begins.
pub spec fn Received.level_with(self, packet: Packet, rate: Int, slot: Int) -> Int {
  rules.bytes_waiting(@frames, rate, slot) + @arrived + @piece_in(packet).size
}
