// What a stream's packets mean to a player, for the claims of the checker and the writer. This
// follows the description in container.stet. It shares only that file's readers of single fields
// with the checker, and their own claims say that they undo the writers.

import ./container { StreamHeader, TrackHeader }
import ./packets { Offset }
import ./rules
import ./timing { slot_scale }
import ./tracks { Frame, Track }

pub type Packet = List<u8> where it.size == packets.size

// What some packets of one track have brought.
pub spec data Received {
  frames: List<Frame> = [],  // those that are complete
  partial: Frame? = none,    // one that has begun, and isn't complete
  arrived: Int = 0,          // how many of that one's bytes have come
  bytes: List<u8> = [],      // all of the bytes, end to end
}

// A packet has a part of one frame at offset 0 in its body. If its track is packed, it may have
// parts of more. Returns the frame that the track's next part belongs to.
pub spec fn Received.frame_at(self, packet: Packet, offset: Offset) -> Frame {
  @partial else container.label(packet, offset)
}

// Returns where that part's bytes begin in the body.
pub spec fn Received.start_of(self, offset: Offset) -> Int {
  if @partial is none { packets.label_end(offset) } else { offset }
}

pub spec fn Received.piece_in(self, packet: Packet, offset: Offset) -> [u8] {
  space = packet[1 + @start_of(offset)..container.checksum_at]
  space[..min(space.size, max(@frame_at(packet, offset).size - @arrived, 0))]
}

pub spec fn Received.after_part(self, packet: Packet, offset: Offset) -> Received {
  (frame, piece) = (@frame_at(packet, offset), @piece_in(packet, offset))
  (arrived, bytes) = (@arrived + piece.size, @bytes + piece)
  if arrived == frame.size { return Received { frames: @frames + [frame], bytes } }
  Received { frames: @frames, partial: frame, arrived, bytes }
}

// Returns the offset of the part after that one, if the packet has another.
pub spec fn Received.next_part(self, packet: Packet, offset: Offset, is_packed: Bool) -> Offset? {
  end = @start_of(offset) + @piece_in(packet, offset).size
  if is_packed and offset < end and container.has_label_at(packet, end) {
    Offset(end)
  } else {
    none
  }
}

// Adds all of a packet's parts from an offset on.
pub spec fn Received.after(self, packet: Packet, offset: Offset, is_packed: Bool) -> Received {
  decreases packets.body_size - offset

  next = @next_part(packet, offset, is_packed) else return @after_part(packet, offset)
  @after_part(packet, offset).after(packet, next, is_packed)
}

pub spec fn Received.is_in_order(self, packet: Packet, offset: Offset) -> Bool {
  (@frames.last()?.due else 0) <= @frame_at(packet, offset).due
}

// Whether a packet ends by the due time of a part's frame. Slots count from when the player's clock
// starts.
pub spec fn Received.is_on_time(
  self,
  packet: Packet,
  offset: Offset,
  rate: Int,
  slot: Int,
) -> Bool {
  (slot + 1) * slot_scale <= @frame_at(packet, offset).due * rate
}

// Returns how many bytes the buffer has to hold as a packet begins, up to the end of a part.
pub spec fn Received.level_with(self, packet: Packet, offset: Offset, rate: Int, slot: Int) -> Int {
  rules.bytes_waiting(@frames, rate, slot) + @arrived + @piece_in(packet, offset).size
}

pub spec fn Received.can_take_part(
  self,
  packet: Packet,
  offset: Offset,
  track: TrackHeader,
  rate: Int,
  slot: Int,
) -> Bool {
  @frames.size < track.frame_count
    and @is_in_order(packet, offset)
    and @is_on_time(packet, offset, rate, slot)
    and @level_with(packet, offset, rate, slot) <= track.buffer
}

// Whether all of a packet's parts from an offset on keep the rules.
pub spec fn Received.can_take(
  self,
  packet: Packet,
  offset: Offset,
  track: TrackHeader,
  rate: Int,
  slot: Int,
) -> Bool {
  decreases packets.body_size - offset

  if not @can_take_part(packet, offset, track, rate, slot) { return false }
  next = @next_part(packet, offset, track.is_packed) else return true
  @after_part(packet, offset).can_take(packet, next, track, rate, slot)
}

pub spec fn bytes_of(stream: [Packet]) -> [u8] { stream.flat_map(packet => packet) }

pub spec fn header_of(stream: [Packet]) -> StreamHeader? {
  if stream.is_empty() { none } else { container.stream_header(stream[0]) }
}

pub spec fn has_packing(stream: [Packet]) -> Bool { header_of(stream)?.has_packing else false }

pub spec fn track_of(stream: [Packet], track: Int) -> TrackHeader? {
  if not (0 < 1 + track < stream.size) { return none }
  container.track_header(stream[1 + track], has_packing(stream))
}

pub spec fn is_packed(stream: [Packet], track: Int) -> Bool {
  track_of(stream, track)?.is_packed else false
}

pub spec fn header_size(stream: [Packet]) -> Int { 1 + Int(header_of(stream)?.track_count else 0) }

// Returns what a stream, or the start of one, carries for a track.
pub spec fn received(stream: [Packet], track: Int) -> Received {
  if stream.size <= header_size(stream) { return Received {} }
  (earlier, packet) = (stream[..stream.size - 1], stream[stream.size - 1])
  before = received(earlier, track)
  if packet[0] == track { before.after(packet, 0, is_packed(earlier, track)) } else { before }
}

pub spec fn last_checksum(stream: [Packet]) -> u32 {
  if stream.last() is some(packet) { packet.load_be32(container.checksum_at) } else { 0 }
}

// Whether a stream has all of its header, and every frame that the header lists.
pub spec fn is_whole(stream: [Packet]) -> Bool {
  header = header_of(stream) else return false
  every t in 0..Int(header.track_count) {
    track_of(stream, t) is some(track) and received(stream, t).frames.size == track.frame_count
  }
}

// Whether a packet's checksum follows from the `earlier` ones', and the stream hasn't ended.
pub spec fn continues_chain(earlier: [Packet], packet: Packet) -> Bool {
  container.verify(packet, last_checksum(earlier)) is not none and not is_whole(earlier)
}

// Whether a packet keeps the rules if it comes straight after the `earlier` ones.
pub spec fn may_follow(earlier: [Packet], packet: Packet) -> Bool {
  if not continues_chain(earlier, packet) { return false }
  if earlier.is_empty() { return is_first_packet(packet) }
  if earlier.size < header_size(earlier) { return is_new_track(earlier, packet) }
  packet[0] == container.padding or can_be_played(earlier, packet)
}

pub spec fn is_first_packet(packet: Packet) -> Bool {
  container.has_magic(packet)
    and container.other_version(packet) is none
    and container.stream_header(packet) is not none
}

pub spec fn is_new_track(earlier: [Packet], packet: Packet) -> Bool {
  track = container.track_header(packet, has_packing(earlier)) else return false
  every t in 0..earlier.size - 1 {
    track_of(earlier, t) is some(other) and other.name != track.name
  }
}

pub spec fn can_be_played(earlier: [Packet], packet: Packet) -> Bool {
  header = header_of(earlier) else return false
  track = track_of(earlier, packet[0]) else return false
  packet[0] < header.track_count
    and received(earlier, packet[0])
      .can_take(packet, 0, track, header.rate, earlier.size - header.delay)
}

pub spec fn has_no_fault(stream: [Packet]) -> Bool {
  packet = stream.last() else return true
  earlier = stream[..stream.size - 1]
  has_no_fault(earlier) and may_follow(earlier, packet)
}

// Whether a stream is whole, undamaged, and never overflows a buffer or brings a frame late.
pub spec fn is_sound(stream: [Packet]) -> Bool { has_no_fault(stream) and is_whole(stream) }

// Whether each packet ends at least `margin` microseconds before every frame that it completes is
// due. A stream doesn't record its margin, so this is no part of being sound.
pub spec fn keeps_margin(stream: [Packet], margin: Int) -> Bool {
  if stream.size <= header_size(stream) { return true }
  header = header_of(stream) else return false
  (earlier, track) = (stream[..stream.size - 1], stream[stream.size - 1][0])
  if track == container.padding { return keeps_margin(earlier, margin) }
  keeps_margin(earlier, margin) and every i, frame in received(stream, track).frames {
    if i >= received(earlier, track).frames.size {
      (stream.size - header.delay) * slot_scale <= (frame.due - margin) * header.rate
    }
  }
}

// Whether a stream has just these tracks, with the same names, buffers, packing, frames and bytes.
pub spec fn holds(stream: [Packet], all: [Track], contents: [List<u8>]) -> Bool {
  header_size(stream) == 1 + all.size and contents.size == all.size and every t, track in all {
    track_of(stream, t) is some(header)
      and header.name == track.name
      and header.buffer == track.buffer
      and header.is_packed == track.is_packed
      and received(stream, t).frames == track.frames
      and received(stream, t).bytes == contents[t]
  }
}

// Cuts a file into packets.
pub spec fn cut_into_packets(bytes: [u8]) -> List<Packet> {
  last = bytes.size - packets.size
  if last < 0 { [] } else { cut_into_packets(bytes[..last]) + [bytes[last..]] }
}

pub spec fn is_sound_file(bytes: [u8]) -> Bool {
  bytes.size % packets.size == 0 and is_sound(cut_into_packets(bytes))
}

pub proof fn cuts_back(stream: [Packet]) {
  about bytes_of(stream)
  claim bytes_of(stream).size == stream.size * packets.size
  claim cut_into_packets(bytes_of(stream)) == stream
}

// Each packet of a sound file may follow those before it.
pub proof fn next_packet(contents: [u8], earlier: [Packet]) {
  about is_sound_file(contents), bytes_of(earlier)
  spec at = earlier.size * packets.size
  claim if is_sound_file(contents)
      and bytes_of(earlier).is_prefix_of(contents)
      and at < contents.size {
    may_follow(earlier, contents[at..at + packets.size])
  }

  if is_sound_file(contents) and at < contents.size { packet_at(contents, earlier.size) }
}

proof fn packet_at(contents: [u8], index: Int) {
  spec at = index * packets.size

  require contents.size % packets.size == 0,
    has_no_fault(cut_into_packets(contents)),
    0 <= at < contents.size

  claim may_follow(cut_into_packets(contents[..at]), contents[at..at + packets.size])

  if at + packets.size < contents.size {
    packet_at(contents[..contents.size - packets.size], index)
  }
}

// Another packet leaves the headers as they were, and adds to at most one track.
pub proof fn one_more(earlier: [Packet], packet: Packet) {
  require not earlier.is_empty()

  spec stream = earlier + [packet]
  claim header_of(stream) == header_of(earlier)
  claim every t in 0..earlier.size - 1 { track_of(stream, t) == track_of(earlier, t) }
  claim track_of(stream, earlier.size - 1) == container.track_header(packet, has_packing(earlier))
  claim every t in 0..256 {
    received(stream, t)
      == if earlier.size >= header_size(earlier) and packet[0] == t {
        received(earlier, t).after(packet, 0, is_packed(earlier, t))
      } else {
        received(earlier, t)
      }
  }
}
