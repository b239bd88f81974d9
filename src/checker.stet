// Reads a stream as a player would, and stops at the first thing that's wrong with it. It knows
// nothing of how the stream was scheduled.

must only panic explicitly

import ./buffers { Buffer }
import ./container { StreamHeader, TrackHeader }
import ./packets { Offset }
import ./rules
import ./streams { Packet, Received }
import ./timing { Rate }
import ./tracks { Frame, Micros }

pub data FrameName { track: Text, index: Size }

pub type Problem =
  | not_a_stream
  | unknown_version(u8)
  | damaged
  | bad_header
  | unknown_track(u8)
  | unlisted(FrameName)
  | out_of_order(FrameName)
  | late(FrameName, due: Micros)
  | overflow(FrameName, excess: Int)
  | header_cut_short
  | cut_short(FrameName)
  | trailing_bytes

pub data Fault { packet: Size, problem: Problem }

// The part of a frame that one packet carries.
pub data Piece { track: Size, frame: Frame, bytes: [u8], is_last: Bool }

pub type Event = track(TrackHeader) | piece(Piece)

pub type Receiver {
  pub readonly header: TrackHeader,
  pub readonly bytes: i128 = 0,
  pub readonly packets: Size = 0,
  pub readonly unpacked: i128 = 0,  // how many packets its complete frames would take unpacked
  pub readonly fullest: u32 = 0,
  least_margin: i128? = none,  // in ticks, from a frame's completion to its due time
  rate: Rate,
  buffer: Buffer,
  completed: Size = 0,
  frame: Frame = Frame { size: 0, due: 0 },  // the latest to have begun
  remaining: u32 = 0,                        // its bytes that are still to come
  received: ProofOnly<Received> = proof_only(Received {}),
  now: ProofOnly<Int> = proof_only(Int.min_value()),  // the slot of the latest packet
}
  // The running totals agree with all that has been received.
  claim @completed == @received.frames.size <= @header.frame_count
  claim @received.partial == if @remaining > 0 { @frame } else { none }
  claim @received.arrived == if @remaining > 0 { @frame.size - @remaining } else { 0 }
  claim (@received.frames.last()?.due else 0) <= @frame.due
  claim if @remaining == 0 { (@received.frames.last()?.due else 0) == @frame.due }
  // From now on, the buffer holds just the bytes that aren't due yet.
  claim @buffer.capacity == @header.buffer and @buffer.arriving == @received.arrived
  claim @buffer.has_none_due_after(@frame.due * @rate)
  claim every slot: Int {
    if slot >= @now {
      @buffer.not_due_by(slot * timing.slot_scale)
        == rules.bytes_waiting(@received.frames, @rate, slot) + @received.arrived
    }
  }

// What a sound stream held.
pub data Summary { header: StreamHeader, receivers: List<Receiver>, packets: Size, padding: Size }

// The packets that have passed.
pub type Passed {
  count: Size = 0,
  checksum: u32 = 0,
  pub readonly stream: ProofOnly<List<Packet>> = proof_only([]),
}
  claim @count == @stream.size and @checksum == streams.last_checksum(@stream)
  claim streams.has_no_fault(@stream)

fn Passed.add(edit self, packet: [u8]) {
  require packet.size == packets.size
  proved require streams.may_follow(@stream, packet)
  claim @stream == old @stream + [packet]

  @count += 1
  @checksum = packet.load_be32(container.checksum_at)
  @stream = proof_only(@stream + [packet])
}

pub type Checker {
  header: StreamHeader? = none,
  receivers: List<Receiver> = [],
  pub readonly passed: Passed = Passed {},
  padding: Size = 0,
  unfinished_tracks: Int = 0,  // of those whose headers have been read

  // A receiver may have taken some of a packet's frames before it refuses one, and so can't go on.
  pub readonly stopped_by: Problem? = none,
}
  claim @header == streams.header_of(@passed.stream) and (@header is none) == (@passed.count == 0)
  claim @receivers.size == max(min(@passed.count, streams.header_size(@passed.stream)) - 1, 0)
  claim every t, receiver in @receivers { streams.track_of(@passed.stream, t) == receiver.header }
  claim if @stopped_by is none {
    @unfinished_tracks == @receivers.count(receiver => not receiver.is_finished())
      and every t, receiver in @receivers {
        receiver.received == streams.received(@passed.stream, t)
      }
  }
  claim every receiver in @receivers {
    @header is some(header)
      and receiver.rate == header.rate
      and receiver.now <= @passed.count - header.delay
  }

pub fn Checker.new() -> Checker { Checker {} }

// Checks the stream's next packets, and passes `visit` what they carry. Only the last call may end
// in part of a packet, which is always a fault.
pub fn Checker.feed<E>(edit self, bytes: [u8], visit: fn(Event) fails E) fails Fault | E {
  claim if succeeds {
    streams.bytes_of(@passed.stream) == streams.bytes_of(old @passed.stream) + bytes
  }

  spec can_go_on = old @stopped_by is none
  claim if succeeds { @stopped_by is none }
  claim every contents: List<u8> {
    if can_go_on
        and streams.is_sound_file(contents)
        and bytes.size % packets.size == 0
        and (streams.bytes_of(old @passed.stream) + bytes).is_prefix_of(contents) {
      never fails Fault
    }
  }

  // A fault is reported at the first packet that has one, and nowhere else.
  claim if can_go_on and fails Fault(fault) {
    at = (fault.packet - old @passed.stream.size) * packets.size
    fault.packet == @passed.stream.size
      and 0 <= at < bytes.size
      and (at + packets.size > bytes.size
        or not streams.may_follow(@passed.stream, bytes[at..at + packets.size]))
  }

  if @stopped_by is some(problem) { fail Fault { packet: @passed.count, problem } }
  var rest = bytes, pieces = List<Piece>()
  while not rest.is_empty() {
    spec done = (@passed.count - old @passed.count) * packets.size

    invariant 0 <= done <= bytes.size and rest == bytes[done..] and @stopped_by is none
    invariant streams.bytes_of(@passed.stream)
      == streams.bytes_of(old @passed.stream) + bytes[..done]

    pieces.clear()
    track = @accept(rest.first_items(packets.size), edit pieces) catch problem {
      fail Fault { packet: @passed.count, problem }
    }

    if track is some(header) { visit(:track(header)) }
    for piece in pieces { visit(:piece(piece)) }
    rest = rest[min(rest.size, packets.size)..]
  }
}

// Fails unless the stream is complete.
pub fn Checker.finish(self) -> Summary fails Fault {
  claim succeeds == (@stopped_by is none and streams.is_sound(@passed.stream))
  claim if succeeds { streams.header_of(@passed.stream) == result.header }

  if @stopped_by is some(problem) { fail Fault { packet: @passed.count, problem } }
  header = @header else fail Fault { packet: 0, problem: :not_a_stream }
  if @what_is_missing(header) is some(problem) { fail Fault { packet: @passed.count, problem } }
  Summary { header, receivers: @receivers, packets: @passed.count, padding: @padding }
}

fn Checker.what_is_missing(self, header: StreamHeader) -> Problem? {
  if @receivers.size < header.track_count { return :header_cut_short }
  receiver = try @receivers.first_where(each => not each.is_finished())
  :cut_short(receiver.frame_name())
}

fn Checker.is_whole(self) -> Bool {
  proved require @stopped_by is none
  claim result == streams.is_whole(@passed.stream)

  @header is some(header) and @unfinished_tracks == 0 and @receivers.size == header.track_count
}

// Whether some pieces are just what a track has gained.
spec fn are_gained(pieces: [Piece], track: Int, before: Received, after: Received) -> Bool {
  (every piece in pieces { piece.track == track })
    and after.bytes == before.bytes + pieces.flat_map(piece => piece.bytes)
    and after.frames
      == before.frames + pieces.filter(piece => piece.is_last).map(piece => piece.frame)
}

spec fn is_carried_by(
  header: TrackHeader?,
  pieces: [Piece],
  packet: Packet,
  earlier: [Packet],
) -> Bool {
  stream = earlier + [packet]
  if earlier.is_empty() { return header is none and pieces.is_empty() }
  if earlier.size < streams.header_size(earlier) {
    return header is not none
      and header == streams.track_of(stream, earlier.size - 1)
      and pieces.is_empty()
  }

  track = packet[0]
  header is none
    and if track == container.padding {
      pieces.is_empty()
    } else {
      are_gained(pieces, track, streams.received(earlier, track), streams.received(stream, track))
    }
}

// Returns the header of the track that a packet introduces, or adds its frames' parts to `pieces`.
inline fn Checker.accept(edit self, packet: [u8], edit pieces: List<Piece>) -> TrackHeader?
    fails Problem {
  from packet

  proved require @stopped_by is none, pieces.is_empty()
  spec earlier = old @passed.stream
  claim succeeds == (packet.size == packets.size and streams.may_follow(earlier, packet))
  claim if succeeds { @passed.stream == earlier + [packet] } else { @passed.stream == earlier }
  claim if succeeds {
    @stopped_by is none and is_carried_by(result, pieces, packet, earlier)
  }

  header = @header else {
    @accept_first(packet)
    return none
  }

  if @is_whole() or packet.size != packets.size {
    fail @what_is_missing(header) else :trailing_bytes
  }

  if container.verify(packet, @passed.checksum) is none { fail :damaged }
  if @receivers.size < header.track_count { return @add_track(packet, header) }
  if packet[0] == container.padding {
    @padding += 1
    @passed.add(packet)
  } else {
    @deliver(packet, header.delay, edit pieces)
  }

  none
}

fn Checker.accept_first(edit self, packet: [u8]) fails Problem {
  proved require @header is none
  claim succeeds == (packet.size == packets.size and streams.may_follow([], packet))
  claim if succeeds { @passed.stream == [packet] } else { @passed.stream.is_empty() }

  if not container.has_magic(packet) { fail :not_a_stream }
  if packet.size != packets.size { fail :header_cut_short }
  if container.other_version(packet) is some(version) { fail :unknown_version(version) }
  if container.verify(packet, 0) is none { fail :damaged }
  @header = container.stream_header(packet) else fail :bad_header
  @passed.add(packet)
}

fn Checker.add_track(edit self, packet: [u8], stream: StreamHeader) -> TrackHeader fails Problem {
  require packet.size == packets.size
  proved require @stopped_by is none, @header == stream, @receivers.size < stream.track_count
  proved require streams.continues_chain(@passed.stream, packet)
  spec earlier = old @passed.stream
  claim succeeds == streams.is_new_track(earlier, packet)
  claim if succeeds { @passed.stream == earlier + [packet] } else { @passed.stream == earlier }
  claim if succeeds { result == container.track_header(packet, stream.has_packing) }

  header = container.track_header(packet, stream.has_packing) else fail :bad_header
  if @receivers.any(other => other.header.name == header.name) { fail :bad_header }
  proof streams.one_more(earlier, packet)
  if header.frame_count > 0 { @unfinished_tracks += 1 }
  @receivers.push(Receiver(header, stream.rate))
  @passed.add(packet)
  header
}

inline fn Checker.deliver(edit self, packet: [u8], delay: Size, edit pieces: List<Piece>)
    fails Problem {
  from packet
  require packet.size == packets.size
  proved require @stopped_by is none, pieces.is_empty()
  proved require @header is some(header)
    and header.delay == delay
    and @receivers.size == header.track_count
  proved require streams.continues_chain(@passed.stream, packet)
  spec earlier = old @passed.stream
  claim succeeds == streams.can_be_played(earlier, packet)
  claim if succeeds { @passed.stream == earlier + [packet] } else { @passed.stream == earlier }
  claim if succeeds { @stopped_by is none }
  claim if succeeds {
    before = streams.received(earlier, packet[0])
    are_gained(pieces, packet[0], before, streams.received(earlier + [packet], packet[0]))
  }

  edit receiver = @receivers.get(packet[0]) else fail :unknown_track(packet[0])
  receiver.receive(packet, @passed.count - delay, edit pieces) catch problem {
    @stopped_by = problem
    fail problem
  }

  proof streams.one_more(earlier, packet)
  if receiver.is_finished() { @unfinished_tracks -= 1 }
  @passed.add(packet)
}

fn Receiver.new(header: TrackHeader, rate: Rate) -> Receiver {
  Receiver { header, rate, buffer: Buffer.new(header.buffer) }
}

// Returns how near a frame came to being late, rounded down. It's none if no frame is complete.
pub fn Receiver.least_margin_in_micros(self) -> i128? { @least_margin.map(ticks => ticks / @rate) }

fn Receiver.is_finished(self) -> Bool { @completed >= @header.frame_count }

fn Receiver.frame_name(self) -> FrameName { FrameName { track: @header.name, index: @completed } }

spec fn Receiver.is_next(self, name: FrameName) -> Bool {
  name.track == @header.name and name.index == @received.frames.size
}

// Takes in a packet, and adds its parts to `pieces`. Slots count from when the clock starts.
inline fn Receiver.receive(edit self, packet: [u8], slot: Int, edit pieces: List<Piece>)
    fails Problem {
  from packet
  require packet.size == packets.size
  proved require @now <= slot, pieces.is_empty()
  spec before = old @received
  spec can_take = before.can_take(packet, 0, old @header, old @rate, slot)
  spec after = before.after(packet, 0, old @header.is_packed)
  claim succeeds == can_take and @now == slot
  claim if succeeds {
    @received == after and are_gained(pieces, packet[0], before, after)
  }

  @packets += 1
  var used = @receive_part(packet, 0, slot, edit pieces)
  while @header.is_packed and container.has_label_at(packet, used) {
    invariant @now == slot and are_gained(pieces, packet[0], before, @received)
    invariant if @header.is_packed and container.has_label_at(packet, used) {
      @remaining == 0
        and can_take == @received.can_take(packet, Offset(used), @header, @rate, slot)
        and after == @received.after(packet, Offset(used), true)
    } else {
      can_take and after == @received
    }

    used = @receive_part(packet, Offset(used), slot, edit pieces)
  }
}

// Takes in the part of a frame that's at an offset, and returns the offset of its end.
inline fn Receiver.receive_part(
  edit self,
  packet: [u8],
  offset: Offset,
  slot: Int,
  edit pieces: List<Piece>,
) -> Size fails Problem {
  from packet
  require packet.size == packets.size
  proved require @now <= slot

  // A part is refused if it breaks a rule, and only then. The problem says which rule and frame.
  spec before = old @received
  spec is_listed = before.frames.size < old @header.frame_count
  spec is_on_time = before.is_on_time(packet, offset, old @rate, slot)
  spec too_many = before.level_with(packet, offset, old @rate, slot) - old @header.buffer
  claim succeeds
    == (is_listed and before.is_in_order(packet, offset) and is_on_time and too_many <= 0)
  claim if fails problem {
    match problem {
      :unlisted(name) => @is_next(name) and not is_listed
      :out_of_order(name) => @is_next(name) and not before.is_in_order(packet, offset)
      :late(name, at) =>
        @is_next(name) and not is_on_time and at == before.frame_at(packet, offset).due
      :overflow(name, excess) => @is_next(name) and excess == too_many and excess > 0
      else => false
    }
  }

  claim @now == slot
    and @received == if succeeds { before.after_part(packet, offset) } else { before }
  claim if succeeds {
    piece = before.piece_in(packet, offset)
    frame = before.frame_at(packet, offset)
    result == before.start_of(offset) + piece.size
      and pieces
        == old pieces + [Piece { track: packet[0], frame, bytes: piece, is_last: @remaining == 0 }]
  }

  @now = proof_only(slot)
  if @is_finished() { fail :unlisted(@frame_name()) }
  is_first = @remaining == 0
  frame = if is_first { container.label(packet, offset) } else { @frame }
  if frame.due < @frame.due { fail :out_of_order(@frame_name()) }

  remaining = if is_first { frame.size } else { @remaining }
  data_at = if is_first { packets.label_end(offset) } else { Int(offset) }
  bytes = packet[1 + data_at..container.checksum_at].first_items(remaining)
  start = i128(slot) * timing.slot_scale
  end = start + timing.slot_scale
  due = i128(frame.due) * @rate
  @buffer.receive(u8(bytes.size), due, start, end) catch violation {
    fail match violation {
      :late => Problem.late(@frame_name(), frame.due)
      :overflow(excess) => Problem.overflow(@frame_name(), excess)
    }
  }

  @received = proof_only(@received.after_part(packet, offset))
  @frame = frame
  @remaining = remaining - u32(bytes.size)
  @bytes += bytes.size
  @fullest = max(@fullest, @buffer.level)
  if @remaining == 0 {
    @buffer.complete_frame(due)
    @completed += 1
    @unpacked += packets.needed_unpacked(frame.size)
    @least_margin = min(@least_margin else due - end, due - end)
  }

  pieces.push(Piece { track: packet[0], frame, bytes, is_last: @remaining == 0 })
  data_at + bytes.size
}
