// Reads a stream as a player would, and stops at the first thing that's wrong with it. It knows
// nothing of how the stream was scheduled.

must only panic explicitly

import ./buffers { Buffer }
import ./container { StreamHeader, TrackHeader }
import ./packets
import ./rules
import ./streams { Packet, Received }
import ./timing { Rate }
import ./tracks { Frame, Micros }

pub data FrameName { track: Text, index: Size }

pub type Problem =
  | not_a_stream
  | unknown_version(u8)
  | damaged
  | bad_header
  | unknown_track(u8)
  | unlisted(FrameName)
  | out_of_order(FrameName)
  | late(FrameName, due: Micros)
  | overflow(FrameName, excess: Int)
  | header_cut_short
  | cut_short(FrameName)
  | trailing_bytes

pub data Fault { packet: Size, problem: Problem }

// The part of a frame that one packet carries.
pub data Piece { track: Size, frame: Frame, bytes: [u8], is_last: Bool }

pub type Event = track(TrackHeader) | piece(Piece)

pub type Receiver {
  pub readonly header: TrackHeader,
  pub readonly bytes: i128 = 0,
  pub readonly fullest: u32 = 0,
  pub readonly least_margin: i128? = none,  // in ticks, from a frame's completion to its due time
  rate: Rate,
  buffer: Buffer,
  completed: Size = 0,
  frame: Frame = Frame { size: 0, due: 0 },  // the latest to have begun
  remaining: u32 = 0,                        // its bytes that are still to come
  received: ProofOnly<Received> = proof_only(Received {}),
  now: ProofOnly<Int> = proof_only(Int.min_value()),  // the slot of the latest packet
}
  // The running totals agree with all that has been received.
  claim @completed == @received.frames.size <= @header.frame_count
  claim @received.partial == if @remaining > 0 { @frame } else { none }
  claim @received.arrived == if @remaining > 0 { @frame.size - @remaining } else { 0 }
  claim (@received.frames.last()?.due else 0) <= @frame.due
  claim if @remaining == 0 { (@received.frames.last()?.due else 0) == @frame.due }
  // From now on, the buffer holds just the bytes that aren't due yet.
  claim @buffer.capacity == @header.buffer and @buffer.arriving == @received.arrived
  claim @buffer.has_none_due_after(@frame.due * @rate)
  claim every slot: Int {
    if slot >= @now {
      @buffer.not_due_by(slot * timing.slot_scale)
        == rules.bytes_waiting(@received.frames, @rate, slot) + @received.arrived
    }
  }

// What a sound stream held.
pub data Summary { header: StreamHeader, receivers: List<Receiver>, packets: Size, padding: Size }

// The packets that have passed.
pub type Passed {
  count: Size = 0,
  checksum: u32 = 0,
  pub readonly stream: ProofOnly<List<Packet>> = proof_only([]),
}
  claim @count == @stream.size and @checksum == streams.last_checksum(@stream)
  claim streams.has_no_fault(@stream)

fn Passed.add(edit self, packet: [u8]) {
  require packet.size == packets.size
  proved require streams.may_follow(@stream, packet)
  claim @stream == old @stream + [packet]

  @count += 1
  @checksum = packet.load_be32(container.checksum_at)
  @stream = proof_only(@stream + [packet])
}

pub type Checker {
  header: StreamHeader? = none,
  receivers: List<Receiver> = [],
  pub readonly passed: Passed = Passed {},
  padding: Size = 0,
  unfinished_tracks: Int = 0,  // of those whose headers have been read
}
  claim @header == streams.header_of(@passed.stream) and (@header is none) == (@passed.count == 0)
  claim @receivers.size == max(min(@passed.count, streams.header_size(@passed.stream)) - 1, 0)
  claim @unfinished_tracks == @receivers.count(receiver => not receiver.is_finished())
  claim every t, receiver in @receivers { streams.track_of(@passed.stream, t) == receiver.header }
  claim every t, receiver in @receivers { receiver.received == streams.received(@passed.stream, t) }
  claim every receiver in @receivers {
    @header is some(header)
      and receiver.rate == header.rate
      and receiver.now <= @passed.count - header.delay
  }

pub fn Checker.new() -> Checker { Checker {} }

// Checks the stream's next packets, and passes `visit` what they carry. Only the last call may end
// in part of a packet, which is always a fault.
pub fn Checker.feed<E>(edit self, bytes: [u8], visit: fn(Event) fails E) fails Fault | E {
  claim if succeeds {
    streams.bytes_of(@passed.stream) == streams.bytes_of(old @passed.stream) + bytes
  }

  claim every contents: List<u8> {
    if streams.is_sound_file(contents)
        and bytes.size % packets.size == 0
        and (streams.bytes_of(old @passed.stream) + bytes).is_prefix_of(contents) {
      never fails Fault
    }
  }

  // A fault is reported at the first packet that has one, and nowhere else.
  claim if fails Fault(fault) {
    at = (fault.packet - old @passed.stream.size) * packets.size
    fault.packet == @passed.stream.size
      and 0 <= at < bytes.size
      and (at + packets.size > bytes.size
        or not streams.may_follow(@passed.stream, bytes[at..at + packets.size]))
  }

  var rest = bytes
  while not rest.is_empty() {
    spec done = (@passed.count - old @passed.count) * packets.size

    invariant 0 <= done <= bytes.size and rest == bytes[done..]
    invariant streams.bytes_of(@passed.stream)
      == streams.bytes_of(old @passed.stream) + bytes[..done]

    event = @accept(rest.first_items(packets.size)) catch problem {
      fail Fault { packet: @passed.count, problem }
    }

    if event is some(carried) { visit(carried) }
    rest = rest[min(rest.size, packets.size)..]
  }
}

// Fails unless the stream is complete.
pub fn Checker.finish(self) -> Summary fails Fault {
  claim succeeds == streams.is_sound(@passed.stream)
  claim if succeeds { streams.header_of(@passed.stream) == result.header }

  header = @header else fail Fault { packet: 0, problem: :not_a_stream }
  if @what_is_missing(header) is some(problem) { fail Fault { packet: @passed.count, problem } }
  Summary { header, receivers: @receivers, packets: @passed.count, padding: @padding }
}

fn Checker.what_is_missing(self, header: StreamHeader) -> Problem? {
  if @receivers.size < header.track_count { return :header_cut_short }
  receiver = try @receivers.first_where(each => not each.is_finished())
  :cut_short(receiver.frame_name())
}

fn Checker.is_whole(self) -> Bool {
  claim result == streams.is_whole(@passed.stream)

  @header is some(header) and @unfinished_tracks == 0 and @receivers.size == header.track_count
}

// Whether a piece is just what a packet adds to its track.
spec fn Piece.is_in(self, packet: Packet, earlier: [Packet]) -> Bool {
  before = streams.received(earlier, @track)
  after = streams.received(earlier + [packet], @track)
  @track == packet[0]
    and after.bytes == before.bytes + @bytes
    and after.frames == if @is_last { before.frames + [@frame] } else { before.frames }
}

spec fn is_carried_by(event: Event?, packet: Packet, earlier: [Packet]) -> Bool {
  is_in_header = earlier.size < streams.header_size(earlier)
  match event {
    some(:track(header)) =>
      is_in_header and header == streams.track_of(earlier + [packet], earlier.size - 1)
    some(:piece(piece)) =>
      not is_in_header and piece.track != container.padding and piece.is_in(packet, earlier)
    none => earlier.is_empty() or (not is_in_header and packet[0] == container.padding)
  }
}

fn Checker.accept(edit self, packet: [u8]) -> Event? fails Problem {
  spec earlier = old @passed.stream
  claim succeeds == (packet.size == packets.size and streams.may_follow(earlier, packet))
  claim if succeeds { @passed.stream == earlier + [packet] } else { @passed.stream == earlier }
  claim if succeeds { is_carried_by(result, packet, earlier) }

  header = @header else {
    @accept_first(packet)
    return none
  }

  if @is_whole() or packet.size != packets.size {
    fail @what_is_missing(header) else :trailing_bytes
  }

  if container.verify(packet, @passed.checksum) is none { fail :damaged }
  if @receivers.size < header.track_count { return :track(@add_track(packet, header.rate)) }
  if packet[0] != container.padding { return :piece(@deliver(packet, header.delay)) }

  @padding += 1
  @passed.add(packet)
  none
}

fn Checker.accept_first(edit self, packet: [u8]) fails Problem {
  proved require @header is none
  claim succeeds == (packet.size == packets.size and streams.may_follow([], packet))
  claim if succeeds { @passed.stream == [packet] } else { @passed.stream.is_empty() }

  if not container.has_magic(packet) { fail :not_a_stream }
  if packet.size != packets.size { fail :header_cut_short }
  if container.other_version(packet) is some(version) { fail :unknown_version(version) }
  if container.verify(packet, 0) is none { fail :damaged }
  @header = container.stream_header(packet) else fail :bad_header
  @passed.add(packet)
}

fn Checker.add_track(edit self, packet: [u8], rate: Rate) -> TrackHeader fails Problem {
  require packet.size == packets.size
  proved require @header is some(header)
    and header.rate == rate
    and @receivers.size < header.track_count
  proved require streams.carries_on(@passed.stream, packet)
  spec earlier = old @passed.stream
  claim succeeds == streams.is_new_track(earlier, packet)
  claim if succeeds { @passed.stream == earlier + [packet] } else { @passed.stream == earlier }
  claim if succeeds { result == container.track_header(packet) }

  header = container.track_header(packet) else fail :bad_header
  if @receivers.any(other => other.header.name == header.name) { fail :bad_header }
  proof streams.one_more(earlier, packet)
  if header.frame_count > 0 { @unfinished_tracks += 1 }
  @receivers.push(Receiver(header, rate))
  @passed.add(packet)
  header
}

fn Checker.deliver(edit self, packet: [u8], delay: Size) -> Piece fails Problem {
  from packet
  require packet.size == packets.size
  proved require @header is some(header)
    and header.delay == delay
    and @receivers.size == header.track_count
  proved require streams.carries_on(@passed.stream, packet)
  spec earlier = old @passed.stream
  claim succeeds == streams.can_be_played(earlier, packet)
  claim if succeeds { @passed.stream == earlier + [packet] } else { @passed.stream == earlier }
  claim if succeeds { result.is_in(packet, earlier) }

  edit receiver = @receivers.get(packet[0]) else fail :unknown_track(packet[0])
  bytes = receiver.receive(packet, @passed.count - delay)
  proof streams.one_more(earlier, packet)
  if receiver.is_finished() { @unfinished_tracks -= 1 }
  @passed.add(packet)
  Piece { track: packet[0], frame: receiver.frame, bytes, is_last: receiver.remaining == 0 }
}

fn Receiver.new(header: TrackHeader, rate: Rate) -> Receiver {
  Receiver { header, rate, buffer: Buffer.new(header.buffer) }
}

fn Receiver.is_finished(self) -> Bool { @completed >= @header.frame_count }

fn Receiver.frame_name(self) -> FrameName { FrameName { track: @header.name, index: @completed } }

spec fn Receiver.is_next(self, name: FrameName) -> Bool {
  name.track == @header.name and name.index == @received.frames.size
}

// Takes in a packet, and returns its part of a frame. Slots count from when the clock starts.
fn Receiver.receive(edit self, packet: [u8], slot: Int) -> [u8] fails Problem {
  from packet
  require packet.size == packets.size
  proved require @now <= slot

  // A packet is refused if it breaks a rule, and only then. The problem says which rule and frame.
  spec before = old @received
  spec is_listed = before.frames.size < old @header.frame_count
  spec is_on_time = before.is_on_time(packet, old @rate, slot)
  spec too_many = before.level_with(packet, old @rate, slot) - old @header.buffer
  claim succeeds == (is_listed and before.is_in_order(packet) and is_on_time and too_many <= 0)
  claim if fails problem {
    match problem {
      :unlisted(name) => @is_next(name) and not is_listed
      :out_of_order(name) => @is_next(name) and not before.is_in_order(packet)
      :late(name, at) => @is_next(name) and not is_on_time and at == before.frame_of(packet).due
      :overflow(name, excess) => @is_next(name) and excess == too_many and excess > 0
      else => false
    }
  }

  claim @now == slot and @received == if succeeds { before.after(packet) } else { before }
  claim if succeeds {
    result == before.piece_in(packet) and @frame == before.frame_of(packet)
  }

  @now = proof_only(slot)
  if @is_finished() { fail :unlisted(@frame_name()) }
  is_first = @remaining == 0
  frame = if is_first { container.label(packet) } else { @frame }
  if frame.due < @frame.due { fail :out_of_order(@frame_name()) }

  remaining = if is_first { frame.size } else { @remaining }
  bytes = packet[container.data_offset(is_first)..container.checksum_at].first_items(remaining)
  start = i128(slot) * timing.slot_scale
  end = start + timing.slot_scale
  due = i128(frame.due) * @rate
  @buffer.receive(u8(bytes.size), due, start, end) catch violation {
    fail match violation {
      :late => Problem.late(@frame_name(), frame.due)
      :overflow(excess) => Problem.overflow(@frame_name(), excess)
    }
  }

  @received = proof_only(@received.after(packet))
  @frame = frame
  @remaining = remaining - u32(bytes.size)
  @bytes += bytes.size
  @fullest = max(@fullest, @buffer.level)
  if @remaining == 0 {
    @buffer.complete_frame(due)
    @completed += 1
    @least_margin = min(@least_margin else due - end, due - end)
  }

  bytes
}
