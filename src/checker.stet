// Reads a stream as a player would, and stops at the first thing that's wrong with it. It knows
// nothing of how the stream was scheduled.

must only panic explicitly

import ./buffers { Buffer, Ticks }
import ./container { StreamHeader, TrackHeader }
import ./packets
import ./timing
import ./tracks { Frame, Micros }

pub data FrameName { track: Text, index: Size }

pub type Problem =
  | not_a_stream
  | unknown_version(u8)
  | damaged
  | bad_header
  | unknown_track(u8)
  | unlisted(FrameName)
  | out_of_order(FrameName)
  | late(FrameName, due: Micros)
  | overflow(FrameName, excess: Int)
  | header_cut_short
  | cut_short(FrameName)
  | trailing_bytes

pub data Fault { packet: Size, problem: Problem }

// The part of a frame that one packet carries.
pub data Piece { track: Size, frame: Frame, bytes: [u8], is_last: Bool }

pub type Event = track(TrackHeader) | piece(Piece)

pub type Receiver {
  pub readonly header: TrackHeader,
  pub readonly bytes: i128 = 0,
  pub readonly fullest: u32 = 0,
  pub readonly least_margin: i128? = none,  // in ticks, from a frame's completion to its due time
  buffer: Buffer,
  completed: Size = 0,
  frame: Frame = Frame { size: 0, due: 0 },  // the latest to have begun
  remaining: u32 = 0,                        // its bytes that are still to come
}

// What a sound stream held.
pub data Summary { header: StreamHeader, receivers: List<Receiver>, packets: Size, padding: Size }

pub type Checker {
  header: StreamHeader? = none,
  receivers: List<Receiver> = [],
  position: Size = 0,
  padding: Size = 0,
  checksum: u32 = 0,
  unfinished_tracks: Int = 0,
}

pub fn Checker.new() -> Checker { Checker {} }

// Checks the stream's next packets, and passes `visit` what they carry. Only the last call may end
// in part of a packet, which is always a fault.
pub fn Checker.feed<E>(edit self, bytes: [u8], visit: fn(Event) fails E) fails Fault | E {
  var rest = bytes
  while not rest.is_empty() {
    event = @accept(rest.first_items(packets.size)) catch problem {
      fail Fault { packet: @position, problem }
    }

    if event is some(carried) { visit(carried) }
    @position += 1
    rest = rest[min(rest.size, packets.size)..]
  }
}

// Fails unless the stream is complete.
pub fn Checker.finish(self) -> Summary fails Fault {
  header = @header else fail Fault { packet: 0, problem: :not_a_stream }
  if @what_is_missing(header) is some(problem) { fail Fault { packet: @position, problem } }
  Summary { header, receivers: @receivers, packets: @position, padding: @padding }
}

fn Checker.what_is_missing(self, header: StreamHeader) -> Problem? {
  if @receivers.size < header.track_count { return :header_cut_short }
  receiver = try @receivers.first_where(each => not each.is_finished())
  :cut_short(receiver.frame_name())
}

fn Checker.accept(edit self, packet: [u8]) -> Event? fails Problem {
  header = @header else {
    @accept_first(packet)
    return none
  }

  if @unfinished_tracks <= 0 or packet.size != packets.size {
    fail @what_is_missing(header) else :trailing_bytes
  }

  @checksum = container.verify(packet, @checksum) else fail :damaged
  if @receivers.size < header.track_count { return :track(@add_track(packet)) }

  if packet[0] == container.padding {
    @padding += 1
    return none
  }

  edit receiver = @receivers.get(packet[0]) else fail :unknown_track(packet[0])
  start = i128(@position - header.delay) * timing.slot_scale
  bytes = receiver.receive(packet, header.rate, start, start + timing.slot_scale)
  if receiver.is_finished() { @unfinished_tracks -= 1 }
  :piece(Piece { track: packet[0], frame: receiver.frame, bytes, is_last: receiver.remaining == 0 })
}

fn Checker.accept_first(edit self, packet: [u8]) fails Problem {
  if not container.has_magic(packet) { fail :not_a_stream }
  if packet.size != packets.size { fail :header_cut_short }
  if container.other_version(packet) is some(version) { fail :unknown_version(version) }
  @checksum = container.verify(packet, 0) else fail :damaged
  header = container.stream_header(packet) else fail :bad_header
  @header = header
  @unfinished_tracks = header.track_count
}

fn Checker.add_track(edit self, packet: [u8]) -> TrackHeader fails Problem {
  require packet.size == packets.size, @unfinished_tracks > 0

  header = container.track_header(packet) else fail :bad_header
  if @receivers.any(other => other.header.name == header.name) { fail :bad_header }
  if header.frame_count == 0 { @unfinished_tracks -= 1 }
  @receivers.push(Receiver { buffer: Buffer.new(header.buffer), header })
  header
}

fn Receiver.is_finished(self) -> Bool { @completed >= @header.frame_count }

fn Receiver.frame_name(self) -> FrameName { FrameName { track: @header.name, index: @completed } }

// Takes in a packet that's sent from `start` to `end`, and returns its part of a frame.
fn Receiver.receive(edit self, packet: [u8], rate: u32, start: Ticks, end: Ticks) -> [u8]
    fails Problem {
  from packet
  require packet.size == packets.size

  if @is_finished() { fail :unlisted(@frame_name()) }
  is_first = @remaining == 0
  if is_first {
    frame = container.label(packet)
    if frame.due < @frame.due { fail :out_of_order(@frame_name()) }
    @frame = frame
    @remaining = frame.size
  }

  bytes = packet[container.data_offset(is_first)..container.checksum_at].first_items(@remaining)
  due = i128(@frame.due) * rate
  @buffer.receive(u8(bytes.size), due, start, end) catch violation {
    fail match violation {
      :late => Problem.late(@frame_name(), @frame.due)
      :overflow(excess) => Problem.overflow(@frame_name(), excess)
    }
  }

  @remaining -= u32(bytes.size)
  @bytes += bytes.size
  @fullest = max(@fullest, @buffer.level)
  if @remaining == 0 {
    @buffer.complete_frame(due)
    @completed += 1
    @least_margin = min(@least_margin else due - end, due - end)
  }

  bytes
}
