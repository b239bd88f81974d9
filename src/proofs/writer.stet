// Why each packet that the writer adds keeps the stream true to the tracks and the plan.

part of writer

spec fn joined(pieces: [List<u8>]) -> [u8] { pieces.flat_map(piece => piece) }

// Returns where the part of a frame ends in the packet that it shares.
spec fn shared_end(frame: Frame) -> Int {
  packets.label_end(frame.offset) + packets.bytes_in_first(0, frame)
}

spec fn end_after(sharers: [Frame], used: Int) -> Int {
  if sharers.last() is some(last) { shared_end(last) } else { used }
}

// Whether a frame begins partway through a packet, with these bytes.
spec fn has_shared_part(packet: Packet, frame: Frame, bytes: [u8]) -> Bool {
  container.has_label_at(packet, frame.offset)
    and container.label(packet, frame.offset) == frame
    and bytes.size == packets.bytes_in_first(0, frame)
    and appears_at(packet, bytes, 1 + packets.label_end(frame.offset))
}

// Whether a packet has just these frames after `used` bytes of its body, with these bytes.
spec fn has_sharers(packet: Packet, sharers: [Frame], used: Int, pieces: [List<u8>]) -> Bool {
  end = end_after(sharers, used)
  pieces.size == sharers.size
    and (every k, piece in pieces { has_shared_part(packet, sharers[k], piece) })
    and 0 <= end <= packets.body_size
    and not container.has_label_at(packet, end)
}

// Whether a packet is the one at `index` of those that a frame owns, and has these bytes of that
// frame and of each that shares it.
spec fn has_parts(
  packet: Packet,
  frames: [Frame],
  owner: Size,
  index: Size,
  pieces: [List<u8>],
) -> Bool {
  frame = frames.get(owner) else return false
  first = pieces.first() else return false
  has_label = index == 0 and frame.offset == 0
  start = if has_label { packets.label_size } else { 0 }
  index < packets.owned_by(frame)
    and (not has_label or container.label(packet, 0) == frame)
    and first.size
      == packets.bytes_in_first(index + 1, frame) - packets.bytes_in_first(index, frame)
    and appears_at(packet, first, 1 + start)
    and if index + 1 < packets.owned_by(frame) {
      pieces.size == 1
    } else {
      packets.are_sharers(frames, owner + 1, owner + pieces.size)
        and has_sharers(
          packet,
          frames[owner + 1..owner + pieces.size],
          start + first.size,
          pieces[1..],
        )
    }
}

// Whether a track's first frames have come, and perhaps some of the next, up to the end of a
// packet.
spec fn is_start_of(got: Received, frames: [Frame]) -> Bool {
  got.frames.is_prefix_of(frames) and match got.partial {
    none =>
      got.arrived == 0 and (got.frames.size == frames.size or frames[got.frames.size].offset == 0)
    some(frame) => frames.get(got.frames.size) == frame
      and 0 <= got.arrived < frame.size
      and (got.arrived + rules.overhead(frame)) % packets.body_size == 0
  }
}

spec fn packet_count(got: Received) -> Int {
  rules.packets_in(got.frames) + match got.partial {
    none => 0
    some(frame) => (got.arrived + rules.overhead(frame)) / packets.body_size
  }
}

// Whether some packets could be the start of a stream of these tracks.
spec fn is_start(stream: [Packet], all: [Track], header: StreamHeader) -> Bool {
  opaque

  streams.header_of(stream) == header
    and header.track_count == all.size
    and (every track in all { header.has_packing or not track.is_packed })
    and (every t in 0..min(stream.size - 1, all.size) {
      streams.track_of(stream, t) == container.header_for(all[t])
    })
    and (every t, track in all { is_start_of(streams.received(stream, t), track.frames) })
    and (streams.has_no_fault(stream) or not have_different_names(all))
}

// Whether a stream has the bursts' packets and some `more` of one track, and the bytes in them.
spec fn carries_more(
  stream: [Packet],
  bursts: [Burst],
  all: [Track],
  given: [List<u8>],
  track: Int,
  more: Int,
) -> Bool {
  stream.size > all.size and given.size == all.size and every t in 0..all.size {
    streams.received(stream, t).bytes == given[t]
      and packet_count(streams.received(stream, t))
        == rules.packets_sent(bursts, t) + if t == track { more } else { 0 }
  }
}

spec fn carries(stream: [Packet], bursts: [Burst], all: [Track], given: [List<u8>]) -> Bool {
  carries_more(stream, bursts, all, given, 0, 0)
}

proof fn after_first_packet(packet: Packet, all: [Track], header: StreamHeader) {
  require container.verify(packet, 0) is not none, streams.is_first_packet(packet)
  require container.stream_header(packet) == header, header.track_count == all.size
  require every track in all { header.has_packing or not track.is_packed }
  claim is_start([packet], all, header)
}

proof fn after_track_header(earlier: [Packet], packet: Packet, all: [Track], header: StreamHeader) {
  require is_start(earlier, all, header), 0 < earlier.size <= all.size
  require container.verify(packet, streams.last_checksum(earlier)) is not none

  spec track = all[earlier.size - 1]

  require container.track_header(packet, true) == container.header_for(track)
  require track.is_packed or container.track_header(packet, false) == container.header_for(track)

  claim is_start(earlier + [packet], all, header)

  streams.one_more(earlier, packet)
  prove streams.track_of(earlier, earlier.size - 1) is none
  prove if have_different_names(all) { streams.may_follow(earlier, packet) }
}

// The number of packets that have come says which frame the next one is in, and where.
proof fn position_in(got: Received, frames: [Frame], frame: Size, index: Size) {
  require is_start_of(got, frames), frame < frames.size, index < rules.packets_of(frames[frame])
  require packet_count(got) == rules.packets_in(frames[..frame]) + index
  claim got.frames == frames[..frame]
  claim got.partial == if index == 0 and frames[frame].offset == 0 { none } else { frames[frame] }
  claim got.arrived == packets.bytes_in_first(index, frames[frame])
}

proof fn after_padding(
  earlier: [Packet],
  packet: Packet,
  all: [Track],
  header: StreamHeader,
  margin: Margin,
  bursts: [Burst],
  next: Burst,
  given: [List<u8>],
) {
  require is_start(earlier, all, header), carries(earlier, bursts, all, given)
  require rules.resumes_track(next, bursts, all),
    rules.is_safe(next, all, header.rate, margin, header.delay)
  require container.verify(packet, streams.last_checksum(earlier)) is not none
  require packet[0] == container.padding
  claim is_start(earlier + [packet], all, header)
    and carries(earlier + [packet], bursts, all, given)
  claim if streams.keeps_margin(earlier, margin) {
    streams.keeps_margin(earlier + [packet], margin)
  }

  streams.one_more(earlier, packet)
  position_in(streams.received(earlier, next.track), all[next.track].frames, next.frame, next.first)
  prove not streams.is_whole(earlier)
}

// Whether a frame is due after a slot ends, and some more bytes fit beside the frames before it.
spec fn is_welcome(track: Track, frame: Size, bytes: Int, rate: Rate, slot: Int) -> Bool {
  frame < track.frames.size
    and (slot + 1) * timing.slot_scale <= track.frames[frame].due * rate
    and rules.bytes_waiting(track.frames[..frame], rate, slot) + bytes <= track.buffer
}

// Whether reading a packet from an offset keeps the rules, gives these bytes, and leaves a track
// with some number of whole packets.
spec fn reads_back(
  got: Received,
  packet: Packet,
  offset: Offset,
  track: Track,
  bytes: [u8],
  count: Int,
  rate: Rate,
  slot: Int,
) -> Bool {
  after = got.after(packet, offset, track.is_packed)
  got.can_take(packet, offset, container.header_for(track), rate, slot)
    and is_start_of(after, track.frames)
    and packet_count(after) == count
    and after.bytes == got.bytes + bytes
}

// The frames that begin partway through a packet are found where the writer put them.
proof fn sharers_read_back(
  got: Received,
  packet: Packet,
  track: Track,
  next: Size,
  pieces: [List<u8>],
  rate: Rate,
  slot: Int,
) {
  spec frames = track.frames
  spec end = next + pieces.size

  require next < end,
    packets.are_sharers(frames, next, end),
    has_sharers(packet, frames[next..end], 0, pieces)
  require got.frames == frames[..next], got.partial is none, got.arrived == 0
  require is_welcome(track, next, rules.bytes_sharing(frames, next), rate, slot)
  decreases pieces.size

  claim reads_back(
    got,
    packet,
    frames[next].offset,
    track,
    joined(pieces),
    rules.packets_in(frames[..next]),
    rate,
    slot,
  )

  (frame, offset) = (frames[next], frames[next].offset)
  prove track.is_packed and has_shared_part(packet, frame, pieces[0])
  prove got.frame_at(packet, offset) == frame and got.piece_in(packet, offset) == pieces[0]
  prove got.can_take_part(packet, offset, container.header_for(track), rate, slot)
  prove joined(pieces) == pieces[0] + joined(pieces[1..])
  if pieces.size == 1 {
    prove got.next_part(packet, offset, true) is none
    return
  }

  prove rules.packets_of(frame) == 0 and has_shared_part(packet, frames[next + 1], pieces[1])
  prove got.next_part(packet, offset, true) == frames[next + 1].offset
  prove is_welcome(track, next + 1, rules.bytes_sharing(frames, next + 1), rate, slot)
  sharers_read_back(
    got.after_part(packet, offset),
    packet,
    track,
    next + 1,
    pieces[1..],
    rate,
    slot,
  )
}

// The writer and a reader cut a track at the same places.
proof fn a_packet_reads_back(
  got: Received,
  packet: Packet,
  track: Track,
  owner: Size,
  index: Size,
  pieces: [List<u8>],
  rate: Rate,
  slot: Int,
) {
  spec frames = track.frames

  require is_start_of(got, frames), has_parts(packet, frames, owner, index, pieces)
  require packet_count(got) == rules.packets_in(frames[..owner]) + index
  require is_welcome(track, owner, rules.bytes_sent(frames, owner, index + 1), rate, slot)

  claim reads_back(got, packet, 0, track, joined(pieces), packet_count(got) + 1, rate, slot)

  position_in(got, frames, owner, index)
  prove got.frame_at(packet, 0) == frames[owner] and got.piece_in(packet, 0) == pieces[0]
  prove got.can_take_part(packet, 0, container.header_for(track), rate, slot)
  prove joined(pieces) == pieces[0] + joined(pieces[1..])
  if pieces.size == 1 {
    prove got.next_part(packet, 0, track.is_packed) is none
    return
  }

  prove track.is_packed and has_shared_part(packet, frames[owner + 1], pieces[1])
  prove got.next_part(packet, 0, true) == frames[owner + 1].offset
  prove is_welcome(track, owner + 1, rules.bytes_sharing(frames, owner + 1), rate, slot)
  sharers_read_back(got.after_part(packet, 0), packet, track, owner + 1, pieces[1..], rate, slot)
}

proof fn after_piece(
  earlier: [Packet],
  packet: Packet,
  all: [Track],
  header: StreamHeader,
  margin: Margin,
  bursts: [Burst],
  burst: Burst,
  given: [List<u8>],
  index: Size,
  pieces: [List<u8>],
) {
  spec sent = index - burst.first

  require is_start(earlier, all, header),
    carries_more(earlier, bursts, all, given, burst.track, sent)
  require rules.resumes_track(burst, bursts, all),
    rules.is_safe(burst, all, header.rate, margin, header.delay)
  require 0 <= sent < burst.count, earlier.size == burst.slot + sent
  require container.verify(packet, streams.last_checksum(earlier)) is not none
  require packet[0] == burst.track,
    has_parts(packet, all[burst.track].frames, burst.frame, index, pieces)

  claim is_start(earlier + [packet], all, header)
  claim carries_more(
    earlier + [packet],
    bursts,
    all,
    given.with_item_at(burst.track, given[burst.track] + joined(pieces)),
    burst.track,
    sent + 1,
  )
  claim if streams.keeps_margin(earlier, margin) {
    streams.keeps_margin(earlier + [packet], margin)
  }

  (got, track) = (streams.received(earlier, burst.track), all[burst.track])
  streams.one_more(earlier, packet)
  position_in(got, track.frames, burst.frame, index)
  prove not streams.is_whole(earlier)
  slot = earlier.size - header.delay
  prove rules.bytes_waiting(got.frames, header.rate, slot)
    <= rules.bytes_waiting(got.frames, header.rate, burst.slot - header.delay)
  prove rules.bytes_sent(track.frames, burst.frame, index + 1)
    <= rules.bytes_sent(track.frames, burst.frame, burst.first + burst.count)
  a_packet_reads_back(got, packet, track, burst.frame, index, pieces, header.rate, slot)
  prove streams.is_packed(earlier, burst.track) == track.is_packed
  prove streams.may_follow(earlier, packet)
}

proof fn after_last_burst(
  stream: [Packet],
  all: [Track],
  header: StreamHeader,
  margin: Margin,
  bursts: [Burst],
  given: [List<u8>],
) {
  require is_start(stream, all, header), carries(stream, bursts, all, given)
  require rules.is_playable(bursts, all, header.rate, margin, header.delay)
  claim streams.holds(stream, all, given) and streams.header_of(stream) == header
  claim streams.is_sound(stream) or not have_different_names(all)

  prove every t, track in all { streams.received(stream, t).frames == track.frames }
}
