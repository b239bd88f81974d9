// Why each packet that the writer adds keeps the stream true to the tracks and the plan.

part of writer

// Whether a track's first frames have come, and perhaps some whole packets of the next.
spec fn is_start_of(got: Received, frames: [Frame]) -> Bool {
  got.frames.is_prefix_of(frames) and match got.partial {
    none => got.arrived == 0
    some(frame) => frames.get(got.frames.size) == frame
      and 0 < got.arrived < frame.size
      and (got.arrived + packets.label_size) % packets.body_size == 0
  }
}

spec fn packet_count(got: Received) -> Int {
  rules.packets_in(got.frames) + (got.arrived + packets.label_size) / packets.body_size
}

// Whether some packets could be the start of a stream of these tracks.
spec fn is_start(stream: [Packet], all: [Track], header: StreamHeader) -> Bool {
  opaque

  streams.header_of(stream) == header
    and header.track_count == all.size
    and (every t in 0..min(stream.size - 1, all.size) {
      streams.track_of(stream, t) == container.header_for(all[t])
    })
    and (every t, track in all { is_start_of(streams.received(stream, t), track.frames) })
    and (streams.has_no_fault(stream) or not have_different_names(all))
}

// Whether a stream has the bursts' packets and some `more` of one track, and the bytes in them.
spec fn carries_more(
  stream: [Packet],
  bursts: [Burst],
  all: [Track],
  given: [List<u8>],
  track: Int,
  more: Int,
) -> Bool {
  stream.size > all.size and given.size == all.size and every t in 0..all.size {
    streams.received(stream, t).bytes == given[t]
      and packet_count(streams.received(stream, t))
        == rules.packets_sent(bursts, t) + if t == track { more } else { 0 }
  }
}

spec fn carries(stream: [Packet], bursts: [Burst], all: [Track], given: [List<u8>]) -> Bool {
  carries_more(stream, bursts, all, given, 0, 0)
}

proof fn after_first_packet(packet: Packet, all: [Track], header: StreamHeader) {
  require container.verify(packet, 0) is not none, streams.is_first_packet(packet)
  require container.stream_header(packet) == header, header.track_count == all.size
  claim is_start([packet], all, header)
}

proof fn after_track_header(earlier: [Packet], packet: Packet, all: [Track], header: StreamHeader) {
  require is_start(earlier, all, header), 0 < earlier.size <= all.size
  require container.verify(packet, streams.last_checksum(earlier)) is not none
  require container.track_header(packet, header.has_packing)
    == container.header_for(all[earlier.size - 1])
  claim is_start(earlier + [packet], all, header)

  streams.one_more(earlier, packet)
  prove streams.track_of(earlier, earlier.size - 1) is none
  prove if have_different_names(all) { streams.may_follow(earlier, packet) }
}

// The number of packets that have come says which frame the next one is in, and where.
proof fn position_in(got: Received, frames: [Frame], frame: Size, index: Size) {
  require is_start_of(got, frames), frame < frames.size, index < rules.packets_of(frames[frame])
  require packet_count(got) == rules.packets_in(frames[..frame]) + index
  claim got.frames == frames[..frame]
  claim got.partial == if index == 0 { none } else { frames[frame] }
  claim got.arrived == packets.bytes_in_first(index, frames[frame])
}

proof fn after_padding(
  earlier: [Packet],
  packet: Packet,
  all: [Track],
  header: StreamHeader,
  bursts: [Burst],
  next: Burst,
  given: [List<u8>],
) {
  require is_start(earlier, all, header), carries(earlier, bursts, all, given)
  require rules.carries_on(next, bursts, all), rules.is_safe(next, all, header.rate, header.delay)
  require container.verify(packet, streams.last_checksum(earlier)) is not none
  require packet[0] == container.padding
  claim is_start(earlier + [packet], all, header)
    and carries(earlier + [packet], bursts, all, given)

  streams.one_more(earlier, packet)
  position_in(streams.received(earlier, next.track), all[next.track].frames, next.frame, next.first)
  prove not streams.is_whole(earlier)
}

// The writer and a reader cut a frame at the same places.
proof fn a_piece_reads_back(
  got: Received,
  packet: Packet,
  track: Int,
  frames: [Frame],
  frame: Size,
  index: Size,
  piece: [u8],
) {
  require is_start_of(got, frames), frame < frames.size
  require packet_count(got) == rules.packets_in(frames[..frame]) + index
  require is_piece(packet, track, frames[frame], index, piece)
  claim got.frame_at(packet, 0) == frames[frame] and got.piece_in(packet, 0) == piece
  claim is_start_of(got.after_part(packet, 0), frames)
  claim packet_count(got.after_part(packet, 0)) == packet_count(got) + 1

  position_in(got, frames, frame, index)
}

proof fn after_piece(
  earlier: [Packet],
  packet: Packet,
  all: [Track],
  header: StreamHeader,
  bursts: [Burst],
  burst: Burst,
  given: [List<u8>],
  index: Size,
  piece: [u8],
) {
  spec sent = index - burst.first

  require is_start(earlier, all, header),
    carries_more(earlier, bursts, all, given, burst.track, sent)
  require rules.carries_on(burst, bursts, all), rules.is_safe(burst, all, header.rate, header.delay)
  require 0 <= sent < burst.count, earlier.size == burst.slot + sent
  require container.verify(packet, streams.last_checksum(earlier)) is not none
  require is_piece(packet, burst.track, all[burst.track].frames[burst.frame], index, piece)

  claim is_start(earlier + [packet], all, header)
  claim carries_more(
    earlier + [packet],
    bursts,
    all,
    given.with_item_at(burst.track, given[burst.track] + piece),
    burst.track,
    sent + 1,
  )

  (got, track) = (streams.received(earlier, burst.track), all[burst.track])
  streams.one_more(earlier, packet)
  position_in(got, track.frames, burst.frame, index)
  a_piece_reads_back(got, packet, burst.track, track.frames, burst.frame, index, piece)
  prove not streams.is_whole(earlier)
  prove got.is_in_order(packet, 0)
  prove rules.bytes_waiting(got.frames, header.rate, earlier.size - header.delay)
    <= rules.bytes_waiting(got.frames, header.rate, burst.slot - header.delay)
  prove got.can_take(
    packet,
    0,
    container.header_for(track),
    header.rate,
    earlier.size - header.delay,
  )
  prove streams.may_follow(earlier, packet)
}

proof fn after_last_burst(
  stream: [Packet],
  all: [Track],
  header: StreamHeader,
  bursts: [Burst],
  given: [List<u8>],
) {
  require is_start(stream, all, header), carries(stream, bursts, all, given)
  require rules.is_playable(bursts, all, header.rate, header.delay)
  claim streams.holds(stream, all, given) and streams.header_of(stream) == header
  claim streams.is_sound(stream) or not have_different_names(all)

  prove every t, track in all { streams.received(stream, t).frames == track.frames }
}
