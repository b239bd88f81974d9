// Turns a plan into the bytes of a stream.

must only panic explicitly

part proofs/writer

import ./attempts
import ./container { StreamHeader, TrackHeader }
import ./packets { Offset }
import ./plans { Plan }
import ./rules
import ./schedule { Burst }
import ./sizes
import ./streams { Packet, Received }
import ./timing { Margin, Rate }
import ./tracks { Frame, Track }

const block_size = 1024 * packets.size

// Packets are built in place here, and passed on together.
type Block {
  bytes: List<u8>,
  used: Size = 0,
  checksum: u32 = 0,
  stream: ProofOnly<List<Packet>> = proof_only([]),  // every packet so far
  passed_on: ProofOnly<List<u8>> = proof_only([]),   // all that `add` has been given
}
  claim @bytes.size == block_size and @used <= block_size and @used % packets.size == 0
  claim @checksum == streams.last_checksum(@stream)
  claim @passed_on + @bytes[..@used] == streams.bytes_of(@stream)

fn Block.flush<E>(edit self, add: fn([u8]) fails E) fails E {
  claim if succeeds { @passed_on == streams.bytes_of(@stream) }

  full = @bytes[..@used]
  add(full)
  @passed_on = proof_only(@passed_on + full)
  @bytes.fill(0)
  @used = 0
}

// Adds the packet that `build` makes from one of all zeros.
inline fn Block.put<E>(edit self, add: fn([u8]) fails E, build: fn(edit [u8]) fails E) fails E {
  if @used == block_size { @flush(add) }

  edit packet = @bytes[@used..@used + packets.size]
  build(edit packet)
  @checksum = container.seal(edit packet, @checksum)
  @stream = proof_only(@stream + [packet])
  @used += packets.size
}

// Returns the packet that has been added, if there's just one and its checksum is right.
spec fn Block.added_to(self, before: Block) -> Packet? {
  packet = try @stream.last()
  is_sealed = container.verify(packet, before.checksum) is not none
  if @stream == before.stream + [packet] and is_sealed { packet } else { none }
}

fn Block.put_stream_header<E>(edit self, header: StreamHeader, add: fn([u8]) fails E) fails E {
  claim if succeeds {
    @added_to(old self) is some(packet)
      and streams.is_first_packet(packet)
      and container.stream_header(packet) == header
  }

  @put(add, (edit packet) => container.put_stream_header(edit packet, header))
}

fn Block.put_track_header<E>(edit self, header: TrackHeader, add: fn([u8]) fails E) fails E {
  claim if succeeds {
    @added_to(old self) is some(packet)
      and container.track_header(packet, true) == header
      and (header.is_packed or container.track_header(packet, false) == header)
  }

  @put(add, (edit packet) => container.put_track_header(edit packet, header))
}

inline fn Block.put_padding<E>(edit self, add: fn([u8]) fails E) fails E {
  claim if succeeds {
    @added_to(old self) is some(packet) and packet[0] == container.padding
  }

  @put(add, (edit packet) => { packet[0] = container.padding })
}

// Adds one of the packets that a frame owns, and returns the bytes that `read_next` gave for each
// frame that has a part in it.
inline fn Block.put_piece<E>(
  edit self,
  number: u8,
  track: Track,
  owner: Size,
  index: Size,
  read_next: fn(Size, edit [u8]) fails E,
  add: fn([u8]) fails E,
) -> ProofOnly<List<List<u8>>> fails E {
  proved require owner < track.frames.size, index < rules.packets_of(track.frames[owner])
  claim if succeeds {
    @added_to(old self) is some(packet)
      and packet[0] == number
      and has_parts(packet, track.frames, owner, index, result)
  }

  var given: ProofOnly<List<List<u8>>> = proof_only([])
  @put(add, (edit packet) => {
    given = put_parts(edit packet, number, track, owner, index, read_next)
  })

  given
}

// Fills in that packet, apart from its checksum.
inline fn put_parts<E>(
  edit packet: [u8],
  number: u8,
  track: Track,
  owner: Size,
  index: Size,
  read_next: fn(Size, edit [u8]) fails E,
) -> ProofOnly<List<List<u8>>> fails E {
  require packet.size == packets.size
  require owner < track.frames.size, index < packets.owned_by(track.frames[owner])
  claim if succeeds {
    packet[0] == number and has_parts(packet, track.frames, owner, index, result)
  }

  frame = track.frames[owner]
  has_label = index == 0 and frame.offset == 0
  start = if has_label { packets.label_size } else { 0 }
  end = start + packets.bytes_in_first(index + 1, frame) - packets.bytes_in_first(index, frame)
  packet[0] = number
  if has_label { container.put_label(edit packet, frame) }
  first = read_into(edit packet[1 + start..1 + end], number, read_next)
  if index + 1 < packets.owned_by(frame) { return proof_only([first]) }

  sharers = packets.sharing_with(track.frames, owner)
  rest = put_sharers(edit packet, number, sharers, end, read_next)
  proof_only([first] + rest)
}

// Puts the frames that begin partway through a packet, after `used` bytes of its body.
inline fn put_sharers<E>(
  edit packet: [u8],
  track: u8,
  sharers: [Frame],
  used: Size,
  read_next: fn(Size, edit [u8]) fails E,
) -> ProofOnly<List<List<u8>>> fails E {
  require packet.size == packets.size, used <= packets.body_size
  proved require every k, frame in sharers { 0 < frame.offset == end_after(sharers[..k], used) }
  claim if succeeds {
    packet[..1 + used] == (old packet)[..1 + used] and has_sharers(packet, sharers, used, result)
  }

  var given: ProofOnly<List<List<u8>>> = proof_only([]), end = used
  for done, frame in sharers {
    invariant given.size == done
      and used <= end <= packets.body_size
      and end == end_after(sharers[..done], used)
    invariant every k, piece in given {
      has_shared_part(packet, sharers[k], piece) and shared_end(sharers[k]) <= end
    }

    container.put_label(edit packet, frame)
    start = packets.label_end(frame.offset)
    end = start + packets.bytes_in_first(0, frame)
    piece = read_into(edit packet[1 + start..1 + end], track, read_next)
    given = proof_only(given + [piece])
  }

  container.put_end(edit packet, end)
  given
}

// Calls `read_next`, and returns what it gave, for claims.
inline fn read_into<E>(
  edit into: [u8],
  track: u8,
  read_next: fn(Size, edit [u8]) fails E,
) -> ProofOnly<List<u8>> fails E {
  read_next(track, edit into)
  proof_only(into)
}

// For claims: all that was passed to `add`, and all that `read_next` gave for each track.
pub spec data Written { bytes: List<u8>, given: List<List<u8>> }

// Passes the stream to `add`, some whole packets at a time. `read_next` is given a track's number,
// and has to fill the slice with that track's next bytes.
pub fn write<E>(
  all: [Track],
  plan: Plan,
  read_next: fn(Size, edit [u8]) fails E,
  add: fn([u8]) fails E,
) -> ProofOnly<Written> fails E {
  require all.size <= tracks.max_tracks
  proved require rules.is_playable(plan.bursts, all, plan.rate, plan.margin, plan.delay)

  // The stream reads back as the very tracks and bytes that went into it, and the checker passes
  // it.
  claim if succeeds {
    streams.holds(streams.cut_into_packets(result.bytes), all, result.given)
  }

  claim if succeeds {
    streams.header_of(streams.cut_into_packets(result.bytes)) == header_for(all, plan)
  }

  claim if succeeds and have_different_names(all) { streams.is_sound_file(result.bytes) }
  claim if succeeds {
    streams.keeps_margin(streams.cut_into_packets(result.bytes), plan.margin)
  }

  claim if succeeds { result.bytes.size == sizes.of_stream(all, plan) }

  var block = Block { bytes: List.filled(block_size, u8(0)) }
  header = header_for(all, plan)
  block.put_stream_header(header, add)
  proof after_first_packet(block.stream[0], all, header)  // The stream begins soundly.
  for number, track in all {
    invariant block.stream.size == 1 + number and is_start(block.stream, all, header)

    spec earlier = block.stream
    block.put_track_header(container.header_for(track), add)
    proof after_track_header(earlier, block.stream[earlier.size], all, header)
  }

  spec var given: List<List<u8>> = all.map(_ => List<u8>())
  var slot = packets.in_header(all.size)
  for done, burst in plan.bursts {
    invariant block.stream.size == slot
      and slot == attempts.end_of(plan.bursts[..done], 1 + all.size)
    invariant is_start(block.stream, all, header)  // The stream so far is sound.
    invariant carries(block.stream, plan.bursts[..done], all, given)
    invariant streams.keeps_margin(block.stream, plan.margin)

    spec bursts = plan.bursts[..done]
    for empty in slot..burst.slot {
      invariant block.stream.size == empty and is_start(block.stream, all, header)
      invariant carries(block.stream, bursts, all, given)  // Padding adds to no track.

      spec earlier = block.stream
      block.put_padding(add)
      proof after_padding(
        earlier,
        block.stream[empty],
        all,
        header,
        plan.margin,
        bursts,
        burst,
        given,
      )
    }

    track = all[burst.track]
    for index in burst.first..burst.first + burst.count {
      // Each packet goes in the slot that was planned for it.
      invariant block.stream.size == burst.slot + index - burst.first
        and is_start(block.stream, all, header)
      invariant carries_more(block.stream, bursts, all, given, burst.track, index - burst.first)
      invariant streams.keeps_margin(block.stream, plan.margin)

      spec earlier = block.stream
      _pieces = block.put_piece(u8(burst.track), track, burst.frame, index, read_next, add)
      proof after_piece(
        earlier,
        block.stream[earlier.size],
        all,
        header,
        plan.margin,
        bursts,
        burst,
        given,
        index,
        _pieces,
      )
      spec given = given.with_item_at(burst.track, given[burst.track] + joined(_pieces))
    }

    slot = burst.slot + burst.count
  }

  block.flush(add)
  proof after_last_burst(block.stream, all, header, plan.margin, plan.bursts, given)
  proof_only(Written { bytes: block.passed_on, given })
}

fn header_for(all: [Track], plan: Plan) -> StreamHeader {
  require all.size <= tracks.max_tracks

  has_packing = all.any(track => track.is_packed)
  StreamHeader { track_count: u8(all.size), rate: plan.rate, delay: plan.delay, has_packing }
}

spec fn have_different_names(all: [Track]) -> Bool {
  every t, track in all {
    every other in 0..t { all[other].name != track.name }
  }
}
