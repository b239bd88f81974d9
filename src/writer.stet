// Turns a plan into the bytes of a stream.

import ./container { StreamHeader, TrackHeader }
import ./packets
import ./plans { Plan }
import ./rules
import ./streams { Packet }
import ./tracks { Frame, Track }

const block_size = 1024 * packets.size

// Packets are built in place here, and passed on together.
type Block {
  bytes: List<u8>,
  used: Size = 0,
  checksum: u32 = 0,
  stream: ProofOnly<List<Packet>> = proof_only([]),  // every packet so far
  passed_on: ProofOnly<List<u8>> = proof_only([]),
}
  claim @bytes.size == block_size and @used <= block_size
  claim @checksum == streams.last_checksum(@stream)
  claim @passed_on + @bytes[..@used] == streams.bytes_of(@stream)

fn Block.flush<E>(edit self, add: fn([u8]) fails E) fails E {
  claim if succeeds { @passed_on == streams.bytes_of(@stream) }

  full = @bytes[..@used]
  add(full)
  @passed_on = proof_only(@passed_on + full)
  @bytes.fill(0)
  @used = 0
}

// Adds the packet that `build` makes from one of all zeros.
inline fn Block.put<E>(edit self, add: fn([u8]) fails E, build: fn(edit [u8]) fails E) fails E {
  if @used == block_size { @flush(add) }

  edit packet = @bytes[@used..@used + packets.size]
  build(edit packet)
  @checksum = container.seal(edit packet, @checksum)
  @stream = proof_only(@stream + [packet])
  @used += packets.size
}

// Returns the packet that has been added, if there's just one and its checksum is right.
spec fn Block.added_to(self, before: Block) -> Packet? {
  packet = try @stream.last()
  is_sealed = container.verify(packet, before.checksum) is not none
  if @stream == before.stream + [packet] and is_sealed { packet } else { none }
}

fn Block.put_stream_header<E>(edit self, header: StreamHeader, add: fn([u8]) fails E) fails E {
  claim if succeeds {
    @added_to(old self) is some(packet)
      and streams.is_first_packet(packet)
      and container.stream_header(packet) == header
  }

  @put(add, (edit packet) => container.put_stream_header(edit packet, header))
}

fn Block.put_track_header<E>(edit self, header: TrackHeader, add: fn([u8]) fails E) fails E {
  claim if succeeds {
    @added_to(old self) is some(packet) and container.track_header(packet) == header
  }

  @put(add, (edit packet) => container.put_track_header(edit packet, header))
}

inline fn Block.put_padding<E>(edit self, add: fn([u8]) fails E) fails E {
  claim if succeeds {
    @added_to(old self) is some(packet) and packet[0] == container.padding
  }

  @put(add, (edit packet) => { packet[0] = container.padding })
}

// Adds one of a frame's packets, and returns the bytes that `read_next` gave for it.
inline fn Block.put_piece<E>(
  edit self,
  track: u8,
  frame: Frame,
  index: Size,
  read_next: fn(Size, edit [u8]) fails E,
  add: fn([u8]) fails E,
) -> ProofOnly<List<u8>> fails E {
  proved require index < packets.in_frame(frame.size)
  claim if succeeds {
    @added_to(old self) is some(packet) and is_piece(packet, track, frame, index, result)
  }

  start = container.data_offset(index == 0)
  size = packets.bytes_in_first(index + 1, frame.size) - packets.bytes_in_first(index, frame.size)
  var given: ProofOnly<List<u8>> = proof_only([])
  @put(add, (edit packet) => {
    packet[0] = track
    if index == 0 { container.put_label(edit packet, frame) }
    given = read_into(edit packet[start..start + size], track, read_next)
  })

  given
}

inline fn read_into<E>(
  edit into: [u8],
  track: u8,
  read_next: fn(Size, edit [u8]) fails E,
) -> ProofOnly<List<u8>> fails E {
  read_next(track, edit into)
  proof_only(into)
}

spec fn is_piece(packet: Packet, track: Int, frame: Frame, index: Size, bytes: [u8]) -> Bool {
  index < packets.in_frame(frame.size)
    and packet[0] == track
    and (index > 0 or container.label(packet) == frame)
    and bytes.size
      == packets.bytes_in_first(index + 1, frame.size) - packets.bytes_in_first(index, frame.size)
    and appears_at(packet, bytes, container.data_offset(index == 0))
}

// Passes the stream to `add`, some whole packets at a time. `read_next` is given a track's number,
// and has to fill the slice with that track's next bytes.
pub fn write<E>(
  all: [Track],
  plan: Plan,
  read_next: fn(Size, edit [u8]) fails E,
  add: fn([u8]) fails E,
) fails E {
  require all.size <= tracks.max_tracks
  proved require rules.is_playable(plan.bursts, all, plan.rate, plan.delay)

  var block = Block { bytes: List.filled(block_size, u8(0)) }
  block.put_stream_header(
    StreamHeader { track_count: u8(all.size), rate: plan.rate, delay: plan.delay },
    add,
  )
  for track in all { block.put_track_header(container.header_for(track), add) }

  var slot = packets.in_header(all.size)
  for burst in plan.bursts {
    for _ in slot..burst.slot { block.put_padding(add) }

    frame = all[burst.track].frames[burst.frame]
    for index in burst.first..burst.first + burst.count {
      _ = block.put_piece(u8(burst.track), frame, index, read_next, add)
    }

    slot = burst.slot + burst.count
  }

  block.flush(add)
}
