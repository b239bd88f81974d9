// Turns a plan into the bytes of a stream.

import ./container { StreamHeader, TrackHeader }
import ./packets
import ./plans { Plan }
import ./tracks { Track }

const block_size = 1024 * packets.size

// Packets are built in place here, and passed on together.
type Block { bytes: List<u8>, used: Size = 0, checksum: u32 = 0 }

// Adds the packet that `build` makes from one of all zeros.
inline fn Block.put<E>(edit self, add: fn([u8]) fails E, build: fn(edit [u8]) fails E) fails E {
  if @used == block_size {
    add(@bytes)
    @bytes.fill(0)
    @used = 0
  }

  edit packet = @bytes[@used..@used + packets.size]
  build(edit packet)
  @checksum = container.seal(edit packet, @checksum)
  @used += packets.size
}

// Passes the stream to `add`, some whole packets at a time. `read_next` is given a track's number,
// and has to fill the slice with that track's next bytes.
pub fn write<E>(
  all: [Track],
  plan: Plan,
  read_next: fn(Size, edit [u8]) fails E,
  add: fn([u8]) fails E,
) fails E {
  require all.size <= tracks.max_tracks

  var block = Block { bytes: List.filled(block_size, u8(0)) }
  stream = StreamHeader { track_count: u8(all.size), rate: plan.rate, delay: plan.delay }
  block.put(add, (edit packet) => container.put_stream_header(edit packet, stream))
  for track in all {
    header = TrackHeader { name: track.name, buffer: track.buffer, frame_count: track.frames.size }
    block.put(add, (edit packet) => container.put_track_header(edit packet, header))
  }

  var slot = packets.in_header(all.size)
  for burst in plan.bursts {
    for _ in slot..burst.slot {
      block.put(add, (edit packet) => { packet[0] = container.padding })
    }

    frame = all[burst.track].frames[burst.frame]
    for index in burst.first..burst.first + burst.count {
      start = container.data_offset(index == 0)
      size =
        packets.bytes_in_first(index + 1, frame.size) - packets.bytes_in_first(index, frame.size)
      block.put(add, (edit packet) => {
        packet[0] = u8(burst.track)
        if index == 0 { container.put_label(edit packet, frame) }
        read_next(burst.track, edit packet[start..start + size])
      })
    }

    slot = burst.slot + burst.count
  }

  add(block.bytes[..block.used])
}
