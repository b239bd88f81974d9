// The bytes of a stream, which is a series of 188-byte packets. Numbers are big-endian, and unused
// bytes are zero.
//
//   first packet         "WEAV", the version (1 byte), the number of tracks (1), the rate in bits a
//                        second (4), and the startup delay in packets (8)
//   one for each track   the buffer's size (4), the number of frames (8), the name's size (1), the
//                        name in UTF-8 (160), and in version 2, 1 if it's packed or else 0 (1)
//   a frame's first      the track's number (1), the frame's size (4), its due time in microseconds
//                        (6), and up to 173 of its bytes
//   a frame's others     the track's number (1), and up to 183 of the frame's bytes
//   padding              255 (1)
//
// The version is 2 if any track is packed, and otherwise 1. In a packed track's packet, if at least
// 11 bytes are left before the checksum where a frame ends, and the first of them is 1, the next
// frame begins there: after that mark come its size (4), its due time (6), and as many of its bytes
// as fit. Another may follow it in the same way.
//
// Each packet ends with the CRC-32C of the first 184 bytes of every packet so far, including
// itself. So a packet that's lost, repeated or moved is noticed, as well as one that's damaged. The
// stream ends with the packet that completes its last frame.

must not panic

import crc
import ./packets { Offset }
import ./timing { Rate }
import ./tracks { Frame, Name, Track }

const magic = "WEAV"
const plain_version = 1
const packed_version = 2
const packed_flag_at = 13 + tracks.max_name_bytes
const label_mark = 1

pub const checksum_at = 1 + packets.body_size
pub const padding = 255

pub data StreamHeader { track_count: u8, rate: Rate, delay: Size, has_packing: Bool = false }
pub data TrackHeader { name: Name, buffer: u32, frame_count: Size, is_packed: Bool }

pub fn header_for(track: Track) -> TrackHeader {
  TrackHeader {
    name: track.name,
    buffer: track.buffer,
    frame_count: track.frames.size,
    is_packed: track.is_packed,
  }
}

pub fn put_stream_header(edit packet: [u8], header: StreamHeader) {
  require packet.size == packets.size
  claim has_magic(packet) and other_version(packet) is none
  claim stream_header(packet) == header

  packet[..4].copy_from(magic)
  packet[4] = if header.has_packing { packed_version } else { plain_version }
  packet[5] = header.track_count
  packet.store_be32(6, header.rate)
  packet.store_be64(10, u64(header.delay))
}

pub fn has_magic(bytes: [u8]) -> Bool { bytes.starts_with(magic) }

// Returns the version of a first packet, if it isn't one that this program reads.
pub fn other_version(packet: [u8]) -> u8? {
  require packet.size == packets.size

  if packet[4] == plain_version or packet[4] == packed_version { none } else { packet[4] }
}

pub fn stream_header(packet: [u8]) -> StreamHeader? {
  require packet.size == packets.size

  StreamHeader {
    track_count: packet[5],
    rate: try Rate.of(packet.load_be32(6)),
    delay: try Size.of(packet.load_be64(10)),
    has_packing: packet[4] == packed_version,
  }
}

pub fn put_track_header(edit packet: [u8], header: TrackHeader) {
  require packet.size == packets.size
  claim track_header(packet, has_packing: true) == header
  claim header.is_packed or track_header(packet, has_packing: false) == header

  packet.store_be32(0, header.buffer)
  packet.store_be64(4, u64(header.frame_count))
  packet[12] = u8(header.name.size)
  packet[13..13 + header.name.size].copy_from(header.name)
  packet[packed_flag_at] = if header.is_packed { 1 } else { 0 }
}

pub fn track_header(packet: [u8], has_packing: Bool) -> TrackHeader? {
  require packet.size == packets.size

  flag = if has_packing { packet[packed_flag_at] } else { 0 }  // In version 1, it may be anything.
  if flag > 1 { return none }
  name = try (try packet.slice(13, 13 + Int(packet[12]))).utf8()
  TrackHeader {
    name: try Name.of(name),
    buffer: packet.load_be32(0),
    frame_count: try Size.of(packet.load_be64(4)),
    is_packed: flag == 1,
  }
}

pub fn put_label(edit packet: [u8], frame: Frame) {
  require packet.size == packets.size
  claim label(packet, frame.offset) == frame
  claim frame.offset == 0 or has_label_at(packet, frame.offset)
  claim packet[..1 + frame.offset] == (old packet)[..1 + frame.offset]

  if frame.offset > 0 { packet[1 + frame.offset] = label_mark }
  at = size_at(frame.offset)
  packet.store_be32(at, frame.size)
  packet.store_be16(at + 4, u16(frame.due / (1 << 32)))
  packet.store_be32(at + 6, u32(frame.due % (1 << 32)))
}

pub fn label(packet: [u8], offset: Offset) -> Frame {
  require packet.size == packets.size

  at = size_at(offset)
  due = Int(packet.load_be16(at + 4)) * (1 << 32) + packet.load_be32(at + 6)
  Frame { size: packet.load_be32(at), due, offset }
}

// Returns where in a packet a label's first field is.
fn size_at(offset: Offset) -> Size { 1 + packets.label_end(offset) - packets.label_size }

// Returns whether another frame begins in a packed track's packet, after `used` bytes of its body.
pub fn has_label_at(packet: [u8], used: Size) -> Bool {
  require packet.size == packets.size

  used <= packets.body_size - packets.shared_label_size and packet[1 + used] == label_mark
}

// Says that no more frames begin in a packet, after `used` bytes of its body.
pub fn put_end(edit packet: [u8], used: Size) {
  require packet.size == packets.size, used <= packets.body_size
  claim not has_label_at(packet, used) and packet[..1 + used] == (old packet)[..1 + used]

  if used < packets.body_size { packet[1 + used] = 0 }
}

// Stores a packet's checksum and returns it. `previous` is the one before, or 0 for the first.
pub fn seal(edit packet: [u8], previous: u32) -> u32 {
  require packet.size == packets.size
  claim verify(packet, previous) == result
  claim packet[..checksum_at] == (old packet)[..checksum_at]

  checksum = crc.crc32c(previous, packet[..checksum_at])
  packet.store_be32(checksum_at, checksum)
  checksum
}

// Returns a packet's checksum, or none if that's wrong.
pub fn verify(packet: [u8], previous: u32) -> u32? {
  require packet.size == packets.size

  checksum = crc.crc32c(previous, packet[..checksum_at])
  if packet.load_be32(checksum_at) == checksum { checksum } else { none }
}
