// The bytes of a stream, which is a series of 188-byte packets. Numbers are big-endian, and unused
// bytes are zero.
//
//   first packet         "WEAV", the version (1 byte), the number of tracks (1), the rate in bits a
//                        second (4), and the startup delay in packets (8)
//   one for each track   the buffer's size (4), the number of frames (8), the name's size (1), and
//                        the name in UTF-8
//   a frame's first      the track's number (1), the frame's size (4), its due time in microseconds
//                        (6), and up to 173 of its bytes
//   a frame's others     the track's number (1), and up to 183 of the frame's bytes
//   padding              255 (1)
//
// Each packet ends with the CRC-32C of the first 184 bytes of every packet so far, including
// itself. So a packet that's lost, repeated or moved is noticed, as well as one that's damaged. The
// stream ends with the packet that completes its last frame.

must not panic

import crc
import ./packets
import ./timing { Rate }
import ./tracks { Frame, Name, Track }

const magic = "WEAV"
const version = 1

pub const checksum_at = 1 + packets.body_size
pub const padding = 255

pub data StreamHeader { track_count: u8, rate: Rate, delay: Size }
pub data TrackHeader { name: Name, buffer: u32, frame_count: Size }

pub fn header_for(track: Track) -> TrackHeader {
  TrackHeader { name: track.name, buffer: track.buffer, frame_count: track.frames.size }
}

pub fn put_stream_header(edit packet: [u8], header: StreamHeader) {
  require packet.size == packets.size
  claim has_magic(packet) and other_version(packet) is none
  claim stream_header(packet) == header

  packet[..4].copy_from(magic)
  packet[4] = version
  packet[5] = header.track_count
  packet.store_be32(6, header.rate)
  packet.store_be64(10, u64(header.delay))
}

pub fn has_magic(bytes: [u8]) -> Bool { bytes.starts_with(magic) }

// Returns the version of a first packet, if it isn't the one that this program reads.
pub fn other_version(packet: [u8]) -> u8? {
  require packet.size == packets.size

  if packet[4] == version { none } else { packet[4] }
}

pub fn stream_header(packet: [u8]) -> StreamHeader? {
  require packet.size == packets.size

  StreamHeader {
    track_count: packet[5],
    rate: try Rate.of(packet.load_be32(6)),
    delay: try Size.of(packet.load_be64(10)),
  }
}

pub fn put_track_header(edit packet: [u8], header: TrackHeader) {
  require packet.size == packets.size
  claim track_header(packet) == header

  packet.store_be32(0, header.buffer)
  packet.store_be64(4, u64(header.frame_count))
  packet[12] = u8(header.name.size)
  packet[13..13 + header.name.size].copy_from(header.name)
}

pub fn track_header(packet: [u8]) -> TrackHeader? {
  require packet.size == packets.size

  name = try (try packet.slice(13, 13 + Int(packet[12]))).utf8()
  TrackHeader {
    name: try Name.of(name),
    buffer: packet.load_be32(0),
    frame_count: try Size.of(packet.load_be64(4)),
  }
}

pub fn put_label(edit packet: [u8], frame: Frame) {
  require packet.size == packets.size
  claim label(packet) == frame
  claim packet[0] == (old packet)[0]

  packet.store_be32(1, frame.size)
  packet.store_be16(5, u16(frame.due / (1 << 32)))
  packet.store_be32(7, u32(frame.due % (1 << 32)))
}

pub fn label(packet: [u8]) -> Frame {
  require packet.size == packets.size

  due = Int(packet.load_be16(5)) * (1 << 32) + packet.load_be32(7)
  Frame { size: packet.load_be32(1), due }
}

// Returns where a frame's bytes begin in one of its packets.
pub fn data_offset(is_first: Bool) -> Size {
  if is_first { 1 + packets.label_size } else { 1 }
}

// Stores a packet's checksum and returns it. `previous` is the one before, or 0 for the first.
pub fn seal(edit packet: [u8], previous: u32) -> u32 {
  require packet.size == packets.size
  claim verify(packet, previous) == result
  claim packet[..checksum_at] == (old packet)[..checksum_at]

  checksum = crc.crc32c(previous, packet[..checksum_at])
  packet.store_be32(checksum_at, checksum)
  checksum
}

// Returns a packet's checksum, or none if that's wrong.
pub fn verify(packet: [u8], previous: u32) -> u32? {
  require packet.size == packets.size

  checksum = crc.crc32c(previous, packet[..checksum_at])
  if packet.load_be32(checksum_at) == checksum { checksum } else { none }
}
