// Compares what the checker reads from a new stream with the tracks that went into it, and with the
// margin that was asked for. The checker alone would pass any sound stream, even one of other
// tracks.

import crc
import ./checker { Event, Piece, Summary }
import ./container { TrackHeader }
import ./timing { Margin }
import ./tracks { Track }

pub type Mismatch = header(track: Size) | frames(track: Size) | bytes(track: Size) | margin

// How many of a track's frames have come back, and the CRC-32C of its bytes so far.
type Returned { frames: Size = 0, checksum: u32 = 0 }

pub type Originals { all: [Track], margin: Margin, returned: List<Returned> = [] }

pub fn Originals.new(all: [Track], margin: Margin) -> Originals { Originals { all, margin } }

pub inline fn Originals.compare(edit self, event: Event) fails Mismatch {
  match event {
    :track(header) => @compare_header(header)
    :piece(piece) => @compare_piece(piece)
  }
}

// Fails unless everything has come back, and with the margin to spare. `checksums` has the CRC-32C
// of each track's data file.
pub fn Originals.finish(self, summary: Summary, checksums: [u32]) fails Mismatch {
  require checksums.size == @all.size

  for receiver in summary.receivers {
    if receiver.least_margin_in_micros() is some(least) and least < @margin { fail :margin }
  }

  for number, track in @all {
    returned = @returned.get(number) else fail :header(number)
    if returned.frames != track.frames.size { fail :frames(number) }
    if returned.checksum != checksums[number] { fail :bytes(number) }
  }
}

fn Originals.compare_header(edit self, header: TrackHeader) fails Mismatch {
  number = @returned.size
  track = @all.get(number) else fail :header(number)
  if header.name != track.name or header.buffer != track.buffer { fail :header(number) }
  if header.is_packed != track.is_packed { fail :header(number) }
  @returned.push(Returned {})
}

inline fn Originals.compare_piece(edit self, piece: Piece) fails Mismatch {
  edit returned = @returned[piece.track]
  if @all[piece.track].frames.get(returned.frames) != piece.frame { fail :frames(piece.track) }
  if piece.is_last { returned.frames += 1 }
  returned.checksum = crc.crc32c(returned.checksum, piece.bytes)
}
