// Chooses which of a packed track's frames share a packet with the one before.

must only panic explicitly

import ./packets { Offset, body_size, shared_label_size }
import ./tracks { Frame, Track }

pub data UnknownTrack { name: Text }

// Packs the tracks that have these names, and leaves the others as they are.
pub fn pack_named(edit all: [Track], names: [Text]) fails UnknownTrack {
  for name in names {
    if not all.any(track => track.name == name) { fail UnknownTrack { name } }
  }

  for edit track in all {
    if names.has(track.name) { track = pack(track) }
  }
}

// A frame shares a packet if its label fits there, and the buffer can hold it along with all of the
// earlier frames that are due no sooner than that packet. Otherwise the packet might never fit.
pub fn pack(track: Track) -> Track {
  var frames = List<Frame>(), used = body_size
  var oldest = 0, held = i128(0)  // the first of those earlier frames, and the bytes of them all
  frames.reserve(track.frames.size)
  for frame in track.frames {
    held += frame.size
    shares = body_size - used >= shared_label_size and held <= track.buffer
    placed = Frame { ..frame, offset: if shares { Offset(used) } else { 0 } }
    frames.push(placed)
    used = packets.end_of(placed)

    if packets.owned_by(placed) == 0 { continue }
    while track.frames[oldest].due < frame.due {
      held -= track.frames[oldest].size
      oldest += 1
    }
  }

  Track { name: track.name, buffer: track.buffer, frames, is_packed: true }
}
