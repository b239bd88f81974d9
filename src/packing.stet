// Chooses which of a packed track's frames share a packet with the one before.

must only panic explicitly

import ./packets { Offset, body_size, shared_label_size }
import ./rules
import ./tracks { Frame, Track }

pub data UnknownTrack { name: Text }

// Packs the tracks that have these names, and leaves the others as they are.
pub fn pack_named(edit all: [Track], names: [Text]) fails UnknownTrack {
  claim succeeds == every name in names {
    any track in old all { track.name == name }
  }

  claim if succeeds {
    every t, track in old all {
      if names.has(track.name) { is_packing_of(all[t], track) } else { all[t] == track }
    }
  }

  for name in names {
    if not all.any(track => track.name == name) { fail UnknownTrack { name } }
  }

  for edit track in all {
    if names.has(track.name) { track = pack(track) }
  }
}

// Returns when the last packet of some frames is due, which is when the frame that owns it is.
spec fn last_packet_due(frames: [Frame]) -> Int {
  last = frames.last() else return 0
  if rules.packets_of(last) > 0 { last.due } else { last_packet_due(frames[..frames.size - 1]) }
}

spec fn bytes_due_from(frames: [Frame], due: Int) -> Int {
  frames.sum(frame => if frame.due >= due { Int(frame.size) } else { 0 })
}

// Returns where a frame begins. It shares the `earlier` frames' last packet if 11 bytes are left
// there, and the buffer can hold it along with all of those that are due no sooner than that
// packet. Without the second condition, the packet might never fit.
spec fn offset_after(earlier: [Frame], size: Int, buffer: Int) -> Int {
  last = earlier.last() else return 0
  left = rules.packets_of(last) * body_size - rules.overhead(last) - last.size
  fits = bytes_due_from(earlier, last_packet_due(earlier)) + size <= buffer
  if left >= 11 and fits { body_size - left } else { 0 }
}

// Whether some frames are a track's first ones, and each begins where it should.
spec fn are_cut_from(frames: [Frame], track: Track) -> Bool {
  frames.size <= track.frames.size and every i, frame in frames {
    frame.size == track.frames[i].size
      and frame.due == track.frames[i].due
      and frame.offset == offset_after(frames[..i], frame.size, track.buffer)
  }
}

spec fn is_packing_of(packed: Track, track: Track) -> Bool {
  packed.is_packed
    and packed.name == track.name
    and packed.buffer == track.buffer
    and packed.frames.size == track.frames.size
    and are_cut_from(packed.frames, track)
}

spec fn packets_unpacked(frames: [Frame]) -> Int {
  frames.sum(frame => rules.packets_of(Frame { size: frame.size, due: frame.due }))
}

pub fn pack(track: Track) -> Track {
  claim is_packing_of(result, track)
  claim rules.packets_in(result.frames) <= packets_unpacked(track.frames)
  claim terminates

  var frames = List<Frame>(), used = body_size
  var oldest = 0, held = i128(0)  // the frames from here on are due no sooner than the last packet
  frames.reserve(track.frames.size)
  for at, frame in track.frames {
    invariant frames.size == at and are_cut_from(frames, track)
    invariant used == if frames.last() is some(last) { packets.end_of(last) } else { body_size }
    invariant 0 <= oldest <= at and held == track.frames[oldest..at].sum(each => Int(each.size))

    invariant at == 0 or oldest < at

    // Due times only go forward, so the frames that count against the buffer are the latest ones.
    invariant every i in 0..at {
      (i >= oldest) == (track.frames[i].due >= last_packet_due(frames))
    }

    proof only_the_last_are_held(frames, track, oldest, last_packet_due(frames))
    held += frame.size
    shares = body_size - used >= shared_label_size and held <= track.buffer
    placed = Frame { ..frame, offset: if shares { Offset(used) } else { 0 } }

    // The running totals put the frame just where the rule does.
    prove placed.offset == offset_after(frames, frame.size, track.buffer)
    frames.push(placed)
    used = packets.end_of(placed)

    if packets.owned_by(placed) == 0 { continue }
    while track.frames[oldest].due < frame.due {
      invariant 0 <= oldest <= at
        and held == track.frames[oldest..at + 1].sum(each => Int(each.size))
      invariant every i in 0..oldest { track.frames[i].due < frame.due }

      held -= track.frames[oldest].size
      oldest += 1
    }
  }

  Track { name: track.name, buffer: track.buffer, frames, is_packed: true }
}

proof fn only_the_last_are_held(frames: [Frame], track: Track, oldest: Int, due: Int) {
  require are_cut_from(frames, track), 0 <= oldest <= frames.size
  require every i in 0..frames.size { (i >= oldest) == (track.frames[i].due >= due) }
  claim bytes_due_from(frames, due) == track.frames[oldest..frames.size].sum(each => Int(each.size))

  if not frames.is_empty() {
    only_the_last_are_held(frames[..frames.size - 1], track, min(oldest, frames.size - 1), due)
  }
}
