// Why a frame would be late, and what it takes for each cause to be the right one.

must only panic explicitly

import ./rules
import ./schedule
import ./timing { Margin }
import ./tracks { Frame, Micros, Track }

// A number of frames, and their total size.
pub data Tally { count: Size, bytes: i128 }

pub type Cause =
  | larger_than_buffer
  | larger_together(Tally)  // with its track's frames that are due at that time
  | larger_within_margin(Tally)  // with those up to the margin earlier too
  | larger_packed(bytes: i128)  // with the parts of later ones that are in its last packet
  | buffers_too_tight  // at this rate, whatever the delay, though a higher or lower rate may work
  | delay_too_short(needed: Size)

// Whether it blames the first of the four amounts that doesn't fit in the buffer, with exact
// figures. So it only leads to advice on the rate or the delay if all of them fit.
pub spec fn Cause.is_true_of(self, track: Track, index: Size, margin: Margin) -> Bool {
  late = track.frames.get(index) else return false
  together = rules.bytes_due_at(track.frames, late.due)
  near = rules.bytes_due_within(track.frames, late.due, margin)
  at_once = rules.bytes_at_once(track.frames, index, margin)
  match self {
    :larger_than_buffer => track.buffer < late.size
    :larger_together(tally) => late.size <= track.buffer < together
      and tally.bytes == together
      and tally.count == track.frames.count(frame => frame.due == late.due)
    :larger_within_margin(tally) => together <= track.buffer < near
      and tally.bytes == near
      and tally.count == track.frames.count(frame => late.due - margin <= frame.due <= late.due)
    :larger_packed(bytes) => near <= track.buffer < at_once and bytes == at_once and track.is_packed
    :buffers_too_tight | :delay_too_short(_) => near <= track.buffer and at_once <= track.buffer
  }
}

// Says why a frame is late whatever the delay.
pub fn find(track: Track, index: Size, margin: Margin) -> Cause {
  require index < track.frames.size
  claim result.is_true_of(track, index, margin)

  late = track.frames[index]
  if late.size > track.buffer { return :larger_than_buffer }
  together = due_within(track.frames, late.due, 0)
  if together.bytes > track.buffer { return :larger_together(together) }
  near = due_within(track.frames, late.due, margin)
  if near.bytes > track.buffer { return :larger_within_margin(near) }
  at_once = due_within(track.frames[..index + 1], late.due, margin).bytes
    + schedule.bytes_shared(track.frames, index)
  if at_once > track.buffer { :larger_packed(at_once) } else { :buffers_too_tight }
}

// Adds up the frames that are due at some time, or no more than `margin` before it.
fn due_within(frames: [Frame], due: Micros, margin: Margin) -> Tally {
  Tally {
    count: frames.count(frame => due - margin <= frame.due <= due),
    bytes: frames.sum(frame => if due - margin <= frame.due <= due { i128(frame.size) } else { 0 }),
  }
}
