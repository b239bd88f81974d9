// Chooses the startup delay, and says why if the tracks can't be scheduled.

must only panic explicitly

part proofs/plans

import ./attempts { Attempt }
import ./packets
import ./rules
import ./schedule { Burst, Late }
import ./timing { Margin, Rate }
import ./tracks { Frame, Micros, Track }

// The player's clock starts `delay` slots into the stream.
pub data Plan { rate: Rate, margin: Margin, delay: Size, bursts: List<Burst> }

pub type Cause =
  | larger_than_buffer
  | larger_together(count: Size, bytes: i128)  // with its track's frames that are due at that time
  | larger_within_margin(count: Size, bytes: i128)  // with those up to the margin earlier too
  | larger_packed(bytes: i128)  // with the parts of later ones that are in its last packet
  | rate_too_low  // for these buffers, whatever the delay
  | delay_too_short(needed: Size)

pub data Refusal { late: Late, cause: Cause }

// Schedules the tracks with the shortest delay that gives the margin. `max_delay` is in slots.
pub fn plan(all: [Track], rate: Rate, max_delay: Size?, margin: Margin = 0) -> Plan fails Refusal {
  claim if succeeds {
    result.rate == rate
      and result.margin == margin
      and rules.is_playable(result.bursts, all, rate, margin, result.delay)
  }

  claim if succeeds and max_delay is some(allowed) { result.delay <= allowed }
  claim if succeeds {
    attempts.no_shorter_delay_works(all, rate, margin, result.delay)
  }

  claim terminates

  // Tracks are refused only if no order of packets works, and all that a refusal says is true.
  claim fails == attempts.nothing_works(all, rate, margin, max_delay)
  claim if fails refusal {
    ceiling = if refusal.cause is :delay_too_short(_) { max_delay } else { none }
    attempts.is_first_late(refusal.late, all, rate, margin, ceiling)
  }

  claim if fails refusal and refusal.cause is not :delay_too_short(_) {
    track = all[refusal.late.track]
    (refusal.cause is :larger_than_buffer) == (track.frames[refusal.late.frame].size > track.buffer)
  }

  claim if fails refusal and refusal.cause is :larger_together(count, bytes) {
    track = all[refusal.late.track]
    due = track.frames[refusal.late.frame].due
    count == track.frames.count(frame => frame.due == due)
      and bytes == rules.bytes_due_at(track.frames, due)
      and bytes > track.buffer
  }

  // The margin is only blamed if those frames do fit.
  claim if fails refusal and refusal.cause is :larger_within_margin(count, bytes) {
    track = all[refusal.late.track]
    due = track.frames[refusal.late.frame].due
    count == track.frames.count(frame => due - margin <= frame.due <= due)
      and bytes == rules.bytes_due_within(track.frames, due, margin)
      and rules.bytes_due_at(track.frames, due) <= track.buffer < bytes
  }

  // The packing is only blamed if there is any, and the frames within the margin do fit.
  claim if fails refusal and refusal.cause is :larger_packed(bytes) {
    track = all[refusal.late.track]
    due = track.frames[refusal.late.frame].due
    track.is_packed
      and bytes == rules.bytes_at_once(track.frames, refusal.late.frame, margin)
      and rules.bytes_due_within(track.frames, due, margin) <= track.buffer < bytes
  }

  // A rate or a delay is only suggested if the late frame fits along with those that are due with
  // it or within the margin before it, and with all that's in its last packet.
  claim if fails refusal and refusal.cause is :rate_too_low | :delay_too_short(_) {
    track = all[refusal.late.track]
    due = track.frames[refusal.late.frame].due
    rules.bytes_due_at(track.frames, due) <= track.buffer
      and rules.bytes_due_within(track.frames, due, margin) <= track.buffer
      and rules.bytes_at_once(track.frames, refusal.late.frame, margin) <= track.buffer
  }

  // Nobody is told to get a larger buffer if another rate would have done.
  claim if fails refusal and refusal.cause is not :rate_too_low | :delay_too_short(_) {
    every other: Rate { attempts.nothing_works(all, other, margin, none) }
  }

  claim if fails refusal and refusal.cause is :delay_too_short(needed) {
    max_delay is some(allowed)
      and allowed < needed
      and attempts.no_shorter_delay_works(all, rate, margin, needed)
      and any attempt: Attempt { attempt.delay == needed and attempt.works(all, rate, margin) }
  }

  delay = least_delay(all, rate, margin)
  prove every attempt: Attempt {
    if attempt.works(all, rate, margin) { attempt.delay >= delay }
  } by {
    attempts.what_works_leaves_time(attempt, all, rate, margin)
  }

  bursts = schedule.bursts(all, rate, margin, delay) catch late {
    proof attempts.what_is_due_together_has_to_fit(all, margin, late.track, late.frame)
    fail Refusal { late, cause: cause_of(all[late.track], late.frame, margin) }
  }

  if max_delay is some(allowed) and allowed < delay {
    late = first_late(all, rate, margin, allowed)
    proof attempts.what_is_due_together_has_to_fit(all, margin, late.track, late.frame)
    fail Refusal { late, cause: :delay_too_short(delay) }
  }

  Plan { rate, margin, delay, bursts }
}

// Says why a frame is late whatever the delay.
fn cause_of(track: Track, index: Size, margin: Margin) -> Cause {
  require index < track.frames.size

  late = track.frames[index]
  if late.size > track.buffer { return :larger_than_buffer }
  together = due_within(track.frames, late.due, 0)
  if together.bytes > track.buffer { return :larger_together(together.count, together.bytes) }
  near = due_within(track.frames, late.due, margin)
  if near.bytes > track.buffer { return :larger_within_margin(near.count, near.bytes) }
  at_once = due_within(track.frames[..index + 1], late.due, margin).bytes
    + schedule.bytes_shared(track.frames, index)
  if at_once > track.buffer { :larger_packed(at_once) } else { :rate_too_low }
}

data Tally { count: Size, bytes: i128 }

// Adds up the frames that are due at some time, or no more than `margin` before it.
fn due_within(frames: [Frame], due: Micros, margin: Margin) -> Tally {
  Tally {
    count: frames.count(frame => due - margin <= frame.due <= due),
    bytes: frames.sum(frame => if due - margin <= frame.due <= due { i128(frame.size) } else { 0 }),
  }
}

// Returns the frame that would be late with a delay that's too short.
fn first_late(all: [Track], rate: Rate, margin: Margin, delay: Size) -> Late {
  proved require not attempts.leaves_time(all, rate, margin, delay)
  claim attempts.is_first_late(result, all, rate, margin, delay)

  _bursts = schedule.bursts(all, rate, margin, delay) catch late { return late }
  proof attempts.what_works_leaves_time(Attempt { delay, bursts: _bursts }, all, rate, margin)
  unreachable()
}

fn unreachable() -> never {
  proved require false

  panic("this was proved not to happen")
}

// Returns the shortest delay that leaves, before each due time, a slot for every packet that's
// needed by then.
//
// The buffers don't come into it. A schedule exists unless some stretch of time has fewer slots
// than packets that have to go within it. A stretch that begins when a buffer gets room is the same
// at every delay, so only those that begin with the stream can be helped. If this delay fails, all
// do.
fn least_delay(all: [Track], rate: Rate, margin: Margin) -> Size {
  claim attempts.leaves_time(all, rate, margin, result)
  claim result == 0 or not attempts.leaves_time(all, rate, margin, result - 1)

  var frames = all.flat_map(track => track.frames)
  frames.sort_by_int(frame => frame.due)

  var needed = packets.in_header(all.size), delay = 0
  for at, frame in frames {
    invariant needed == 1 + all.size + rules.packets_in(frames[..at])
    invariant every i in 0..at { delay_up_to(frames, i, all.size, rate, margin) <= delay }
    invariant delay == 0
      or any i in 0..at { delay_up_to(frames, i, all.size, rate, margin) == delay }

    needed = Size.of(needed + packets.owned_by(frame)) else schedule.too_many_packets()
    delay = max(delay, needed - timing.slots_ended(frame.due - margin, rate))
  }

  proof one_list_will_do(all, frames, rate, margin, delay)      // This delay is enough,
  proof one_list_will_do(all, frames, rate, margin, delay - 1)  // and one slot less isn't.
  Size.of(delay) else schedule.too_many_packets()
}
