// Chooses the startup delay, and says why if the tracks can't be scheduled.

must only panic explicitly

part proofs/plans

import ./attempts { Attempt }
import ./causes { Cause }
import ./packets
import ./rules
import ./schedule { Burst, Late }
import ./timing { Margin, Rate }
import ./tracks { Frame, Track }

// The player's clock starts `delay` slots into the stream.
pub data Plan { rate: Rate, margin: Margin, delay: Size, bursts: List<Burst> }

pub data Refusal { late: Late, cause: Cause }

// Schedules the tracks with the shortest delay that gives the margin. `max_delay` is in slots.
pub fn plan(all: [Track], rate: Rate, max_delay: Size?, margin: Margin = 0) -> Plan fails Refusal {
  claim terminates

  // A plan can be played, and has the shortest delay that works.
  claim if succeeds {
    result.rate == rate
      and result.margin == margin
      and rules.is_playable(result.bursts, all, rate, margin, result.delay)
  }

  claim if succeeds and max_delay is some(allowed) { result.delay <= allowed }
  claim if succeeds {
    attempts.no_shorter_delay_works(all, rate, margin, result.delay)
  }

  // Tracks are refused only if no order of packets works, and all that a refusal says is true.
  claim fails == attempts.nothing_works(all, rate, margin, max_delay)
  claim if fails refusal {
    ceiling = if refusal.cause is :delay_too_short(_) { max_delay } else { none }
    attempts.is_first_late(refusal.late, all, rate, margin, ceiling)
  }

  claim if fails refusal {
    refusal.cause.is_true_of(all[refusal.late.track], refusal.late.frame, margin)
  }

  // If a refusal says that something doesn't fit in its buffer, no other rate would have done.
  claim if fails refusal and refusal.cause is not :buffers_too_tight | :delay_too_short(_) {
    every other: Rate { attempts.nothing_works(all, other, margin, none) }
  }

  // A delay that's suggested works, and is the shortest that does.
  claim if fails refusal and refusal.cause is :delay_too_short(needed) {
    max_delay is some(allowed)
      and allowed < needed
      and attempts.no_shorter_delay_works(all, rate, margin, needed)
      and any attempt: Attempt { attempt.delay == needed and attempt.works(all, rate, margin) }
  }

  delay = least_delay(all, rate, margin)
  prove every attempt: Attempt {
    if attempt.works(all, rate, margin) { attempt.delay >= delay }
  } by {
    attempts.what_works_leaves_time(attempt, all, rate, margin)
  }

  bursts = schedule.bursts(all, rate, margin, delay) catch late {
    proof attempts.what_is_held_at_once_has_to_fit(all, margin, late.track, late.frame)
    fail Refusal { late, cause: causes.find(all[late.track], late.frame, margin) }
  }

  if max_delay is some(allowed) and allowed < delay {
    late = first_late(all, rate, margin, allowed)
    proof attempts.what_is_held_at_once_has_to_fit(all, margin, late.track, late.frame)
    fail Refusal { late, cause: :delay_too_short(delay) }
  }

  Plan { rate, margin, delay, bursts }
}

// Returns the frame that would be late with a delay that's too short.
fn first_late(all: [Track], rate: Rate, margin: Margin, delay: Size) -> Late {
  proved require not attempts.leaves_time(all, rate, margin, delay)
  claim attempts.is_first_late(result, all, rate, margin, delay)

  _bursts = schedule.bursts(all, rate, margin, delay) catch late { return late }
  proof attempts.what_works_leaves_time(Attempt { delay, bursts: _bursts }, all, rate, margin)
  unreachable()
}

fn unreachable() -> never {
  proved require false

  panic("this was proved not to happen")
}

// Returns the shortest delay that leaves, before each due time, a slot for every packet that's
// needed by then.
//
// The buffers don't come into it. A schedule exists unless some stretch of time has fewer slots
// than packets that have to go within it. A stretch that begins when a buffer gets room is the same
// at every delay, so only those that begin with the stream can be helped. If this delay fails, all
// do.
fn least_delay(all: [Track], rate: Rate, margin: Margin) -> Size {
  claim attempts.leaves_time(all, rate, margin, result)
  claim result == 0 or not attempts.leaves_time(all, rate, margin, result - 1)

  var frames = all.flat_map(track => track.frames)
  frames.sort_by_int(frame => frame.due)

  var needed = packets.in_header(all.size), delay = 0
  for at, frame in frames {
    invariant needed == 1 + all.size + rules.packets_in(frames[..at])
    invariant every i in 0..at { delay_up_to(frames, i, all.size, rate, margin) <= delay }
    invariant delay == 0
      or any i in 0..at { delay_up_to(frames, i, all.size, rate, margin) == delay }

    needed = Size.of(needed + packets.owned_by(frame)) else schedule.too_many_packets()
    delay = max(delay, needed - timing.slots_ended(frame.due - margin, rate))
  }

  proof one_list_will_do(all, frames, rate, margin, delay)      // This delay is enough,
  proof one_list_will_do(all, frames, rate, margin, delay - 1)  // and one slot less isn't.
  Size.of(delay) else schedule.too_many_packets()
}
