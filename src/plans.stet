// Chooses the startup delay, and says why if the tracks can't be scheduled.

import ./packets
import ./rules
import ./schedule { Burst, Late }
import ./timing { Rate }
import ./tracks { Track }

// The player's clock starts `delay` slots into the stream.
pub data Plan { rate: Rate, delay: Size, bursts: List<Burst> }

pub type Cause =
  | larger_than_buffer
  | rate_too_low  // for these buffers, whatever the delay
  | delay_too_short(needed: Size)

pub data Refusal { late: Late, cause: Cause }

// Schedules the tracks with the shortest delay that works. `max_delay` is in slots.
pub fn plan(all: [Track], rate: Rate, max_delay: Size?) -> Plan fails Refusal {
  claim if succeeds {
    result.rate == rate and rules.is_playable(result.bursts, all, rate, result.delay)
  }

  claim if succeeds and max_delay is some(allowed) { result.delay <= allowed }

  delay = least_delay(all, rate)
  bursts = schedule.bursts(all, rate, delay) catch late {
    track = all[late.track]
    is_too_large = track.frames[late.frame].size > track.buffer
    fail Refusal { late, cause: if is_too_large { :larger_than_buffer } else { :rate_too_low } }
  }

  if max_delay is some(allowed) and allowed < delay {
    _ = schedule.bursts(all, rate, allowed) catch late {
      fail Refusal { late, cause: :delay_too_short(delay) }
    }

    panic("a delay below the least one can't work")
  }

  Plan { rate, delay, bursts }
}

// Returns the shortest delay that leaves, before each due time, a slot for every packet that's
// needed by then.
//
// The buffers don't come into it. A schedule exists unless some stretch of time has fewer slots
// than packets that have to go within it. A stretch that begins when a buffer gets room is the same
// at every delay, so only those that begin with the stream can be helped. If this delay fails, all
// do.
fn least_delay(all: [Track], rate: Rate) -> Size {
  var frames = all.flat_map(track => track.frames)
  frames.sort_by_int(frame => frame.due)

  var needed = packets.in_header(all.size), delay = 0
  for frame in frames {
    needed += packets.in_frame(frame.size)
    delay = max(delay, needed - timing.slots_ended(frame.due, rate))
  }

  delay
}
