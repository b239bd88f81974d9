// Compares a schedule with every other way to send the same tracks, for the claims that a delay is
// the shortest and that a refusal is fair. Like rules.stet, it uses none of the scheduler's code.

part proofs/attempts

import ./rules
import ./schedule { Burst, Late }
import ./timing { Margin, Rate, slot_scale }
import ./tracks { Frame, Track }

// Any packets in any order, with any startup delay.
pub data Attempt { delay: Size, bursts: List<Burst> }

pub spec fn Attempt.works(self, all: [Track], rate: Rate, margin: Margin) -> Bool {
  rules.is_playable(@bursts, all, rate, margin, @delay)
}

pub spec fn no_shorter_delay_works(all: [Track], rate: Rate, margin: Margin, delay: Int) -> Bool {
  every attempt: Attempt {
    if attempt.works(all, rate, margin) { attempt.delay >= delay }
  }
}

// Returns the first slot that ends too late to leave the margin before a due time, counting from
// when the player's clock starts.
pub spec fn deadline(due: Int, rate: Rate, margin: Margin) -> Int {
  ((due - margin) * rate).floor_div(slot_scale)
}

pub spec fn packets_due_by(frames: [Frame], due: Int) -> Int {
  frames.sum(frame => if frame.due <= due { rules.packets_of(frame) } else { 0 })
}

// Returns the delay that gives the header, and each packet that's due by some time, a slot by then.
pub spec fn delay_for(all: [Track], rate: Rate, margin: Margin, due: Int) -> Int {
  1 + all.size + all.sum(track => packets_due_by(track.frames, due)) - deadline(due, rate, margin)
}

// Whether a delay would be long enough if the buffers had no limit.
pub spec fn leaves_time(all: [Track], rate: Rate, margin: Margin, delay: Int) -> Bool {
  every track in all {
    every frame in track.frames { delay_for(all, rate, margin, frame.due) <= delay }
  }
}

// Returns how many of a track's packets go before some position in the stream.
pub spec fn sent_before(bursts: [Burst], track: Int, slot: Int) -> Int {
  bursts.sum(burst => if burst.track == track {
    max(min(slot - burst.slot, burst.count), 0)
  } else {
    0
  })
}

// The aim of sending one frame in time, along with all of the frames that come before it. They come
// in the order that they're due, and the first track wins a tie.
pub data Goal { track: Size, frame: Size }

pub spec fn goal_of(late: Late) -> Goal { Goal { track: late.track, frame: late.frame } }

pub spec fn Goal.is_in(self, all: [Track]) -> Bool {
  @track < all.size and @frame < all[@track].frames.size
}

pub spec fn Goal.due(self, all: [Track]) -> Int {
  require @is_in(all)

  all[@track].frames[@frame].due
}

// Returns how many of a track's packets it takes.
pub spec fn Goal.needs(self, all: [Track], track: Int) -> Int {
  if not @is_in(all) or not (0 <= track < all.size) { return 0 }
  frames = all[track].frames
  if track == @track { return rules.packets_in(frames[..@frame + 1]) }
  packets_due_by(frames, if track < @track { @due(all) } else { @due(all) - 1 })
}

// Whether it safely sends every frame before a late one, and all but that one's missing packets.
pub spec fn Attempt.stops_at(self, late: Late, all: [Track], rate: Rate, margin: Margin) -> Bool {
  goal = goal_of(late)
  goal.is_in(all)
    and 0 < late.missing <= rules.packets_of(all[late.track].frames[late.frame])
    and rules.take_turns(@bursts, 1 + all.size)
    and rules.are_in_order(@bursts, all)
    and (every burst in @bursts { rules.is_safe(burst, all, rate, margin, @delay) })
    and rules.packets_sent(@bursts, late.track) == goal.needs(all, late.track) - late.missing
    and every t in 0..all.size {
      t == late.track or rules.packets_sent(@bursts, t) >= goal.needs(all, t)
    }
}

// Whether some order, within the delay, gets as far as a report says.
pub spec fn can_be_reached(
  late: Late,
  all: [Track],
  rate: Rate,
  margin: Margin,
  max_delay: Size?,
) -> Bool {
  any attempt: Attempt {
    attempt.is_within(max_delay) and attempt.stops_at(late, all, rate, margin)
  }
}

pub spec fn Attempt.is_within(self, max_delay: Size?) -> Bool { @delay <= (max_delay else @delay) }

// Whether its packets go in order, one at a time, into buffers that have room. It may be late, and
// may stop early.
pub spec fn Attempt.is_possible(self, all: [Track], rate: Rate) -> Bool {
  opaque

  rules.take_turns(@bursts, 1 + all.size)
    and rules.are_in_order(@bursts, all)
    and every burst in @bursts {
      all.get(burst.track) is some(track)
        and rules.is_part_of(burst, track.frames)
        and rules.fits(burst, track.frames, track.buffer, rate, @delay)
    }
}

// Returns how many of the packets that a goal needs haven't arrived by its frame's deadline.
pub spec fn Attempt.shortfall(self, goal: Goal, all: [Track], rate: Rate, margin: Margin) -> Int {
  require goal.is_in(all)

  end = @delay + deadline(goal.due(all), rate, margin)
  range_list(0, all.size).sum(t => max(goal.needs(all, t) - sent_before(@bursts, t, end), 0))
}

// Whether every order, within the delay, is at least as far behind as a report says.
pub spec fn cannot_be_beaten(
  late: Late,
  all: [Track],
  rate: Rate,
  margin: Margin,
  max_delay: Size?,
) -> Bool {
  goal_of(late).is_in(all) and every attempt: Attempt {
    if attempt.is_within(max_delay) and attempt.is_possible(all, rate) {
      attempt.shortfall(goal_of(late), all, rate, margin) >= late.missing
    }
  }
}

// Whether it's the first frame that can't be on time along with those before it, and lacks just as
// many packets as it has to.
pub spec fn is_first_late(
  late: Late,
  all: [Track],
  rate: Rate,
  margin: Margin,
  max_delay: Size?,
) -> Bool {
  can_be_reached(late, all, rate, margin, max_delay)
    and cannot_be_beaten(late, all, rate, margin, max_delay)
}

pub spec fn nothing_works(all: [Track], rate: Rate, margin: Margin, max_delay: Size?) -> Bool {
  every attempt: Attempt {
    not (attempt.is_within(max_delay) and attempt.works(all, rate, margin))
  }
}

// Returns the longest delay that's no better than this one. Once a delay leaves time for every
// packet, only the buffers can make a frame late, and so no delay is better.
pub spec fn as_good_as(all: [Track], rate: Rate, margin: Margin, delay: Size) -> Size? {
  if leaves_time(all, rate, margin, delay) { none } else { delay }
}
