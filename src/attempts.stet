// Compares a schedule with every other way to send the same tracks, for the claims that a delay is
// the shortest and that a refusal is fair. Like rules.stet, it uses none of the scheduler's code.

part proofs/attempts

import ./rules
import ./schedule { Burst }
import ./timing { Rate, slot_scale }
import ./tracks { Frame, Track }

// Any packets in any order, with any startup delay.
pub data Attempt { delay: Size, bursts: List<Burst> }

pub spec fn Attempt.works(self, all: [Track], rate: Rate) -> Bool {
  rules.is_playable(@bursts, all, rate, @delay)
}

pub spec fn no_shorter_delay_works(all: [Track], rate: Rate, delay: Int) -> Bool {
  every attempt: Attempt {
    if attempt.works(all, rate) { attempt.delay >= delay }
  }
}

// Returns the first slot that ends after a due time, counting from when the player's clock starts.
pub spec fn deadline(due: Int, rate: Rate) -> Int { due * rate / slot_scale }

pub spec fn packets_due_by(frames: [Frame], due: Int) -> Int {
  frames.sum(frame => if frame.due <= due { rules.packets_of(frame) } else { 0 })
}

// Returns the delay that gives the header, and each packet that's due by some time, a slot by then.
pub spec fn delay_for(all: [Track], rate: Rate, due: Int) -> Int {
  1 + all.size + all.sum(track => packets_due_by(track.frames, due)) - deadline(due, rate)
}

// Whether a delay would be long enough if the buffers had no limit.
pub spec fn leaves_time(all: [Track], rate: Rate, delay: Int) -> Bool {
  every track in all {
    every frame in track.frames { delay_for(all, rate, frame.due) <= delay }
  }
}

// Returns how many of a track's packets go before some position in the stream.
pub spec fn sent_before(bursts: [Burst], track: Int, slot: Int) -> Int {
  bursts.sum(burst => if burst.track == track {
    max(min(slot - burst.slot, burst.count), 0)
  } else {
    0
  })
}
