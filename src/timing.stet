// A stream's time is divided into slots, each as long as it takes to send one packet. The player's
// clock starts as some slot begins, and the functions here count slots from then.

must not panic

import ./decimals
import ./packets
import ./tracks { Micros }

pub type Rate = u32 where it > 0  // in bits a second

// How long before it's due each frame has to be complete, in microseconds. It's up to an hour.
pub type Margin = Int where 0 <= it <= 3_600_000_000

// A due time less a margin, which may be before the player's clock starts.
pub type SignedMicros = Int where -(1 << 48) < it < 1 << 48

// A slot lasts this many microseconds, divided by the rate.
pub const slot_scale = packets.size * 8 * 1_000_000

// The scheduler, the checker and their claims all keep time by that, so they'd agree if it were
// wrong. At 1,504 bits a second, a packet has to take just a second.
claim slots_ended(1_000_000, 1504) == 1 and slots_begun(1_000_000, 1504) == 1

// Reads a rate such as 64000, 64k or 1.5M.
pub fn parse_rate(text: Str) -> Rate? { Rate.of(try decimals.parse_with_suffix(text)) }

// Returns how many slots have ended by a time. A frame that's needed then has to be sent in those.
// Before the clock starts, it's negative.
pub fn slots_ended(time: SignedMicros, rate: Rate) -> Int {
  claim result * slot_scale <= time * rate < (result + 1) * slot_scale

  Int((i128(time) * rate).floor_div(slot_scale))
}

// Returns how many slots began before a time. A frame that's due then is in its buffer for those.
pub fn slots_begun(time: Micros, rate: Rate) -> Size {
  claim (result - 1) * slot_scale < time * rate <= result * slot_scale

  Int((i128(time) * rate + (slot_scale - 1)) / slot_scale)
}

// Returns the most slots that a ceiling on the delay allows.
pub fn slots_within(ceiling: Duration, rate: Rate) -> Size {
  require ceiling >= 0s
  claim every slots: Size {
    (slots <= result) == (slots * slot_scale <= ceiling.micros() * rate)
  }

  Int(min(i128(ceiling.micros()) * rate / slot_scale, Size.largest()))
}

// Returns how long some slots last, in seconds. It rounds up, so that waiting that long is enough.
pub fn seconds(slots: Size, rate: Rate) -> Text {
  decimals.seconds((i128(slots) * slot_scale + (rate - 1)) / rate)
}
