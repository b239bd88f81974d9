// How large a stream would be, and how large it may be.

must only panic explicitly

import ./decimals
import ./packets
import ./plans { Plan }
import ./schedule { Burst }
import ./tracks { Track }

pub type Limit = Int where 1 <= it <= 1_000_000_000_000_000_000  // in bytes

// `last` has the stream's last packet, unless there are no frames.
pub data TooLarge { size: i128, limit: Limit, last: Burst? }

// Reads a limit such as 2068, 2.068k or 100G.
pub fn parse_limit(text: Str) -> Limit? { Limit.of(try decimals.parse_with_suffix(text)) }

// Returns the bytes in a plan's stream, header included. The writer claims to write just that many.
pub fn of_stream(all: [Track], plan: Plan) -> i128 {
  last = plan.bursts.last() else return i128(packets.in_header(all.size)) * packets.size
  (i128(last.slot) + last.count) * packets.size
}

pub fn fail_if_too_large(all: [Track], plan: Plan, limit: Limit) fails TooLarge {
  claim fails == (of_stream(all, plan) > limit)
  claim if fails refusal {
    refusal.size == of_stream(all, plan) and refusal.limit == limit
  }

  size = of_stream(all, plan)
  if size > limit { fail TooLarge { size, limit, last: plan.bursts.last() } }
}
