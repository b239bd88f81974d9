// How large a stream would be, and how large it may be.

must only panic explicitly

import ./packets
import ./plans { Plan }
import ./tracks { Track }

pub const default_limit = 100_000_000_000

// Returns the bytes in a plan's stream, header included. The writer claims to write just that many.
pub fn of_stream(all: [Track], plan: Plan) -> i128 {
  last = plan.bursts.last() else return i128(packets.in_header(all.size)) * packets.size
  (i128(last.slot) + last.count) * packets.size
}
