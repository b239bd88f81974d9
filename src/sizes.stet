// How large a stream would be.

must only panic explicitly

import ./packets
import ./plans { Plan }
import ./tracks { Track }

// Returns the bytes in a plan's stream, header included. The writer claims to write just that many.
pub fn of_stream(all: [Track], plan: Plan) -> i128 {
  last = plan.bursts.last() else return i128(packets.in_header(all.size)) * packets.size
  (i128(last.slot) + last.count) * packets.size
}
