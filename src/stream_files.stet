// Runs the checker over a file, without holding all of it in memory.

import io
import ./checker { Checker, Piece, Summary }
import ./packets

// Passes `visit` each piece of a frame as it's read, so it may be called before a fault is found.
pub fn check<E>(take input: io.Reader, visit: fn(Piece) fails E) -> Summary {
  var player = Checker.new()
  while input.fill(packets.size) >= packets.size {
    whole = input.buffered().size / packets.size * packets.size
    player.feed(input.buffered()[..whole], visit)
    input.skip(whole)
  }

  player.feed(input.buffered(), visit)
  player.finish()
}
