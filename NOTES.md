# Notes

## Open questions
The spec is a brief, and leaves these open. Each says what the program does today.
- **When does a packet take up room, and when has it arrived?** It takes its room from the moment
  that it starts, and has only arrived once it ends. That's safe for any player, but a player that
  takes in a byte at a time could manage with up to a packet less of buffer.
- **What does a buffer hold?** Only the frames' own bytes. A frame leaves it whole, at its due time.
  A player is assumed to keep the frames' sizes and due times elsewhere.
- **Who chooses the startup delay?** The program, which takes the shortest that works. The user can
  set a ceiling.
- **May two frames share a packet?** No. So tiny frames waste much of the rate, and "no schedule
  exists" means none that starts each frame in a new packet.

## Rules that must always hold
1. No buffer overflows in a stream that the program writes.
2. Every frame in such a stream is complete by its due time.
3. Separating the tracks gives back the exact original bytes.
4. Tracks are refused only if no order of their packets would work. Then the report names the frame
   that would be late, and nothing is written.
5. The startup delay is no longer than it has to be.
6. The checker passes a file only if it's whole, undamaged and keeps rules 1 and 2, and no file can
   crash it.
