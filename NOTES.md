# Notes

## Open questions
None.

## Rules that must always hold
1. No buffer overflows in a stream that the program writes, packed or not.
2. Every frame in such a stream is complete at least `--margin` before its due time. For `join`, one
   that would miss the margin is late.
3. Separating the tracks gives back the exact original bytes.
4. Tracks are refused as late only if no order of their packets would work, cut as the user asked. Then
   the report names the frame that would be late, and nothing is written.
5. The startup delay is no longer than it has to be for those packets and that margin.
6. The checker passes a file only if it's whole, undamaged and keeps rules 1 and 2 with a margin of 0,
   and no file can crash it, short of using up its memory. The memory of `check` and `split` doesn't
   grow with the number of empty frames, whatever their due times.
7. `join` never writes a stream larger than `--max-size`, and that limit never changes a stream that's
   within it. A refusal gives the exact size, which works as the limit unless it's over 1000000000G.
8. A packed track never takes more packets than it would unpacked.
9. A stream has version 2 if any track is packed, even one that has no frames or shares no packet, and
   otherwise version 1.
10. `join` never saves a stream if it can see that a list or data file has changed since it was read.
11. All that a refusal says is true of the packing and margin that were asked for, even if others would
    work. It blames the first of these that doesn't fit in the late frame's buffer, and suggests a
    delay or a higher rate only if all of them fit:
    - The late frame alone.
    - All of its track's frames that share its due time, before it or after.
    - All of its track's frames that are due from one margin before that time up to it, both included.
    - The track's own bytes, from the start of the first of those frames to the end of the packet that
      completes the late one. Of later frames, only the parts in that packet count.

## Other rules
- A packet takes its room in a buffer from the moment that it starts, and has only arrived once it
  ends.
- A buffer holds only the frames' own bytes. A player is assumed to keep their sizes and due times
  elsewhere.
- In a packed track, a frame begins in the packet where the one before it ends, if 11 bytes are left
  there for its label, and the buffer can hold it whole along with all of the earlier frames, whole,
  that are due no sooner than that packet. Otherwise it starts a new one. This goes by the listed due
  times, whatever the margin.
- A packet is due when the first frame that has a part in it is, and a label alone counts as a part.
  "Still to come" counts the missing packets that have a part of the late frame.
- `--pack` takes a track's exact name, and a repeat changes nothing. The first name that's no track's
  is refused with 2, after the tracks are read and before any scheduling.
- The checker holds each frame of a shared packet to the same rules as any other, and doesn't ask
  whether `join` would have cut the track that way.
- The startup delay is a whole number of packets, counted from the stream's first byte, so it
  includes the header. It's printed rounded up to a microsecond.
- Tracks are numbered in the order of their .frames files' names, and the first wins a tie.
- A frame may be empty, frames may share a due time, and a track may have no frames. Due times can't
  be negative or go backward, and have at most six decimal places.
- One UTF-8 byte-order mark at the very start of a .frames file is skipped. Anywhere else outside a
  comment, it's a mistake. In a .data file, it's three bytes like any others.
- Messages number frames from 1. Only the first late frame, or a stream's first fault, is reported.
- The first late frame is the earliest that can't be on time along with all that are due before it.
  Frames that share a due time count in the order of their tracks, and then of their list.
- A refusal that blames several frames gives their number, empty ones included. That number and all
  counts of bytes are written without commas.
- If no delay would work, the refusal is the same whatever `--max-delay` is. If all that rule 11 lists
  fits, it suggests "a higher rate or larger buffers", even at the highest rate.
- A refusal for the frames within the margin suggests a larger buffer or a smaller margin. One for the
  bytes up to the end of a shared packet also suggests leaving the track unpacked.
- A margin that isn't 0 begins every refusal for a late frame, even one that's larger than its buffer,
  and no refusal for size. A wrong `--margin` is refused before the tracks are read.
- Tracks that can't be scheduled are refused for that, whatever their size. So a stream with the delay
  that's suggested may still be over `--max-size`.
- A refusal for size is made without working through the padding. It names the last frame in the
  stream's last packet, if there are any frames, and that needn't be the one that's due last.
- `join` refuses a .data file that has no list or isn't as long as its frames, and a link that leads
  out of the folder. It ignores other files, unless an ending has capitals.
- The first name whose ending has capitals, in order of bytes, is reported before any other mistake in
  the folder, even if it's a hidden file or a subfolder.
- `join` looks for changes once it has written the whole stream, just before that's synced and named.
  A later change doesn't stop it, and the stream has the tracks as they were read. It names the first
  track's file that has changed, the list before the data, or else the folder if that was swapped.
- `join` replaces an existing output, unless that's one of its inputs. `--out /dev/null` just reports,
  and `--max-size` holds for it too.
- A stream ends with its last frame's last packet, and the checker refuses anything after that.
- The checker passes a stream with no tracks. It ignores a packet's unused bytes, but in a packed track,
  a 1 straight after a frame isn't unused if there's room for a label: it begins the next frame.
- A run that's stopped leaves a hidden, unfinished file or folder, which the next run with that `--out`
  removes. For `split` that's the subfolder .weave-drafts, which is only removed if it has nothing but
  .data and .frames files. If `split` had begun to move its files into place, the folder has to be
  emptied by hand.
- `split` needs a new or empty folder, and leaves no files there if the stream fails the check.
- If a file takes one of the tracks' names while `split` runs, it's kept, and `split` stops with 2.
- `split` writes the lists afresh, with six decimal places and without the originals' comments or
  byte-order mark.
