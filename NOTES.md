# Notes

## Open questions
- **Should a refusal still suggest a higher rate at the highest one?** With `buffer 400`, `400 1` and
  `400 1.000001`, it says "a higher rate or larger buffers" even at 4294967295 bit/s. Only the named
  frame is looked at, too, so a later one may need a larger buffer whatever the rate.
- **What of a stream over 1000000000G?** It's refused with its exact size, which is then too large for
  `--max-size`, despite rule 7. Waits can't pass 152 PB, so it takes over 800 PB of frames.

## Rules that must always hold
1. No buffer overflows in a stream that the program writes.
2. Every frame in such a stream is complete by its due time.
3. Separating the tracks gives back the exact original bytes.
4. Tracks are refused as late only if no order of their packets would work. Then the report names the
   frame that would be late, and nothing is written.
5. The startup delay is no longer than it has to be.
6. The checker passes a file only if it's whole, undamaged and keeps rules 1 and 2, and no file can
   crash it.
7. `join` never writes a stream larger than `--max-size`, and the size that it reports in refusing
   works as the limit.
8. The limit never changes a stream: tracks that are within it give the same bytes, whatever it is.
9. All that a refusal says is true.

## Other rules
- A packet takes its room in a buffer from the moment that it starts, and has only arrived once it
  ends.
- A buffer holds only the frames' own bytes, and a frame leaves it whole, at its due time. A player is
  assumed to keep the frames' sizes and due times elsewhere.
- Each frame starts a new packet. So tiny frames waste much of the rate, and "no order would work"
  means none that keeps this rule.
- The program chooses the startup delay, and takes the shortest that works. The user can set a ceiling.
- The startup delay is a whole number of packets, counted from the stream's first byte, so it
  includes the header. It's printed rounded up to a microsecond.
- Tracks are numbered in the order of their .frames files' names, and the first wins a tie.
- A frame may be empty, frames may share a due time, and a track may have no frames. Due times can't
  be negative or go backward, and have at most six decimal places.
- One UTF-8 byte-order mark at the very start of a .frames file is skipped. Anywhere else outside a
  comment, it's a mistake. In a .data file, it's three bytes like any others.
- The format allows 255 tracks, frames and buffers of 4,294,967,295 bytes, that many bits a second,
  and due times of almost nine years. A name is 1 to 160 bytes of UTF-8, with no slash, backslash,
  line break, control character or direction mark.
- Messages number frames from 1. Only the first late frame, or a stream's first fault, is reported.
- The first late frame is the earliest that can't be on time along with all that are due before it.
  Frames that share a due time count in the order of their tracks, and then of their list.
- If the late frame fits in its buffer alone, but not with all of its track's frames that share its due
  time (before it or after, empty or not), the report gives their number and their bytes, without
  commas, and suggests no rate.
- `--max-delay` can be up to 36,000 years. If no delay would work, the report says so, whatever it is.
- Tracks that can't be scheduled are refused for that, whatever their size. So a stream with the delay
  that's suggested may still be over `--max-size`.
- A refusal for size is made without working through the padding. It names the frame in the stream's
  last packet, if there are any frames, and that needn't be the one that's due last.
- `join` refuses a .data file that has no list or isn't as long as its frames, one that changes while
  it's read, and a link that leads out of the folder. It ignores other files.
- `join` replaces an existing output, unless that's one of its inputs. `--out /dev/null` just reports,
  and `--max-size` holds for it too.
- A stream ends with its last frame's last packet, and the checker refuses anything after that.
- The checker passes a stream with no tracks, and packets whose unused bytes aren't zero, if their
  checksums are right. So a stream that passes can carry hidden data.
- A run that's stopped leaves a hidden, unfinished file or folder, which the next run with that `--out`
  removes. If `split` had begun to move its files into place, the folder has to be emptied by hand.
- `split` needs a new or empty folder, and leaves no files there if the stream fails the check.
- If a file takes one of the tracks' names while `split` runs, it's kept, and `split` stops with 2.
- `split` works in the subfolder .weave-drafts. If a stopped run left that behind, the next one clears
  it away, unless it has anything but .data and .frames files.
- `split` writes the lists afresh, with six decimal places and without the originals' comments or
  byte-order mark.
