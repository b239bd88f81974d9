# Reviews

## 2027-01-08, of ea97e15 (after `--margin`)

One bug, which takes an unusual setup. I found none in packing, planning, writing or checking.

### Bug: `join` can weave a mix of a data file's old and new bytes

It happens if the file is edited in place while `join` reads it, and keeps its size and its
modification time, as with a tool that preserves dates. This showed it in three runs of three:

    mkdir in
    printf 'buffer 1000000000\n1000000000 0\n' > in/a.frames
    truncate -s 1000000000 in/a.data
    touch -r in/a.data stamp
    weave join in --rate 1G --out mixed.weave &
    sleep 0.1
    for at in 0 999999999; do printf X | dd of=in/a.data bs=1 seek=$at conv=notrunc; done
    touch -r stamp in/a.data
    wait
    weave split mixed.weave --out back

**Right answer:** `join` exits with 2 and writes nothing, as it does if the time isn't put back.
NOTES.md says that it refuses a .data file "that changes while it's read", and SPEC.md that separating
the tracks gives back the exact original bytes.

**What it did:** both commands exit with 0, and give no warning. back/a.data has the last X but not the
first, so it's neither the old file nor the new one.

### For the owner to decide

Each of these follows the tickets or NOTES.md, but could hurt a user.

1. **`--pack` and `--margin` can each work, and together fail at every rate.** Take `buffer 300` and
   100 frames of 60 bytes, 20 ms apart from 0. At 128k, either `--pack a` or `--margin 40ms` works. With
   both, frame 3 is late and "it takes a higher rate or larger buffers", even at 4294967295 bit/s.
   Should the cut allow for the margin, or the refusal mention the packing?
2. **A larger buffer can get a packed track refused.** With `170 1`, `10 1.02` and `185 2`, and
   `--rate 1M --margin 40ms --pack a`, buffers of 194 and 365 work. Those of 195 and 300 get "it takes
   a higher rate or larger buffers".
3. **A margin that's too long for a buffer brings advice to raise the rate,** which can't help. This is
   NOTES.md's open question, and its example behaves as it says. An earlier ticket mended the same
   advice for frames that are due together.
4. **`split` deletes finished tracks that are in a folder named .weave-drafts.** After
   `split good --out v/.weave-drafts`, `split bad --out v` fails, and leaves v empty. Few people would
   choose that name.
5. **A delay that "would do" can then be refused for size.** With `buffer 10`, `6 0` and
   `--rate 64k --max-size 200`, `--max-delay 0` suggests 0.070500 s, and `--max-delay 1s` exits with 2.
6. **`check` passes a file that has bytes added while it runs,** since it stops at the size that the
   file had at first. README.md's proof leaves out a file that changes.

### What I tried

- **A separate model,** slot by slot, on 6,000 random sets of tracks with packing, margins, ceilings,
  size limits and ties, at rates from 1 to the highest. Every stream, report, refusal and round trip
  matched. So did `check`'s verdict on 17,286 altered streams with mended checksums, and it refused
  every cut-short copy of the demo's stream.
- **Text:** about 40 odd track names, 23 odd lists, and 60 spellings of times and rates.
- **Files:** links, an output that leads to an input, one folder of tracks inside another, a stream
  twice over, two runs at once, kills, and limits on open files and file size. A data file that's
  replaced, cut, grown, removed or plainly edited during a run is refused. `check` and `split` read
  pipes, and `join` refuses to write to one, with 2.
- **Size:** a two-hour film takes README.md's time and memory, and comes back exactly, packed and with
  a margin. 255 tracks with 7.65 million frames in all take 13 s and 460 MB.
