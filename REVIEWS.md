# Reviews

## 2027-01-08, of ea97e15 (after `--margin`)

One bug, which takes an unusual setup. I found none in packing, planning, writing or checking.

### Bug: `join` can weave a mix of a data file's old and new bytes

It happens if the file is edited in place while `join` reads it, and keeps its size and its
modification time, as with a tool that preserves dates. This showed it in three runs of three:

    mkdir in
    printf 'buffer 1000000000\n1000000000 0\n' > in/a.frames
    truncate -s 1000000000 in/a.data
    touch -r in/a.data stamp
    weave join in --rate 1G --out mixed.weave &
    sleep 0.1
    for at in 0 999999999; do printf X | dd of=in/a.data bs=1 seek=$at conv=notrunc; done
    touch -r stamp in/a.data
    wait
    weave split mixed.weave --out back

**Right answer:** `join` exits with 2 and writes nothing, as it does if the time isn't put back.
NOTES.md says that it refuses a .data file "that changes while it's read", and SPEC.md that separating
the tracks gives back the exact original bytes.

**What it did:** both commands exit with 0, and give no warning. back/a.data has the last X but not the
first, so it's neither the old file nor the new one.

### For the owner to decide

Each of these follows the tickets or NOTES.md, but could hurt a user.

1. **`--pack` and `--margin` can each work, and together fail at every rate.** Take `buffer 300` and
   100 frames of 60 bytes, 20 ms apart from 0. At 128k, either `--pack a` or `--margin 40ms` works. With
   both, frame 3 is late and "it takes a higher rate or larger buffers", even at 4294967295 bit/s.
   Should the cut allow for the margin, or the refusal mention the packing?
2. **A larger buffer can get a packed track refused.** With `170 1`, `10 1.02` and `185 2`, and
   `--rate 1M --margin 40ms --pack a`, buffers of 194 and 365 work. Those of 195 and 300 get "it takes
   a higher rate or larger buffers".
3. **A margin that's too long for a buffer brings advice to raise the rate,** which can't help. This is
   NOTES.md's open question, and its example behaves as it says. An earlier ticket mended the same
   advice for frames that are due together.
4. **`split` deletes finished tracks that are in a folder named .weave-drafts.** After
   `split good --out v/.weave-drafts`, `split bad --out v` fails, and leaves v empty. Few people would
   choose that name.
5. **A delay that "would do" can then be refused for size.** With `buffer 10`, `6 0` and
   `--rate 64k --max-size 200`, `--max-delay 0` suggests 0.070500 s, and `--max-delay 1s` exits with 2.
6. **`check` passes a file that has bytes added while it runs,** since it stops at the size that the
   file had at first. README.md's proof leaves out a file that changes.

### What I tried

- **A separate model,** slot by slot, on 6,000 random sets of tracks with packing, margins, ceilings,
  size limits and ties, at rates from 1 to the highest. Every stream, report, refusal and round trip
  matched. So did `check`'s verdict on 17,286 altered streams with mended checksums, and it refused
  every cut-short copy of the demo's stream.
- **Text:** about 40 odd track names, 23 odd lists, and 60 spellings of times and rates.
- **Files:** links, an output that leads to an input, one folder of tracks inside another, a stream
  twice over, two runs at once, kills, and limits on open files and file size. A data file that's
  replaced, cut, grown, removed or plainly edited during a run is refused. `check` and `split` read
  pipes, and `join` refuses to write to one, with 2.
- **Size:** a two-hour film takes README.md's time and memory, and comes back exactly, packed and with
  a margin. 255 tracks with 7.65 million frames in all take 13 s and 460 MB.

## 2027-01-08, of 3f7fd35 (a second look at the same code)

Two more bugs, and both take unusual input or timing. The bug and the six cases above are still open.

### Bug 1: `join` can weave a track's old list with its new data

It happens if both files are replaced just after `join` starts, and the new data is as long as the
old, as it may be when a track is encoded again at a constant rate. No date has to be preserved. The
long list only makes the moment easy to hit. This showed it in three runs of three:

    mkdir in next
    { echo buffer 30000000; yes '10 1' | head -n 3000000; } > in/a.frames
    { echo buffer 30000000; yes '20 2' | head -n 1500000; } > next/a.frames
    for d in in next; do head -c 30000000 /dev/urandom > $d/a.data; done
    weave join in --rate 1G --out mixed.weave &
    sleep 0.03
    mv next/* in
    wait
    weave split mixed.weave --out back

So did swapping the whole folder by two renames, where no folder ever holds a mismatched pair.

**Right answer:** the old track, the new track, or exit 2 with nothing written. SPEC.md says that
separating the tracks gives back the original, and README.md that a data file which "has changed during
the run is refused".

**What it did:** both commands exit with 0, and give no warning. back/a.data is the new data, but
back/a.frames has the old sizes and due times, so the frames are cut in the wrong places.

### Bug 2: a stream of empty frames can run `check` and `split` out of memory

Their memory grows with the number of empty frames that aren't due yet, even with a buffer of 0. A
stream of 207 MB takes 803 MB, and one of 1 GB takes 3.2 GB. It's unlikely by accident, but a stranger
could send one. I saw the crash only under a limit on memory, and didn't try to exhaust the machine.

    mkdir in
    : > in/a.data
    { echo buffer 0; yes '0 3600' | head -n 17600000; } > in/a.frames
    weave join in --rate 1G --pack a --out big.weave
    (ulimit -d 500000; weave check big.weave)

**Right answer:** the report, and exit 0. NOTES.md's rule 6 says that no file can crash the checker, and
gives no exception for memory. A film of 1 GB passes under the same limit.

**What it did:** it prints "The program ran out of memory" and a stack trace, and exits with 102. So
does `split`, which leaves .weave-drafts behind. The stream of 1 GB crashes `check` under a 2 GB limit.

### For the owner to decide

7. **A higher rate can get tracks refused, with advice to raise it further.** Take `buffer 160` and 500
   frames of 160 bytes, 20 ms apart from 0. It works at 75200 and 150400. At 96k, 128k and 144k, "it
   takes a higher rate or larger buffers", though a lower rate would do. No packing or margin is
   needed. Should README.md warn of this?
8. **Exit 2 doesn't always mean that nothing was written.** If the report can't be printed, as with
   `> /dev/full`, `join` has already replaced its output, and `split` has filled its folder. The message
   doesn't say so.
9. **A track named in capitals is left out without a word.** With sound.FRAMES and sound.DATA in the
   demo, `join` exits with 0 and weaves the other two. NOTES.md says that it ignores other files.
10. **Hidden files count as tracks.** A Mac's ._sound.frames, or an editor's lock .#sound.frames, gets
    the whole folder refused with 2. The message does name the file.

### What I tried

- **Failing system calls:** 2,190 runs of the three commands, each with one file operation failing in
  one of six ways. None left a wrong or half-written result, or exited with 0 without the right one.
  Both `join` and `split` sync their files, and a sync that hits a disk error gives 2.
- **Strangers' streams:** 4,000 made by hand, with the extremes of each field and names such as `..`,
  `../x` and terminal escapes. `check` and `split` always agreed and never crashed, and `split` wrote
  just the right files, or none.
- **Standard streams:** a pipe that stalls for 75 s, a non-blocking one, a socket, a file read from
  partway, and closed or full outputs.
- **Paths and options:** an output that's private, hard-linked, 255 bytes long, inside the tracks'
  folder or also standard output, a named pipe as a list, `split --out .`, and repeated options.
- **Rates:** the demo and six sound tracks, each at about 800 rates, to see where a verdict flips.
