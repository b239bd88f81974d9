# weave

A cheap media player has a small buffer for each track, and fails if one of them overflows or runs
dry. `weave` joins sound, picture and subtitle tracks into one stream that such a player can keep up
with.

It cuts the tracks' frames into 188-byte packets, which are sent at a constant rate. At each step it
sends the most urgent packet that fits in its buffer, or padding if none does. It also finds the
shortest startup delay, which is how long the player has to wait before it begins to play. If the
tracks can't be played at that rate, it names the frame that would be late.

## What a track is

A track is two files in a folder. NAME.data holds the bytes of its frames, end to end, and `weave`
doesn't care what they mean. NAME.frames is a list that gives the size of the track's buffer, and then
its frames in the order that they're due:

    buffer 400    # how many bytes of this track the player can hold
    252 0         # a frame's size in bytes, and its due time in seconds
    12 0.125

Due times count from the end of the startup delay. A frame has to have arrived by its due time, and at
that time it leaves the buffer whole.

## Weaving a stream

Build the program with `stet build -o tmp/weave`. The folder demo/ has three tiny tracks, and `join`
weaves them into a stream, here of 64,000 bits a second:

    $ tmp/weave join demo --rate 64k --out tmp/demo.weave
    startup delay: 0.164500 s (7 packets)
    stream: 1.292500 s (55 packets) at 64000 bit/s, 43.6% padding
    track      frames  bytes  buffer  fullest  least margin
    picture        16   1161     400      330    0.023500 s
    sound           4     26      64       20    0.000000 s
    subtitles       3     34      32       18    0.179500 s

In this report, `fullest` is the most that a buffer ever held, and `least margin` is how near a frame
came to being late.

`check` plays a finished stream through the buffers, and `split` separates it into its tracks again.
Both print the same report as `join`, and read standard input if the file is `-`.

    $ tmp/weave check tmp/demo.weave > tmp/report
    $ tmp/weave split tmp/demo.weave --out tmp/back > tmp/report
    $ diff -r demo tmp/back

src/container.stet describes the stream's format.

## When tracks are refused

If a frame would be late, `join` writes nothing, and says which frame it is.

    $ tmp/weave join demo --rate 8k --out tmp/slow.weave
    weave: frame 7 of picture would be late: it's due at 0.750000 s, with 1 packet still to come. No startup delay would help: it takes a higher rate or larger buffers.

The message ends differently if what the buffer has to hold at once is too much for it. Then no rate or
delay would help, and the message gives the sizes instead.

The program exits with 1 if tracks can't be scheduled, or if a stream fails the check. It exits with 2
for a wrong option, a mistake in the tracks' files, a stream over `--max-size`, or a file that can't be
read or written.

## More options for `join`

**`--max-delay TIME`** puts a ceiling on the startup delay.

    $ tmp/weave join demo --rate 24k --max-delay 200ms --out tmp/slow.weave
    weave: frame 1 of picture would be late: it's due at 0.000000 s, with 2 packets still to come. A startup delay of 0.438667 s would do.

**`--margin TIME`** leaves room for jitter on the line. Every frame has to be complete at least that
long before it's due, or it counts as late. The margin is 0 by default. The startup delay is the
shortest that gives the margin, and `--max-delay` is a ceiling on that whole delay.

    $ tmp/weave join demo --rate 64k --margin 40ms --out tmp/early.weave
    startup delay: 0.211500 s (9 packets)
    stream: 1.339500 s (57 packets) at 64000 bit/s, 45.6% padding
    track      frames  bytes  buffer  fullest  least margin
    picture        16   1161     400      330    0.070500 s
    sound           4     26      64       20    0.047000 s
    subtitles       3     34      32       18    0.226500 s

**`--pack NAME`** lets a track's frames share packets. Otherwise each frame starts a new packet, which
wastes much of the rate on small ones. Give the option once for each track that you want packed, and
the report says what that saved.

    $ tmp/weave join demo --rate 64k --pack picture --pack sound --out tmp/packed.weave
    startup delay: 0.164500 s (7 packets)
    stream: 1.222000 s (52 packets) at 64000 bit/s, 69.2% padding
    track      frames  bytes  buffer  fullest  least margin
    picture        16   1161     400      330    0.023500 s
    sound           4     26      64       26    0.000000 s
    subtitles       3     34      32       18    0.226500 s
    packed picture: 8 packets instead of 20
    packed sound: 1 packet instead of 4

**`--max-size BYTES`** is the most that the stream may take, header included, and is 100G by default. A
wait for room in a buffer is all padding, so without this a mistyped due time could fill the disk. It's
written like a rate, as in 2068, 2.068k or 1.5M. For a larger stream, `join` writes nothing, and gives
the exact size.

    $ tmp/weave join demo --rate 64k --max-size 10k --out tmp/small.weave
    weave: the stream would be 10340 bytes, and --max-size allows 10000. It ends with frame 16 of picture, due at 1.875000 s.

`check` and `split` need none of these options, and take a stream of any size. A stream records its
packing, but not its margin.

## Limits

**Sizes and names**
- A stream can have 255 tracks, and a rate of 4,294,967,295 bits a second. A frame or a buffer can have
  that many bytes, and a due time can be almost nine years.
- `--margin` can be up to 1h, and `--max-delay` up to 36,000 years. `--max-size` is a whole number from
  1 to 1000000000G.
- A track's name is 1 to 160 bytes of UTF-8, with no slash, backslash, line break, control character or
  direction mark.
- A stream with a packed track has version 2 of the format, which older programs refuse.

**Tight buffers**
- With a tight buffer, a higher rate can be refused where a lower one works, though the refusal
  suggests raising it. Frames of 160 bytes that are due every 20 ms, in a buffer of 160, work at 75.2k
  and are refused at 128k.
- A packed track with a margin can also be refused with a larger buffer where a smaller one works,
  because the larger one lets more frames share a packet.
- A frame keeps its room until it's due. So with a margin, a buffer has to hold at once all of the
  frames that are due within the margin of each other.
- A shared packet needs room for all of its frames' bytes at once, so a track can be refused packed
  though it works unpacked. With a margin, that can happen at every rate.

**Files**
- Hidden files such as ._sound.frames count as tracks, and can get a folder refused.
- A track's name may have capitals, but its endings may not. A folder with a file such as sound.DATA is
  refused, so that no track is left out.
- If a list or a data file is replaced, edited or removed while `join` runs, or the folder is swapped,
  `join` names what changed, exits with 2 and writes nothing. But an edit in place that keeps both the
  file's size and its modification time may go unnoticed.
- If the report can't be printed, `join` and `split` exit with 2 after their files are in place.
- `join` and `split` keep two files open for each track.
- A stream that passes the check can carry hidden data, since a packet's unused bytes needn't be zero.

**Time and memory**
- A two-hour film of 4 GB takes about 2 seconds to weave and 1 to check, plus the disk's time. It takes
  50 MB of memory, packed or not.
- The memory of `check` and `split` grows with the number of frames that the buffers hold at once, not
  counting empty ones. Ten million take about 400 MB. So a stream with large buffers and tiny frames
  can run them out of memory, and then they exit with 102.

## What is proved, and what is only tested

`stet prove --thorough` checks the proofs, which hold for every input. `stet test --thorough --scripts`
runs the tests. Those of whole commands are in src/commands/, and those of the built program in test/.

### Proved

**The schedule is safe.** No buffer overflows, and every frame is complete at least the margin before
it's due. Every packet goes once, in order. The exact terms are in src/rules.stet.

**No other order of the packets does better.** The startup delay that's chosen, or suggested, is the
shortest that works. Tracks are refused as late only if no order works within the ceiling on the delay,
though another packing may. The exact terms are in src/attempts.stet.

**What a refusal finds is true.** Its frame is the first that can't be on time along with those before
it, and no order leaves fewer packets missing. If it finds that something doesn't fit in a buffer, its
figures are exact, and no rate would work. That doesn't promise that a higher rate will work when one
is suggested. The causes are in src/causes.stet.

**Packing keeps the frames as they were.** Only the named tracks are packed. Their frames keep their
sizes and due times, share packets just where NOTES.md says, and take no more packets than they would
unpacked. The exact terms are in src/packing.stet.

**The checker passes only sound streams, and finds no fault in one that is.** A sound stream has valid
headers, matching checksums, every frame that it lists and nothing more. Its frames are in order and on
time, and no buffer overflows. This holds for a file that's read from its start and doesn't change
meanwhile, and says nothing of a margin. The exact terms are in src/streams.stet.

**The writer loses nothing.** The packets that it builds read back as the tracks and bytes that it was
handed. They keep the margin, have just the size that was worked out beforehand, and make a sound
stream as long as no two tracks have the same name.

**The commands act on those results.** `join` writes no file for tracks that are refused, or for a
stream over the `--max-size` that it read, and it uses just the `--margin` that it read. `check` and
`split` succeed on a stream only if the checker has passed it. Until then `split` moves no file into
place, and it never moves one over another file.

**Numbers and indexes stay in range** in the planner's, the checker's and the writer's own code, short
of a stream so long that a counter runs out. Planning always ends. Any of them can still run out of
memory.

### Checked on every run

Before `join` gives its output its name, it puts the stream through the checker, which shares none of
the scheduler's logic. It compares what that reads with the tracks and with `--margin`. Names, buffers,
packing, frame sizes and due times are compared exactly, and the bytes by a checksum. It also checks
that each list and data file is still the same file, with the same size and modification time.

### Only tested

- Reading the tracks' files and the options is only tested. That includes passing on `--max-delay` and
  `--pack`, refusing endings in capitals, and noticing a file that changes.
- Getting the bytes into `join`'s output and `split`'s files is tested by sending generated tracks and a
  film through both commands.
- All that's printed is only tested: the words of each message, the figures in a report, and that
  making them doesn't crash.
- That each packet is the most urgent one that fits is tested against a plain scheduler. That some
  higher rate gets a late frame there in time, when one is suggested, is tested on small tracks.
- The layout of a packet and the choice of version are only tested, since the proofs just show that the
  reader undoes the writer.
- Tests show that damage, or a lost or repeated packet, makes a checksum wrong.
- That empty frames cost the checker no memory is proved for its buffers, and tested for the rest of
  it. The memory of `split` was measured by hand.
- Tests show that a crash or a failing disk leaves `join`'s output old or new, and never half written.
- Tests show that `split` deletes only its own drafts. It takes any .data or .frames file in the
  subfolder .weave-drafts for one of those.
