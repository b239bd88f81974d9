# weave

Weaves sound, picture and subtitle tracks into one constant-rate stream of 188-byte packets, for a
player that has a small buffer for each track. It sends the most urgent packet that fits, pads when
nothing can go, and finds the shortest startup delay. If the tracks can't be played at that rate, it
names the frame that would be late.

## Running it

Build it with `stet build -o tmp/weave`. The folder demo/ has three tiny tracks.

    $ tmp/weave join demo --rate 64k --out tmp/demo.weave
    startup delay: 0.164500 s (7 packets)
    stream: 1.292500 s (55 packets) at 64000 bit/s, 43.6% padding
    track      frames  bytes  buffer  fullest  least margin
    picture        16   1161     400      330    0.023500 s
    sound           4     26      64       20    0.000000 s
    subtitles       3     34      32       18    0.179500 s

`fullest` is the most that a buffer ever held, and `least margin` is how near a frame came to being
late. `check` plays a finished file through the buffers, and `split` separates it again. Both print
the same report, and read standard input if the file is `-`.

    $ tmp/weave check tmp/demo.weave
    $ tmp/weave split tmp/demo.weave --out tmp/back
    $ diff -r demo tmp/back

`--max-delay` puts a ceiling on the startup delay.

    $ tmp/weave join demo --rate 24k --max-delay 200ms --out tmp/slow.weave
    weave: frame 1 of picture would be late: it's due at 0.000000 s, with 2 packets still to come. A startup delay of 0.438667 s would do.

`--margin TIME` leaves room for jitter on the line: every frame is complete at least that long before
it's due, and the startup delay is the shortest that gives that. It's from 0 to 1h, and 0 by default.
The stream doesn't record it, so `check` and `split` need no option.

    $ tmp/weave join demo --rate 64k --margin 40ms --out tmp/early.weave
    startup delay: 0.211500 s (9 packets)
    stream: 1.339500 s (57 packets) at 64000 bit/s, 45.6% padding
    track      frames  bytes  buffer  fullest  least margin
    picture        16   1161     400      330    0.070500 s
    sound           4     26      64       20    0.047000 s
    subtitles       3     34      32       18    0.226500 s

A frame that would miss the margin counts as late, and `--max-delay` is a ceiling on the whole delay.

    $ tmp/weave join demo --rate 64k --margin 40ms --max-delay 200ms --out tmp/early.weave
    weave: with a margin of 0.040000 s, frame 1 of sound would be late: it's due at 0.000000 s, with 1 packet still to come. A startup delay of 0.211500 s would do.

A frame still keeps its room until it's due, so a buffer has to hold at once all of the frames that
are due within the margin of each other. If it can't, no rate or delay helps, and a refusal for that
ends like this:

    2 frames of this track are due within the margin, and their 12 bytes don't fit in a buffer of 10. Try a larger buffer or a smaller margin.

`--max-size` is the most bytes that the stream may take, header included, and is 100G by default. A
wait for room in a buffer is all padding, so without it a mistyped due time could fill the disk. It's
written like a rate (2068, 2.068k, 1.5M, 100G), and is a whole number from 1 to 1000000000G. For a
larger stream, `join` writes nothing, and gives the exact size. `check` and `split` have no limit.

    $ tmp/weave join demo --rate 64k --max-size 10k --out tmp/small.weave
    weave: the stream would be 10340 bytes, and --max-size allows 10000. It ends with frame 16 of picture, due at 1.875000 s.

Each frame starts a new packet, which wastes much of the rate on small ones. `--pack NAME` lets a
track's frames share packets, and is given once for each track to be packed. The report then says
what that saved.

    $ tmp/weave join demo --rate 64k --pack picture --pack sound --out tmp/packed.weave
    startup delay: 0.164500 s (7 packets)
    stream: 1.222000 s (52 packets) at 64000 bit/s, 69.2% padding
    track      frames  bytes  buffer  fullest  least margin
    picture        16   1161     400      330    0.023500 s
    sound           4     26      64       26    0.000000 s
    subtitles       3     34      32       18    0.226500 s
    packed picture: 8 packets instead of 20
    packed sound: 1 packet instead of 4

`check` and `split` need no option for such a stream. It has version 2 of the format, which older
programs refuse. A shared packet needs room for all of its frames' bytes at once, so a track with a
tight buffer can be refused packed though it works unpacked. With a margin, that can happen at every
rate, and a refusal for that ends like this:

    Packed, this track needs room for 301 bytes at once, in a buffer of 300. Try a larger buffer, a smaller margin or leaving it unpacked.

It exits with 1 if tracks can't be scheduled or a stream fails the check, and with 2 for a wrong
option, a mistake in the tracks' files, a stream over `--max-size`, or a file that can't be read or
written.

## Tracks

A track is two files. NAME.data has its frames' bytes, end to end, and NAME.frames lists them in the
order that they're due:

    buffer 400    # how many bytes of this track the player can hold
    252 0         # a frame's size in bytes, and its due time in seconds
    12 0.125

A list may begin with a UTF-8 byte-order mark. NAME may have capitals, but the endings may not: a
folder with a name such as sound.DATA is refused, so that no track is left out.

If a list or a data file is replaced, edited or removed after `join` has read it, or the folder is
swapped, `join` names what changed, exits with 2 and writes nothing. It looks just before it syncs and
names the finished stream. An edit in place that keeps both the file's size and its modification time
may go unnoticed.

Due times count from the end of the startup delay. A packet's bytes take up room from when it starts
to be sent, and a frame leaves its buffer whole at its due time. src/container.stet describes the
stream's format.

A two-hour film of 4 GB takes about 2 seconds to weave and 1 to check, plus the disk's time, in 50 MB
of memory, packed or not.

The memory that `check` and `split` use doesn't grow with the number of empty frames, whatever their
due times. It does grow with the other frames that the buffers hold at once: ten million of those take
about 400 MB. So a stream with large buffers and tiny frames can still run them out of memory, and then
they exit with 102.

## How sure it is

**Proved,** for every input. The exact terms are in src/packing.stet (the cut), src/rules.stet (a
playable schedule), src/attempts.stet (the best one) and src/streams.stet (a sound stream).

*Packing,* once the tracks and the names have been read:
- Only the named tracks are packed, and a name is refused exactly when no track has it.
- A packed track keeps its frames' sizes and due times. A frame begins in the packet where the one
  before it ends exactly when at least 11 bytes are left there, and the buffer can hold it along with
  the earlier frames that are due no sooner than that packet.
- It takes no more packets than it would unpacked.

*Planning,* from the tracks' packets to a schedule or a refusal. Here a frame that misses the margin
is late. "No order" means no order of those packets, and another packing may do better:
- In any schedule that's accepted, no buffer overflows, and every frame is complete at least the
  margin before it's due. It has every packet of every track once, in order, and never two at the same
  time.
- The startup delay that's chosen, or suggested, works, and no order works with a shorter one.
- Tracks are refused as late exactly when no order works within the planner's ceiling on the delay.
  Turning a time into that ceiling is exact. That `join` passes `--max-delay` on is only tested.
- The late frame is the first that can't be on time along with those before it, and its count of
  missing packets is the fewest that any order leaves. If no delay would work, that frame is found as
  if there were no ceiling.
- If a refusal finds that no delay would help, that's so.
- If it finds that the late frame doesn't fit in its buffer, alone, with its track's frames that are
  due at the same time, or with those that are due within the margin before it too, that's so, its
  figures are exact, and no rate would work. It gives the first of those reasons that applies.
- It blames the packing only if the track is packed and those frames do fit, but the bytes from the
  first of them to the end of the late frame's last packet don't. That count is exact, and no rate
  would work.
- It suggests a rate or a delay only if all of those fit. That doesn't mean that a higher rate will
  work: another frame may not fit, or even the highest rate may be too low.
- Planning always ends, and can't crash unless it runs out of memory or goes past 2^56 packets.

*Checking,* of a file that's read from its start and doesn't change meanwhile:
- A file passes only if it's sound, and no fault is found in one that is. Sound means that its
  headers are valid and its checksums match, it has every frame that its header lists and nothing
  after them, each frame is in order and complete by its due time, and no buffer overflows. That goes
  for every frame of a shared packet. It says nothing of a margin.
- From each packet, the checker takes just the bytes that it carries, and the sizes and due times of
  the frames that it completes.
- No file can make the checker index out of range or overflow, short of being so long that a counter
  runs out.
- The checker's model of a buffer keeps no empty frames, and never more frames than it holds bytes.

*Writing,* from the bytes that the writer is handed to the packets that it builds:
- The stream reads back as the same names, buffer sizes, packing, frame sizes, due times and bytes,
  with the plan's rate and delay.
- It's sound, as long as no two tracks have the same name.
- The packet that completes a frame ends at least the plan's margin before that frame is due.
- It has just the size that's worked out beforehand from the plan.
- The writer's own code can't index out of range or overflow.

*The commands:*
- `join` writes no file for tracks that are refused, or whose stream is larger than the `--max-size`
  that was read. The test of that limit refuses no other stream, and gives the exact size.
- The plan that `join` writes has just the `--margin` that was read.
- `check` and `split` exit with 0 only if the checker has passed the stream, apart from `--help`.
- `split` creates its files in a subfolder of drafts, moves none into place until the whole stream has
  passed, and never moves one over another file.

**Checked on every run:** before `join`'s file gets its name, its bytes go through the checker, which
shares none of the scheduler's logic. What that reads is compared with the tracks: names, buffer
sizes, packing, frame sizes and due times exactly, and the bytes by a CRC-32C of what was read from
each data file. Each track's least margin has to be at least `--margin`. Each list and data file has to
be the same file as when it was opened, with the same size and modification time.

**Only tested:**
- The round trip's files: reading the tracks, passing the writer's packets on to `join`'s output, and
  passing what the checker takes from each packet on to `split`'s files. Generated tracks and a film
  go through both commands.
- That `join` notices a changed list, data file or folder, by replacing, editing, removing or
  swapping it before each of `join`'s file operations.
- That a folder is refused if an ending has capitals, for every spelling.
- Reading the options, and passing them to the packing and the planner.
- All that's printed: putting a refusal into words, with its frame's name and its figures, and the
  reports' times, totals, `fullest`, `least margin` and counts of packets.
- That making a report or a message doesn't crash.
- That nothing else in the checker uses memory for each empty frame. `split`'s was measured by hand.
- Which frame a refusal for size names, by comparing with what the checker reads from the stream.
- Where each field is in a packet. The proofs only show that the reader undoes the writer.
- That the version is 2 just if a track is packed, and that unpacked tracks give the same bytes as
  they did before `--pack`.
- That a suggested higher rate can get the late frame there in time, on small tracks.
- That a margin of 0 gives the same streams and refusals as there were before `--margin`.
- That damage, or a lost or repeated packet, makes a checksum wrong.
- That each packet is the most urgent one that fits, by comparing with a plain scheduler.
- That `split` tells its own drafts from other people's files, and deletes none of those. It takes
  any .data or .frames file in the subfolder .weave-drafts for its own.
- A crash or a failing disk leaves `join`'s output old or new, and never half written.
