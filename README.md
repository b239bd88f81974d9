# weave

Weaves sound, picture and subtitle tracks into one constant-rate stream of 188-byte packets, for a
player that has a small buffer for each track. It sends the most urgent packet that fits, pads when
nothing can go, and finds the shortest startup delay. If the tracks can't be played at that rate, it
names the frame that would be late.

## Running it

Build it with `stet build -o tmp/weave`. The folder demo/ has three tiny tracks.

    $ tmp/weave join demo --rate 64k --out tmp/demo.weave
    startup delay: 0.164500 s (7 packets)
    stream: 1.292500 s (55 packets) at 64000 bit/s, 43.6% padding
    track      frames  bytes  buffer  fullest  least margin
    picture        16   1161     400      330    0.023500 s
    sound           4     26      64       20    0.000000 s
    subtitles       3     34      32       18    0.179500 s

`fullest` is the most that a buffer ever held, and `least margin` is how near a frame came to being
late. `check` plays a finished file through the buffers, and `split` separates it again. Both print
the same report, and read standard input if the file is `-`.

    $ tmp/weave check tmp/demo.weave
    $ tmp/weave split tmp/demo.weave --out tmp/back
    $ diff -r demo tmp/back

`--max-delay` puts a ceiling on the startup delay.

    $ tmp/weave join demo --rate 24k --max-delay 200ms --out tmp/slow.weave
    weave: frame 1 of picture would be late: it's due at 0.000000 s, with 2 packets still to come. A startup delay of 0.438667 s would do.

It exits with 1 if tracks can't be scheduled or a stream fails the check, and with 2 for a wrong
option, a mistake in the tracks' files, or a file that can't be read or written.

## Tracks

A track is two files. NAME.data has its frames' bytes, end to end, and NAME.frames lists them in the
order that they're due:

    buffer 400    # how many bytes of this track the player can hold
    252 0         # a frame's size in bytes, and its due time in seconds
    12 0.125

Due times count from the end of the startup delay. A packet's bytes take up room from when it starts
to be sent, and a frame leaves its buffer whole at its due time. src/container.stet describes the
stream's format.

A two-hour film of 4 GB takes under 2 seconds to weave and 1 to check, plus the disk's time, in 50 MB
of memory.

## How sure it is

**Proved,** for every input (src/rules.stet has the exact terms):
- In any schedule that's accepted, no buffer overflows, and every frame is complete by its due time.
- It has every packet of every track once, in order, and never two at the same time.
- The checker's model of a buffer never accepts bytes that come after their due time or don't fit.
  Reading the sizes and times that it's given from a file is only tested.
- No file can make the checker index out of range or overflow, short of being so long that a counter
  runs out. Printing its report is only tested.

**Checked on every run:** the bytes that `join` writes go through the checker, which shares none of
the scheduler's logic, before the file gets its name.

**Only tested:**
- `split` gives back the exact bytes, sizes and due times.
- Tracks are refused only if no order of packets would work, and no shorter delay would do. Small
  cases are compared with a search of every order.
- The choice of each packet, and the frame that's named as late, match a plain scheduler's.
- The checker passes sound streams, and finds damage, lost packets and a file that's cut short.
- A crash or a failing disk leaves `join`'s output old or new, and never half written.
