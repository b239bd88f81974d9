#!/bin/sh
# Packs tracks of small frames with the built program, $PROGRAM. It runs in an empty folder.
set -eu
. "$(dirname "$0")/helpers.sh"

# Half an hour of 60-byte sound frames only fits in 32 kbit/s if they share packets, 18 to every 7.
mkdir talk
awk 'BEGIN {
  print "buffer 2000"
  for (n = 0; n < 90000; n++) printf "60 %.6f\n", n / 50
}' > talk/sound.frames
head -c 5400000 /dev/urandom > talk/sound.data

expect_exit 1 "$PROGRAM" join talk --rate 32k --out talk.weave
"$PROGRAM" join talk --rate 32k --out talk.weave --pack sound > joined
grep -qx 'packed sound: 35,000 packets instead of 90,000' joined
"$PROGRAM" split talk.weave --out back | cmp - joined
diff -r talk back

# Cutting doesn't add up the buffer afresh for each frame, even if they're all due together.
mkdir crowd
awk 'BEGIN { print "buffer 1500000"; for (n = 0; n < 1500000; n++) print "1 0" }' > crowd/a.frames
head -c 1500000 /dev/zero > crowd/a.data
within_cpu_seconds 10 "$PROGRAM" join crowd --rate 1M --out /dev/null --pack a > report
grep -qx 'packed a: 100,000 packets instead of 1,500,000' report
