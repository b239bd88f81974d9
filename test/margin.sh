#!/bin/sh
# Gives the built program, $PROGRAM, the longest margin with the largest frame, the latest due time
# and the highest rate. The data file is sparse. It runs in an empty folder.
set -eu

mkdir large
printf 'buffer 4294967295\n4294967295 0\n0 281474976.710655\n' > large/a.frames
truncate -s 4294967295 large/a.data
"$PROGRAM" join large --rate 4294967295 --margin 1h --out /dev/null > report
grep -q '^a .* 3600.000000 s$' report
