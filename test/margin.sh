#!/bin/sh
# Gives the built program, $PROGRAM, the longest margin with the largest frame, the latest due time
# and the highest rate. It runs in an empty folder.
set -eu
. "$(dirname "$0")/helpers.sh"

make_largest_track large
"$PROGRAM" join large --rate 4294967295 --margin 1h --out /dev/null > report
grep -q '^a .* 3600.000000 s$' report
