#!/bin/sh
# Runs the built program, $PROGRAM, at the limits of the format. It runs in an empty folder.
set -eu
. "$(dirname "$0")/helpers.sh"

# The most tracks, each with the longest name, and a buffer that's nearly always full.
mkdir many
for number in $(seq 255); do
  name=$(printf '%0160d' "$number")
  awk -v offset="$number" 'BEGIN {
    print "buffer 700"
    for (n = 0; n < 2000; n++) printf "300 %.6f\n", n / 25 + offset / 10000
  }' > "many/$name.frames"
  head -c 600000 /dev/urandom > "many/$name.data"
done

"$PROGRAM" join many --rate 25M --out many.weave > /dev/null
"$PROGRAM" split many.weave --out back > /dev/null
diff -r many back

"$PROGRAM" join many --rate 25M --out many.weave $(seq -f '--pack %0160g' 255) > report
test "$(grep -c '^packed ' report)" = 255
"$PROGRAM" split many.weave --out packed | cmp - report
diff -r many packed

echo 'buffer 0' > many/extra.frames
: > many/extra.data
expect_exit 2 "$PROGRAM" join many --rate 25M --out many.weave
grep -q 'but found 256' err

# The largest frame and buffer, at the lowest rate and the highest.
make_largest_track large
"$PROGRAM" join large --rate 1 --out /dev/null > report
grep -qF 'startup delay: 35298532576.000000 s (23,469,769 packets)' report
"$PROGRAM" join large --rate 4294967295 --out /dev/null > report
grep -q '^a  *2  *4294967295  *4294967295  *4294967295 ' report

"$PROGRAM" join large --rate 4294967295 --out /dev/null --pack a > report
grep -qx 'packed a: 23,469,767 packets instead of 23,469,768' report

# The delay that's suggested can be given as the ceiling, even if it's a thousand years.
expect_exit 1 "$PROGRAM" join large --rate 1 --max-delay 1s --out /dev/null
grep -qF 'A startup delay of 35298532576.000000 s would do' err
"$PROGRAM" join large --rate 1 --max-delay 35298532576.000000s --out /dev/null > report
