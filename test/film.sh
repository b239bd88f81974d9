#!/bin/sh
# Weaves a film's picture, sound and subtitles with the built program, $PROGRAM, and separates them
# again. It runs in an empty folder. The film lasts ten minutes, unless MINUTES says otherwise.
set -eu
. "$(dirname "$0")/helpers.sh"
seconds=$((${MINUTES:-10} * 60))

# Makes a track from its name, buffer, frames a second, and an awk expression for frame n's size.
make_track() {
  awk -v buffer="$2" -v rate="$3" -v seconds="$seconds" 'BEGIN {
    print "buffer " buffer
    for (n = 0; n < seconds * rate; n++) printf "%d %.6f\n", '"$4"', n / rate
  }' > "film/$1.frames"
  size=$(awk 'NR > 1 { total += $1 } END { printf "%.0f", total }' "film/$1.frames")
  head -c "$size" /dev/urandom > "film/$1.data"
}

mkdir film
make_track picture 229376 25 'n % 12 == 0 ? 90000 + n * 7919 % 30000 : 4000 + n * 7919 % 12000'
make_track sound 3584 46.875 '300 + n * 31 % 200'
make_track subtitles 256 0.25 'n * 37 % 120'

"$PROGRAM" join film --rate 4.5M --out film.weave > joined
"$PROGRAM" check film.weave > checked
cat film.weave | "$PROGRAM" split - --out back > separated
cmp joined checked
cmp joined separated
diff -r film back

# The delay that's reported is enough, and a millisecond less isn't.
micros=$(awk '/^startup delay/ { printf "%.0f", $3 * 1000000 }' joined)
"$PROGRAM" join film --rate 4.5M --max-delay "${micros}us" --out /dev/null > again
cmp joined again
expect_exit 1 "$PROGRAM" join film --rate 4.5M --max-delay "$((micros - 1000))us" --out late.weave
grep -q 'frame [0-9]* of [a-z]* would be late' err
test ! -e late.weave

# Packed, it takes fewer packets, and comes back as the same files.
"$PROGRAM" join film --rate 4.5M --out film.weave --pack picture --pack sound --pack subtitles > joined
"$PROGRAM" split film.weave --out packed > separated
cmp joined separated
diff -r film packed
test "$(tr -d , < joined | awk '/^packed/ && $3 < $7' | wc -l)" = 3

# With a margin of 40 ms, every track has at least that, packed or not.
"$PROGRAM" join film --rate 4.5M --out film.weave --margin 40ms --pack sound > joined
"$PROGRAM" split film.weave --out early > separated
cmp joined separated
diff -r film early
test "$(awk '$NF == "s" && $(NF - 1) >= 0.04' joined | wc -l)" = 3
