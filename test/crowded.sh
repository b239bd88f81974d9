#!/bin/sh
# Gives the built program, $PROGRAM, a pair of files for each frame of a film, and not for each
# track. Refusing them shouldn't take much longer than listing them. It runs in an empty folder.
set -eu
. "$(dirname "$0")/helpers.sh"

mkdir film
awk 'BEGIN {
  for (n = 100000; n < 200000; n++) print "film/" n ".data", "film/" n ".frames"
}' | while read -r data list; do : > "$data"; : > "$list"; done

expect_exit 2 within_cpu_seconds 3 "$PROGRAM" join film --rate 1M --out film.weave
grep -q 'but found 100000' err
