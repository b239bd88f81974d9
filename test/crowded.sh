#!/bin/sh
# Gives the built program, $PROGRAM, a pair of files for each frame of a film, and not for each
# track. Refusing them shouldn't take much longer than listing them. It runs in an empty folder.
set -eu

mkdir film
awk 'BEGIN {
  for (n = 100000; n < 200000; n++) print "film/" n ".data", "film/" n ".frames"
}' | while read -r data list; do : > "$data"; : > "$list"; done

code=0
(ulimit -t 3; exec "$PROGRAM" join film --rate 1M --out film.weave) 2> err || code=$?
test "$code" = 2
grep -q 'but found 100000' err
