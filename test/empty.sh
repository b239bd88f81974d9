#!/bin/sh
# Gives the built program, $PROGRAM, 17.6 million empty frames that all arrive before any is due. It
# runs in an empty folder.
set -eu

mkdir in
: > in/a.data
{ echo buffer 0; yes '0 3600.000000' | head -n 17600000; } > in/a.frames
"$PROGRAM" join in --rate 1G --pack a --out big.weave > joined
"$PROGRAM" check big.weave | cmp - joined
"$PROGRAM" split - --out back < big.weave | cmp - joined
diff -r in back
