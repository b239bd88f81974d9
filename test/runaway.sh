#!/bin/sh
# Gives the built program, $PROGRAM, due times that call for terabytes of padding. It has to refuse
# them without working through that. It runs in an empty folder.
set -eu
. "$(dirname "$0")/helpers.sh"

# Takes a rate, a list of two 10-byte frames, the message, and perhaps another option.
expect_refusal() {
  printf "$2" > in/a.frames
  expect_exit 2 within_cpu_seconds 3 "$PROGRAM" join in --rate "$1" --out /dev/null ${4-}
  test ! -s out
  test "$(cat err)" = "weave: $3"
}

mkdir in
head -c 20 /dev/zero > in/a.data

expect_refusal 4M 'buffer 10\n10 36000000\n10 36000001\n' \
  "the stream would be 18000000000364 bytes, and --max-size allows 100000000000. \
It ends with frame 2 of a, due at 36000001.000000 s."

# The longest wait, at the highest rate.
expect_refusal 4294967295 'buffer 10\n10 281474976.710654\n10 281474976.710655\n' \
  "the stream would be 151115727416643476 bytes, and --max-size allows 100000000000. \
It ends with frame 2 of a, due at 281474976.710655 s."

# The longest margin, at the highest rate. The second frame waits an hour for the first to leave.
expect_refusal 4294967295 'buffer 10\n10 0\n10 3601\n' \
  "the stream would be 1932735283664 bytes, and --max-size allows 100000000000. \
It ends with frame 2 of a, due at 3601.000000 s." --margin=1h
