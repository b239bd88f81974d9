#!/bin/sh
# Tests the output and exit codes of the built program, $PROGRAM. It runs in an empty folder.
set -eu
. "$(dirname "$0")/helpers.sh"

echo hello > other
expect_exit 1 "$PROGRAM" check other
expect_text err "isn't a woven stream"

expect_exit 2 "$PROGRAM" check missing
expect_text err 'no such file or folder'

expect_exit 0 "$PROGRAM" --help
expect_text out usage

# If the report can't be printed, join and split exit with 2, but their files are in place.
printing_to_full_disk() { "$@" > /dev/full; }
if [ -w /dev/full ]; then
  mkdir in
  printf 'buffer 10\n3 0.000000\n' > in/a.frames
  printf xxx > in/a.data
  expect_exit 2 printing_to_full_disk "$PROGRAM" join in --rate 64k --out a.weave
  expect_exit 2 printing_to_full_disk "$PROGRAM" split a.weave --out back
  diff -r in back
fi
