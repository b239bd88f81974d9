# What the scripts in this folder share. It has no #! line, so that it isn't run as a test.

# Runs a command, saves what it prints in the files out and err, and checks its exit code.
expect_exit() {
  expected_code=$1
  shift
  code=0
  "$@" > out 2> err || code=$?
  if [ "$code" != "$expected_code" ]; then
    echo "$*: expected exit code $expected_code, but got $code: $(cat err)"
    exit 1
  fi
}

expect_text() {
  grep -qF -- "$2" "$1" || { echo "expected '$2' in $1, but got: $(cat "$1")"; exit 1; }
}

# Takes a number of seconds and a command, which is stopped if it uses more processor time.
within_cpu_seconds() (
  ulimit -t "$1"
  shift
  exec "$@"
)

# Makes a folder whose track, a, has the largest frame and buffer, and the latest due time. The data
# file is sparse.
make_largest_track() {
  mkdir "$1"
  printf 'buffer 4294967295\n4294967295 0\n0 281474976.710655\n' > "$1/a.frames"
  truncate -s 4294967295 "$1/a.data"
}
