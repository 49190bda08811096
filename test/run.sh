#!/bin/sh
# Tests the output and exit codes of the built program, $PROGRAM. It runs in an empty folder.
set -eu
. "$(dirname "$0")/maps.sh"

# Runs a command, saves what it prints in the files out and err, and checks its exit code.
expect_exit() {
  expected_code=$1
  shift
  code=0
  "$@" > out 2> err || code=$?
  if [ "$code" != "$expected_code" ]; then
    echo "$*: expected exit code $expected_code, but got $code: $(cat err)"
    exit 1
  fi
}

expect_text() {
  grep -qF -- "$2" "$1" || { echo "expected '$2' in $1, but got: $(cat "$1")"; exit 1; }
}

# The legs are 10^30 long.
leg=1000000000000000000000000000000
right_triangle $leg > wedge
expect_exit 0 "$PROGRAM" count wedge
expect_text out "$(printf 'wedge\t%s\t%s\t' \
  499999999999999999999999999998500000000000000000000000000001 3000000000000000000000000000000)"

expect_exit 2 "$PROGRAM" count missing
expect_text err 'no such file or folder'

expect_exit 0 "$PROGRAM" --help
expect_text out usage

# Every command says so when its output is lost, and a sample doesn't go on drawing.
to_full_disk() { timeout 10 "$PROGRAM" "$@" > /dev/full; }

for arguments in "sample wedge 1000000000 -s 1" "count wedge" "point wedge 1" "position wedge 0,0" \
  "allocate wedge 1" "stratify wedge $leg -s 1"; do
  expect_exit 2 to_full_disk $arguments
  expect_text err 'gridpoints: "standard output"'
done
