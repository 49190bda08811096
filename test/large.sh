#!/bin/sh
# Runs the built program, $PROGRAM, on shapes that nobody could visit point by point.
set -eu
. "$(dirname "$0")/maps.sh"

expect_equal() {
  [ "$2" = "$3" ] || { echo "$1: expected '$2', but got '$3'"; exit 1; }
}

# Checks that a sample has no repeats, and that its points give back the same lines.
check_sample() {
  "$PROGRAM" sample "$1" "$2" --seed 1 > sample
  expect_equal "different points in $1" "$2" "$(cut -f 2 sample | sort -u | wc -l | tr -d ' ')"
  cut -f 2 sample | xargs "$PROGRAM" position "$1" > back
  cmp sample back
}

huge_triangle > triangle
check_sample triangle 5

# Each hole has 3,000 points on its edges, and 498,501 inside them.
sieve > sieve
interior=$((999999999 * 999999999 - 10000 * (498501 + 3000)))
boundary=$((4000000000 + 10000 * 3000))
expect_equal "the sieve's counts" "sieve $interior $boundary $((interior + boundary))" \
  "$("$PROGRAM" count sieve | sed -n 2p | tr '\t' ' ')"
expect_equal "the sieve's last point" 1000000000,1000000000 \
  "$("$PROGRAM" point sieve $((interior + boundary)) | cut -f 2)"
check_sample sieve 1000

jagged_border > border
expect_equal "the points of both regions" $((50000001 * 1000001)) \
  "$("$PROGRAM" count border | tail -n 1 | cut -f 4)"
check_sample border 3000

fan > fan
total=$((20000001 * 20000002 / 2))
expect_equal "the fan's points" $total "$("$PROGRAM" count fan | tail -n 1 | cut -f 4)"
expect_equal "the fan's first and last points" "0,0 r0 20000000,20000000 r19999 " \
  "$("$PROGRAM" point fan 1 $total | cut -f 2,3 | tr '\t\n' '  ')"

expect_equal "the points of one tile" 100 "$(tiles 1 | "$PROGRAM" count - | tail -n 1 | cut -f 4)"
expect_equal "the refusal of every tile" \
  "gridpoints: line 2: this polygon's holes leave none of its area" \
  "$(tiles 0 | "$PROGRAM" count - 2>&1)"
