#!/bin/sh
# Checks that the built program, $PROGRAM, samples a road as quickly whichever way it runs.
set -eu
. "$(dirname "$0")/timing.sh"
. "$(dirname "$0")/maps.sh"

# Usage: check_both_ways MAP COMMAND ARGUMENT...
check_both_ways() (
  map=$1 command=$2
  shift 2
  swap_axes "$map" > swapped
  check_within 4 "$(milliseconds "$command" swapped "$@")" "$command" "$map" "$@"
)

street joined > joined
check_both_ways joined sample 20000 -r road -s 1

# These points are on the road's west edge, which the lots' corners cut up.
drawing=$(milliseconds sample joined 20000 -r road -s 1)
check_within 4 "$drawing" position joined $(seq -f 0,%.0f 0 20 399980)

street apart > apart
check_both_ways apart stratify 20000 --min 0 -s 1

for road in "1 0" "2 0" "6 0" "2 1"; do
  village $road > village
  check_both_ways village sample 10000 -r road -s 1
  check_both_ways village stratify 20000 --min 0 -s 1

  # This skips so much of the road that the listed points are numbered first.
  "$PROGRAM" sample village 15000 -r road -s 1 > wave
  drawing=$(milliseconds sample village 15000 -r road -s 1)
  check_within 4 "$drawing" sample village 5000 -r road -s 2 --skip wave
done
