#!/bin/sh
# Checks that the built program, $PROGRAM, samples a road as quickly whichever way it runs.
set -eu
. "$(dirname "$0")/growth.sh"
. "$(dirname "$0")/maps.sh"

# Usage: check_both_ways MAP COMMAND ARGUMENT...
check_both_ways() {
  map=$1 command=$2
  shift 2
  sed -E 's/(-?[0-9]+),(-?[0-9]+)/\2,\1/g' "$map" > swapped
  check_within $((4 * $(milliseconds "$PROGRAM" "$command" swapped "$@"))) "$command" "$map" "$@"
}

street joined > joined
check_both_ways joined sample 20000 -r road -s 1
street apart > apart
check_both_ways apart stratify 20000 --min 0 -s 1
