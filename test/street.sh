#!/bin/sh
# Checks that the built program, $PROGRAM, samples a road as quickly whichever way it runs.
set -eu
. "$(dirname "$0")/growth.sh"
. "$(dirname "$0")/maps.sh"

# Usage: check_both_ways MAP COMMAND ARGUMENT...
check_both_ways() {
  map=$1 command=$2
  shift 2
  sed -E 's/(-?[0-9]+),(-?[0-9]+)/\2,\1/g' "$map" > swapped
  check_within $((4 * $(milliseconds "$PROGRAM" "$command" swapped "$@"))) "$command" "$map" "$@"
}

street joined > joined
check_both_ways joined sample 20000 -r road -s 1
limit=$((4 * $(milliseconds "$PROGRAM" sample joined 20000 -r road -s 1)))
check_within $limit position joined $(seq -f 0,%.0f 0 20 399980) > /dev/null
street apart > apart
check_both_ways apart stratify 20000 --min 0 -s 1

# Usage: village WIDTH LEAN. The road is WIDTH wide, and moves east by LEAN for each step north. Its
# lots are of any size, some have gaps between them, and half are listed first and so own their fronts.
village() {
  awk -v width="$1" -v lean="$2" '
    function box(a, b, c, d) {
      return "polygon " a + lean * b "," b " " c + lean * b "," b " " c + lean * d "," d " " a + lean * d "," d
    }
    BEGIN {
      for (lot = 0; lot < 10000; lot++) {
        side = lot % 2
        from = top[side] + (rand() < 0.3); top[side] = from + 1 + int(rand() * 4)
        x = side ? width : -3
        region = "region lot" lot "\n" box(x, from, x + 3, top[side])
        if (rand() < 0.5) print region; else later[lot] = region
      }
      print "region road\n" box(0, 0, width, 20000)
      for (lot in later) print later[lot]
    }'
}

for road in "1 0" "2 0" "6 0" "2 1"; do
  village $road > village
  check_both_ways village sample 10000 -r road -s 1
  check_both_ways village stratify 20000 --min 0 -s 1

  # This skips so much of the road that the listed points are numbered first.
  "$PROGRAM" sample village 15000 -r road -s 1 > wave
  limit=$((4 * $(milliseconds "$PROGRAM" sample village 15000 -r road -s 1)))
  check_within $limit sample village 5000 -r road -s 2 --skip wave
done
