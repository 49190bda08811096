#!/bin/sh
# Checks that no order of opening and closing shapes makes the time grow faster than the file.
# It takes a minute or two, so the gate leaves it out. Run it after `stet build`.
set -eu
top=$(cd "$(dirname "$0")/.." && pwd)
. "$top/test/timing.sh"
. "$top/test/maps.sh"
PROGRAM=${PROGRAM:-$top/tmp/main}
folder=$(mktemp -d)
trap 'rm -r "$folder"' EXIT
cd "$folder"

code=0
for shape in "regions downward upward" "holes inward inward" "comb shuffled shuffled" \
  "regions upward shuffled" "holes shuffled downward"; do
  check_growth "teeth $shape" 320000 count || code=1
done
check_growth "teeth regions shuffled shuffled" 320000 point 1 || code=1
exit $code
