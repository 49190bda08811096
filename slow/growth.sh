#!/bin/sh
# Checks that no order of opening and closing shapes makes the time grow faster than the file.
# It takes a minute or two, so the gate leaves it out. Run it after `stet build`.
set -eu
top=$(cd "$(dirname "$0")/.." && pwd)
. "$top/test/growth.sh"
PROGRAM=${PROGRAM:-$top/tmp/main}
folder=$(mktemp -d)
trap 'rm -r "$folder"' EXIT
cd "$folder"

# Usage: teeth FORM START END SIZE. The teeth lie one over another, and all cross x = 0. They're
# regions of their own, holes or one comb, and their left and right ends come in the given orders.
teeth() {
  awk -v form="$1" -v start="$2" -v end="$3" -v n="$4" '
    function turn(order, i) {
      if (order == "upward") return i
      if (order == "downward") return n - i
      if (order == "inward") return i < n - i ? i : n - i
      return int(rand() * n)
    }
    BEGIN {
      far = 3 * n
      if (form != "regions") print "region a\npolygon"
      if (form == "holes") printf "%d,-1 %d,-1 %d,%d %d,%d\n", -far, far, far, 10 * n, -far, 10 * n
      if (form == "comb") printf "%d,%d %d,0\n", -far, 10 * n, -far
      for (i = 0; i < n; i++) {
        left = turn(start, i) - 2 * n; right = turn(end, i) + n; y = 10 * i
        if (form == "regions") printf "region r%d\npolygon ", i
        if (form == "holes") printf "hole "
        printf "%d,%d %d,%d %d,%d\n", left, y, right, y, right, y + 5
      }
    }'
}

code=0
for shape in "regions downward upward" "holes inward inward" "comb shuffled shuffled" \
  "regions upward shuffled" "holes shuffled downward"; do
  check_growth "teeth $shape" 320000 count || code=1
done
check_growth "teeth regions shuffled shuffled" 320000 point 1 || code=1
exit $code
