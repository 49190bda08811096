#!/bin/sh
# Times the built program, $PROGRAM, on long triangles, each of which starts under the one before.
set -eu
. "$(dirname "$0")/growth.sh"

stack() {
  awk -v n="$1" 'BEGIN {
    print "region stack"
    for (i = 0; i < n; i++) {
      x = 10000000 + i; y = -10 * i
      printf "polygon %d,%d %d,%d %d,%d\n", i, y, x, y, x, y + 5
    }
  }'
}

check_growth stack 200000 count
