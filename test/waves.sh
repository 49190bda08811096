#!/bin/sh
# Runs the built program, $PROGRAM, on 400 districts with 200,000 corners in all.
set -eu
. "$(dirname "$0")/growth.sh"

# They stand side by side, and their jagged tops are of very different heights.
awk 'BEGIN {
  for (r = 0; r < 400; r++) {
    x = r * 497000
    printf "region r%d\npolygon %d,0 %d,0\n", r, x + 497000, x
    for (i = 0; i < 498; i++) printf "%d,%d\n", x + i * 1000, 1 + int(rand() * 100 * r * r)
  }
}' > districts

plain=$(milliseconds "$PROGRAM" sample districts 10000 -s 1)
stratified=$(milliseconds "$PROGRAM" stratify districts 10000 -s 1)
echo "sample: $plain ms, and stratify: $stratified ms"
[ "$stratified" -le $((3 * plain)) ]

# Even with the same seed, a second wave has none of the first one's points.
"$PROGRAM" stratify districts 10000 -s 1 > first
"$PROGRAM" stratify districts 10000 -s 1 --skip first > second
[ "$(cut -f 2 first second | sort -u | wc -l)" -eq 20000 ]

# Every district gets just the share that allocate gives it.
cat first | "$PROGRAM" allocate districts 10000 --skip - | sed '1d;$d' > shares
cut -f 3,4 second | uniq -c | awk '{ print $2 "\t" $3 "\t" $1 }' | cmp - shares
[ "$(wc -l < shares)" -eq 400 ]

# Huge regions of just seven sizes, so that thousands of them tie for the last points.
wedges() {
  awk -v n="$1" -v e=00000000000000000000 'BEGIN {
    for (r = 0; r < n; r++) print "region r" r "\npolygon " r e ",0 " (r + 1) e ",0 " r e "," (1 + r % 7) e
  }'
}

check_growth wedges 80000 allocate 1000000000000000000000000000000
