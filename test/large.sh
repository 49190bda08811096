#!/bin/sh
# Runs the built program, $PROGRAM, on shapes that nobody could visit point by point.
set -eu

expect_equal() {
  [ "$2" = "$3" ] || { echo "$1: expected '$2', but got '$3'"; exit 1; }
}

# Checks that a sample has no repeats, and that its points give back the same lines.
check_sample() {
  "$PROGRAM" sample "$1" "$2" --seed 1 > sample
  expect_equal "different points in $1" "$2" "$(cut -f 2 sample | sort -u | wc -l | tr -d ' ')"
  cut -f 2 sample | xargs "$PROGRAM" position "$1" > back
  cmp sample back
}

# A triangle whose corners have about 1,000 digits.
awk 'function number(  text, i) { for (i = 0; i < 1000; i++) text = text int(rand() * 10); return text }
  BEGIN { print "region t\npolygon"; for (k = 0; k < 3; k++) print number() "," number() }' > triangle
check_sample triangle 5

# A square of side 10^9 with 10,000 holes, each a right triangle with legs of 1,000. A hole has 3,000
# points on its edges and 498,501 inside them.
awk 'BEGIN {
  print "region sieve\npolygon 0,0 1000000000,0 1000000000,1000000000 0,1000000000"
  for (i = 1; i <= 100; i++) for (j = 1; j <= 100; j++) {
    x = i * 9000000 + j * 37; y = j * 9000000 + i * 41
    printf "hole %d,%d %d,%d %d,%d\n", x, y, x + 1000, y, x, y + 1000
  }
}' > sieve
interior=$((999999999 * 999999999 - 10000 * (498501 + 3000)))
boundary=$((4000000000 + 10000 * 3000))
expect_equal "the sieve's counts" "sieve $interior $boundary $((interior + boundary))" \
  "$("$PROGRAM" count sieve | sed -n 2p | tr '\t' ' ')"
expect_equal "the sieve's last point" 1000000000,1000000000 \
  "$("$PROGRAM" point sieve $((interior + boundary)) | cut -f 2)"
check_sample sieve 1000

# Two regions that fill a rectangle, and share a jagged border of 50,000 corners.
awk 'BEGIN {
  for (i = 0; i <= 50000; i++) border[i] = i * 1000 "," 1 + int(rand() * 999999)
  print "region south\npolygon 50000000,0 0,0"
  for (i = 0; i <= 50000; i++) print border[i]
  print "region north\npolygon 50000000,1000000 0,1000000"
  for (i = 0; i <= 50000; i++) print border[i]
}' > border
expect_equal "the points of both regions" $((50000001 * 1000001)) \
  "$("$PROGRAM" count border | tail -n 1 | cut -f 4)"
check_sample border 3000

# A triangle that's cut into a fan of 20,000 regions, which all have a corner at 0,0.
awk 'BEGIN {
  for (i = 0; i < 20000; i++) printf "region r%d\npolygon 0,0 20000000,%d 20000000,%d\n", i, i * 1000, (i + 1) * 1000
}' > fan
total=$((20000001 * 20000002 / 2))
expect_equal "the fan's points" $total "$("$PROGRAM" count fan | tail -n 1 | cut -f 4)"
expect_equal "the fan's first and last points" "0,0 r0 20000000,20000000 r19999 " \
  "$("$PROGRAM" point fan 1 $total | cut -f 2,3 | tr '\t\n' '  ')"

# A square that 40,000 holes fill, in a file whose lines end with carriage returns.
tiles() {
  awk -v first="$1" 'BEGIN {
    printf "region tiles\rpolygon 0,0 1800,0 1800,1800 0,1800 # field\r"
    for (i = first; i < 40000; i++) {
      x = 9 * (i % 200); y = 9 * int(i / 200)
      printf "hole %d,%d %d,%d %d,%d %d,%d\r", x, y, x + 9, y, x + 9, y + 9, x, y + 9
    }
  }'
}
expect_equal "the points of one tile" 100 "$(tiles 1 | "$PROGRAM" count - | tail -n 1 | cut -f 4)"
expect_equal "the refusal of every tile" \
  "gridpoints: line 2: this polygon's holes leave none of its area" \
  "$(tiles 0 | "$PROGRAM" count - 2>&1)"
