# Helpers that print shapes files with many regions.

# 400 districts, with 200,000 corners in all.
# They stand side by side, and their jagged tops are of very different heights.
districts() {
  awk 'BEGIN {
    for (r = 0; r < 400; r++) {
      x = r * 497000
      printf "region r%d\npolygon %d,0 %d,0\n", r, x + 497000, x
      for (i = 0; i < 498; i++) printf "%d,%d\n", x + i * 1000, 1 + int(rand() * 100 * r * r)
    }
  }'
}

# Usage: wedges COUNT. They're huge regions of just seven sizes.
wedges() {
  awk -v n="$1" -v e=00000000000000000000 'BEGIN {
    for (r = 0; r < n; r++) print "region r" r "\npolygon " r e ",0 " (r + 1) e ",0 " r e "," (1 + r % 7) e
  }'
}

# Usage: strips COUNT. Each is a long, slanted region that lies on the one before.
strips() {
  awk -v n="$1" 'BEGIN {
    for (r = 0; r < n; r++) {
      y = 100 * r
      printf "region r%d\npolygon 0,%d 10000000,%d 10000000,%d 0,%d\n", r, y, y + 33333, y + 33433, y + 100
    }
  }'
}

# Usage: street LOTS, where LOTS is "joined" or "apart". A road runs north, with 20,000 lots on each
# side, which are one region or a region each.
street() {
  awk -v lots="$1" '
    function box(name, a, b, c, d) {
      if (name != last) print "region", last = name
      print "polygon", a "," b, c "," b, c "," d, a "," d
    }
    BEGIN {
      print "spacing 10,10"
      box("road", 0, 0, 20, 400000)
      for (y = 0; y < 400000; y += 20) {
        box(lots == "joined" ? "lots" : "west" y, -30, y, 0, y + 20)
        box(lots == "joined" ? "lots" : "east" y, 20, y, 50, y + 20)
      }
    }'
}
