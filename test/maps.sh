# Helpers that print the shapes files that the scripts use.

# 400 districts, with 200,000 corners in all.
# They stand side by side, and their jagged tops are of very different heights.
districts() {
  awk 'BEGIN {
    for (r = 0; r < 400; r++) {
      x = r * 497000
      printf "region r%d\npolygon %d,0 %d,0\n", r, x + 497000, x
      for (i = 0; i < 498; i++) printf "%d,%d\n", x + i * 1000, 1 + int(rand() * 100 * r * r)
    }
  }'
}

# Usage: wedges COUNT. They're huge regions of just seven sizes.
wedges() {
  awk -v n="$1" -v e=00000000000000000000 'BEGIN {
    for (r = 0; r < n; r++) print "region r" r "\npolygon " r e ",0 " (r + 1) e ",0 " r e "," (1 + r % 7) e
  }'
}

# Usage: strips COUNT. Each is a long, slanted region that lies on the one before.
strips() {
  awk -v n="$1" 'BEGIN {
    for (r = 0; r < n; r++) {
      y = 100 * r
      printf "region r%d\npolygon 0,%d 10000000,%d 10000000,%d 0,%d\n", r, y, y + 33333, y + 33433, y + 100
    }
  }'
}

# 10,000 level strips, each 20 points long, that lie on one another.
short_strips() {
  awk 'BEGIN {
    for (r = 0; r < 10000; r++) printf "region r%d\npolygon 0,%d 19,%d 19,%d 0,%d\n", r, r, r, r + 1, r + 1
  }'
}

# Usage: lanes FORM COUNT. They're long, steep regions that lie over one another. FORM says whether
# they're ragged at their ends, bent at any place, or so thin that most columns have no point of them.
lanes() {
  awk -v form="$1" -v n="$2" '
    function corner(x, lift) { return " " x "," (7 * x + 100 * r + lift) }
    BEGIN {
      if (form == "thin") print "spacing 1,1000"
      for (r = 0; r < n; r++) {
        left = form == "ragged" ? int(rand() * 400000) : 0
        right = 1000000 - (form == "ragged" ? int(rand() * 400000) : 0)
        bend = form == "bent" ? corner(1 + int(rand() * 999998), 90) : ""
        print "region r" r "\npolygon" corner(left, 0) corner(right, 1) corner(right, 60) bend corner(left, 50)
      }
    }'
}

# Usage: street LOTS, where LOTS is "joined" or "apart". A road runs north, with 20,000 lots on each
# side, which are one region or a region each.
street() {
  awk -v lots="$1" '
    function box(name, a, b, c, d) {
      if (name != last) print "region", last = name
      print "polygon", a "," b, c "," b, c "," d, a "," d
    }
    BEGIN {
      print "spacing 10,10"
      box("road", 0, 0, 20, 400000)
      for (y = 0; y < 400000; y += 20) {
        box(lots == "joined" ? "lots" : "west" y, -30, y, 0, y + 20)
        box(lots == "joined" ? "lots" : "east" y, 20, y, 50, y + 20)
      }
    }'
}

# Usage: village WIDTH LEAN. The road is WIDTH wide, and moves east by LEAN for each step north. Its
# lots are of any size, some have gaps between them, and half are listed first and so own their fronts.
village() {
  awk -v width="$1" -v lean="$2" '
    function box(a, b, c, d) {
      return "polygon " a + lean * b "," b " " c + lean * b "," b " " c + lean * d "," d " " a + lean * d "," d
    }
    BEGIN {
      for (lot = 0; lot < 10000; lot++) {
        side = lot % 2
        from = top[side] + (rand() < 0.3); top[side] = from + 1 + int(rand() * 4)
        x = side ? width : -3
        region = "region lot" lot "\n" box(x, from, x + 3, top[side])
        if (rand() < 0.5) print region; else later[lot] = region
      }
      print "region road\n" box(0, 0, width, 20000)
      for (lot in later) print later[lot]
    }'
}

# Usage: stack COUNT. They're long triangles, each of which starts under the one before.
stack() {
  awk -v n="$1" 'BEGIN {
    print "region stack"
    for (i = 0; i < n; i++) {
      x = 10000000 + i; y = -10 * i
      printf "polygon %d,%d %d,%d %d,%d\n", i, y, x, y, x, y + 5
    }
  }'
}

# Usage: teeth FORM START END SIZE. The teeth lie one over another, and all cross x = 0. They're
# regions of their own, holes or one comb, and their left and right ends come in the given orders.
teeth() {
  awk -v form="$1" -v start="$2" -v end="$3" -v n="$4" '
    function turn(order, i) {
      if (order == "upward") return i
      if (order == "downward") return n - i
      if (order == "inward") return i < n - i ? i : n - i
      return int(rand() * n)
    }
    BEGIN {
      far = 3 * n
      if (form != "regions") print "region a\npolygon"
      if (form == "holes") printf "%d,-1 %d,-1 %d,%d %d,%d\n", -far, far, far, 10 * n, -far, 10 * n
      if (form == "comb") printf "%d,%d %d,0\n", -far, 10 * n, -far
      for (i = 0; i < n; i++) {
        left = turn(start, i) - 2 * n; right = turn(end, i) + n; y = 10 * i
        if (form == "regions") printf "region r%d\npolygon ", i
        if (form == "holes") printf "hole "
        printf "%d,%d %d,%d %d,%d\n", left, y, right, y, right, y + 5
      }
    }'
}

# Usage: right_triangle LEG
right_triangle() {
  printf 'region wedge\npolygon 0,0 %s,0 0,%s\n' "$1" "$1"
}

# A triangle whose corners have about 1,000 digits.
huge_triangle() {
  awk 'function number(  text, i) { for (i = 0; i < 1000; i++) text = text int(rand() * 10); return text }
    BEGIN { print "region t\npolygon"; for (k = 0; k < 3; k++) print number() "," number() }'
}

# A square of side 10^9 with 10,000 holes, each a right triangle with legs of 1,000.
sieve() {
  awk 'BEGIN {
    print "region sieve\npolygon 0,0 1000000000,0 1000000000,1000000000 0,1000000000"
    for (i = 1; i <= 100; i++) for (j = 1; j <= 100; j++) {
      x = i * 9000000 + j * 37; y = j * 9000000 + i * 41
      printf "hole %d,%d %d,%d %d,%d\n", x, y, x + 1000, y, x, y + 1000
    }
  }'
}

# Two regions that fill a rectangle, and share a jagged border of 50,000 corners.
jagged_border() {
  awk 'BEGIN {
    for (i = 0; i <= 50000; i++) border[i] = i * 1000 "," 1 + int(rand() * 999999)
    print "region south\npolygon 50000000,0 0,0"
    for (i = 0; i <= 50000; i++) print border[i]
    print "region north\npolygon 50000000,1000000 0,1000000"
    for (i = 0; i <= 50000; i++) print border[i]
  }'
}

# A triangle that's cut into a fan of 20,000 regions, which all have a corner at 0,0.
fan() {
  awk 'BEGIN {
    for (i = 0; i < 20000; i++) printf "region r%d\npolygon 0,0 20000000,%d 20000000,%d\n", i, i * 1000, (i + 1) * 1000
  }'
}

# Usage: tiles FIRST. A square that 40,000 holes fill, less those before the FIRST, counting from 0.
# Its lines end with carriage returns.
tiles() {
  awk -v first="$1" 'BEGIN {
    printf "region tiles\rpolygon 0,0 1800,0 1800,1800 0,1800 # field\r"
    for (i = first; i < 40000; i++) {
      x = 9 * (i % 200); y = 9 * int(i / 200)
      printf "hole %d,%d %d,%d %d,%d %d,%d\r", x, y, x + 9, y, x + 9, y + 9, x, y + 9
    }
  }'
}

# Usage: swap_axes FILE. Prints the same map with x and y swapped.
swap_axes() {
  sed -E 's/(-?[0-9]+),(-?[0-9]+)/\2,\1/g' "$1"
}

# Usage: as_one_region FILE. Prints the same map with every polygon in its first region.
as_one_region() {
  awk '$1 != "region" || !n++' "$1"
}

# Usage: with_commas FILE, for 80,000 wedges. Each of the first 62,000 gets a name that starts with a
# later one's and a comma.
with_commas() {
  awk '$1 == "region" && n++ < 62000 { $2 = "r" (62000 + n % 18000) "," $2 } 1' "$1"
}
