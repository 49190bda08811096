#!/bin/sh
# Checks that the built program, $PROGRAM, skips a wave in about the time that drawing it took.
set -eu
. "$(dirname "$0")/growth.sh"
. "$(dirname "$0")/maps.sh"

strips 10000 > strips
"$PROGRAM" stratify strips 10000 -s 1 > small
"$PROGRAM" stratify strips 200000 -s 1 > large
limit=$((5 * $(milliseconds "$PROGRAM" stratify strips 200000 -s 1)))
check_within $limit sample strips 10 -s 2 --skip small
check_within $limit stratify strips 10000 -s 2 --skip large

# These strips are short, and the wave takes nearly all of their points. So even a small sample meets
# most of the listed ones.
awk 'BEGIN {
  for (r = 0; r < 10000; r++) printf "region r%d\npolygon 0,%d 19,%d 19,%d 0,%d\n", r, r, r, r + 1, r + 1
}' > short
"$PROGRAM" stratify short 200000 -s 1 > most
check_within $limit sample short 10 -s 2 --skip most

# Usage: lanes FORM COUNT. They're long, steep regions that lie over one another. FORM says whether
# they're ragged at their ends, bent at any place, or so thin that most columns have no point of them.
lanes() {
  awk -v form="$1" -v n="$2" '
    function corner(x, lift) { return " " x "," (7 * x + 100 * r + lift) }
    BEGIN {
      if (form == "thin") print "spacing 1,1000"
      for (r = 0; r < n; r++) {
        left = form == "ragged" ? int(rand() * 400000) : 0
        right = 1000000 - (form == "ragged" ? int(rand() * 400000) : 0)
        bend = form == "bent" ? corner(1 + int(rand() * 999998), 90) : ""
        print "region r" r "\npolygon" corner(left, 0) corner(right, 1) corner(right, 60) bend corner(left, 50)
      }
    }'
}

# Usage: check_skipping MAP COMMAND [ARGUMENT...]. With eight times the lanes and the listed points,
# it should take about 12 times as long. If each point paid for every lane, it would take 64 times.
check_skipping() {
  map=$1 command=$2
  shift 2
  small=$(milliseconds "$PROGRAM" "$command" "$map.2000" "$@" --skip "$form.2000.wave")
  check_within $((32 * small)) "$command" "$map.16000" "$@" --skip "$form.16000.wave"
}

for form in ragged bent thin; do
  for count in 2000 16000; do
    lanes $form $count > $form.$count
    awk '$1 != "region" || !n++' $form.$count > $form-joined.$count
    "$PROGRAM" stratify $form.$count $((10 * count)) -s 1 > $form.$count.wave
  done

  check_skipping $form stratify 16000 -s 2
  check_skipping $form sample 3 -s 2 -r r1,r2
  check_skipping $form-joined sample 3 -s 2
  check_skipping $form-joined allocate 3
done
