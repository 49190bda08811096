#!/bin/sh
# Runs the built program, $PROGRAM, on 400 districts with 200,000 corners in all.
set -eu
. "$(dirname "$0")/timing.sh"
. "$(dirname "$0")/maps.sh"

districts > districts

check_within 3 "$(milliseconds sample districts 10000 -s 1)" stratify districts 10000 -s 1

# Even with the same seed, a second wave has none of the first one's points.
"$PROGRAM" stratify districts 10000 -s 1 > first
"$PROGRAM" stratify districts 10000 -s 1 --skip first > second
[ "$(cut -f 2 first second | sort -u | wc -l)" -eq 20000 ]

# Every district gets just the share that allocate gives it.
cat first | "$PROGRAM" allocate districts 10000 --skip - | sed '1d;$d' > shares
cut -f 3,4 second | uniq -c | awk '{ print $2 "\t" $3 "\t" $1 }' | cmp - shares
[ "$(wc -l < shares)" -eq 400 ]

# Thousands of these regions tie for the last points.
check_growth wedges 80000 allocate 1000000000000000000000000000000
