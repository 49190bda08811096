#!/bin/sh
# Checks that the built program, $PROGRAM, skips a wave in about the time that drawing it took.
set -eu
. "$(dirname "$0")/growth.sh"
. "$(dirname "$0")/maps.sh"

strips 10000 > strips
"$PROGRAM" stratify strips 10000 -s 1 > small
"$PROGRAM" stratify strips 200000 -s 1 > large
limit=$((5 * $(milliseconds "$PROGRAM" stratify strips 200000 -s 1)))
check_within $limit sample strips 10 -s 2 --skip small
check_within $limit stratify strips 10000 -s 2 --skip large
