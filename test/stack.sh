#!/bin/sh
# Times the built program, $PROGRAM, on long triangles, each of which starts under the one before.
set -eu
. "$(dirname "$0")/timing.sh"
. "$(dirname "$0")/maps.sh"

check_growth stack 200000 count
