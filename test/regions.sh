#!/bin/sh
# Checks that the built program, $PROGRAM, takes about as long with many regions named as with none.
set -eu
. "$(dirname "$0")/timing.sh"
. "$(dirname "$0")/maps.sh"

# Usage: check_naming FIRST LAST ARGUMENT..., which names the regions from rFIRST to rLAST.
check_naming() (
  names=$(seq -s , -f r%g "$1" "$2")
  shift 2
  check_within 3 "$(milliseconds "$@")" "$@" --region "$names"
)

# One district is left out, since naming them all just chooses the whole file.
districts > districts
"$PROGRAM" sample districts 10000 -s 1 > first
check_naming 0 398 sample districts 10000 -s 1
check_naming 0 398 sample districts 10000 -s 1 --skip first

# These names nearly fill one argument, and are the file's last.
wedges 80000 > wedges
check_naming 62000 79999 point wedges 1

# The other names now have commas, and start with a listed one, but the list spells none of them.
with_commas wedges > commas
check_naming 62000 79999 point commas 1
