#!/bin/sh
# Checks that the built program, $PROGRAM, takes about as long with many regions named as with none.
set -eu
. "$(dirname "$0")/growth.sh"
. "$(dirname "$0")/maps.sh"

# Usage: check_naming FIRST LAST ARGUMENT..., which names the regions from rFIRST to rLAST.
check_naming() {
  names=$(seq -s , -f r%g "$1" "$2")
  shift 2
  plain=$(milliseconds "$PROGRAM" "$@")
  named=$(milliseconds "$PROGRAM" "$@" --region "$names")
  echo "$*: $plain ms, and $named ms with --region"
  [ "$named" -le $((3 * plain)) ]
}

# One district is left out, since naming them all just chooses the whole file.
districts > districts
"$PROGRAM" sample districts 10000 -s 1 > first
check_naming 0 398 sample districts 10000 -s 1
check_naming 0 398 sample districts 10000 -s 1 --skip first

# These names nearly fill one argument, and are the file's last.
wedges 80000 > wedges
check_naming 62000 79999 point wedges 1

# The other names now have commas, and start with a listed one, but the list spells none of them.
awk '$1 == "region" && n++ < 62000 { $2 = "r" (62000 + n % 18000) "," $2 } 1' wedges > commas
check_naming 62000 79999 point commas 1
