#!/bin/sh
# Checks that the built program, $PROGRAM, skips a wave in about the time that drawing it took.
set -eu
. "$(dirname "$0")/timing.sh"
. "$(dirname "$0")/maps.sh"

strips 10000 > strips
"$PROGRAM" stratify strips 10000 -s 1 > small
"$PROGRAM" stratify strips 200000 -s 1 > large
drawing=$(milliseconds stratify strips 200000 -s 1)
check_within 5 "$drawing" sample strips 10 -s 2 --skip small
check_within 5 "$drawing" stratify strips 10000 -s 2 --skip large

# This wave takes nearly all of the points, so even a small sample meets most of the listed ones.
short_strips > short
"$PROGRAM" stratify short 200000 -s 1 > most
check_within 5 "$drawing" sample short 10 -s 2 --skip most

# Usage: check_skipping MAP WAVE COMMAND [ARGUMENT...]. Each file has one copy for 2,000 lanes and one
# for 16,000. With eight times the lanes and the listed points, it should take about 12 times as
# long. If each point paid for every lane, it would take 64 times.
check_skipping() (
  map=$1 wave=$2 command=$3
  shift 3
  small=$(milliseconds "$command" "$map.2000" "$@" --skip "$wave.2000")
  check_within 32 "$small" "$command" "$map.16000" "$@" --skip "$wave.16000"
)

for form in ragged bent thin; do
  for count in 2000 16000; do
    lanes $form $count > $form.$count
    as_one_region $form.$count > $form-joined.$count
    "$PROGRAM" stratify $form.$count $((10 * count)) -s 1 > $form-wave.$count
  done

  check_skipping $form $form-wave stratify 16000 -s 2
  check_skipping $form $form-wave sample 3 -s 2 -r r1,r2
  check_skipping $form-joined $form-wave sample 3 -s 2
  check_skipping $form-joined $form-wave allocate 3
done
