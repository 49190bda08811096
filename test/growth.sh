# A helper for the scripts that check how the time grows with the number of corners.

# Prints how many milliseconds of processor time a command takes, which other jobs affect little.
milliseconds() (
  "$@" > /dev/null || exit 1
  times > times
  awk -F '[ms ]+' 'NR == 2 { print int(1000 * (60 * ($1 + $3) + $2 + $4)) }' times
)

# Usage: check_growth SHAPES SIZE COMMAND [ARGUMENT...], where `SHAPES SIZE` prints a shapes file.
# Eight times the size should take about 9 times as long. Quadratic work would take 64 times.
check_growth() {
  shapes=$1 size=$2 command=$3
  shift 3
  $shapes $((size / 8)) > small
  $shapes "$size" > large
  small=$(milliseconds "$PROGRAM" "$command" small "$@")
  large=$(milliseconds "$PROGRAM" "$command" large "$@")
  echo "$command, $shapes: $small ms, and $large ms at eight times the size"
  [ "$large" -le $((20 * small)) ]
}

# Usage: check_within MILLISECONDS ARGUMENT..., which runs the program for at most that much
# processor time.
check_within() {
  limit=$1
  shift
  taken=$(ulimit -t $((limit / 1000 + 1)) && milliseconds "$PROGRAM" "$@") || taken=
  echo "$*: ${taken:-failed or stopped}${taken:+ ms}, with a limit of $limit ms"
  [ -n "$taken" ] && [ "$taken" -le "$limit" ]
}
