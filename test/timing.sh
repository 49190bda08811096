# Helpers that compare how long the built program, $PROGRAM, takes over two commands.

# Usage: milliseconds ARGUMENT...
# Runs the program, and prints the processor time that it took, which other jobs affect little.
milliseconds() (
  "$PROGRAM" "$@" > /dev/null || exit 1
  times > times
  awk -F '[ms ]+' 'NR == 2 { print int(1000 * (60 * ($1 + $3) + $2 + $4)) }' times
)

# Usage: check_within FACTOR BASE ARGUMENT..., where BASE is what `milliseconds` printed.
# Runs the program, and fails if it takes more than FACTOR times that long.
check_within() (
  factor=$1 base=${2:?the command to compare with failed}
  shift 2
  limit=$((factor * base))
  taken=$(ulimit -t $((limit / 1000 + 1)) && milliseconds "$@") || taken=
  printf '%.80s: %s\n' "$*" "${taken:-failed or stopped}${taken:+ ms}, with a limit of $factor x $base ms"
  [ -n "$taken" ] && [ "$taken" -le "$limit" ]
)

# Usage: check_growth MAP SIZE COMMAND [ARGUMENT...], where `MAP SIZE` prints a shapes file.
# Eight times the size should take about 9 times as long. Quadratic work would take 64 times.
check_growth() (
  map=$1 size=$2 command=$3
  shift 3
  $map $((size / 8)) > "$map.small"
  $map "$size" > "$map.large"
  check_within 20 "$(milliseconds "$command" "$map.small" "$@")" "$command" "$map.large" "$@"
)
