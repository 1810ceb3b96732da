# What the scripts here share. Each of them starts in an empty folder, with the built program's path
# in $PROGRAM.

fail() { echo "$1" >&2; exit 1; }

# within SECONDS WHAT ARGUMENTS...
# Runs the program, which has to succeed in that time. WHAT names the run if it doesn't.
within() {
  seconds=$1 what=$2
  shift 2
  timeout "$seconds" "$PROGRAM" "$@" || fail "$what failed, or took over $seconds s"
}

# set_limit ARGUMENTS...
# Runs the program, and sets $limit to the seconds allowed for a run that should take about as long.
set_limit() {
  began=$(date +%s)
  "$PROGRAM" "$@"
  limit=$((($(date +%s) - began + 1) * 5))
}

# repeat EVENTS FIRST LAST START PERIOD [GAP]
# Writes the events, which are separated by semicolons, in each round from FIRST to LAST, with the
# round's number in place of %d. Round N begins at START + N * PERIOD, and its events are GAP apart.
repeat() {
  awk -v events="$1" -v first="$2" -v last="$3" -v start="$4" -v period="$5" -v gap="${6:-0}" 'BEGIN {
    count = split(events, event, "; ")
    for (round = first; round <= last; round++) for (i = 1; i <= count; i++) {
      printf "at %d " event[i] "\n", start + round * period + (i - 1) * gap, round, round, round
    }
  }'
}
