#!/bin/sh
# An event shouldn't cost time for other processes' requests. Here 100,000 pairs of processes each
# have one pending, and then the same thing happens to every pair. Whatever that is, it should take
# about as long as a cancellation does, both to read and to play.
set -eu
. "$(dirname "$0")/helpers.sh"

# Writes the pairs, and then these events for each, with %d as the pair's number.
pairs() {
  awk 'BEGIN {
    for (i = 0; i < 100000; i++) print "tab a" i " hidden 8 visible 9\nprocess b" i " priority 1"
  }'
  repeat 'request r%d a%d -> b%d' 0 99999 0 0
  repeat "$1" 0 99999 10 0
  echo "at 20 end"
}

pairs 'cancel r%d' > script
set_limit script --gaps > out

for events in \
  'reply r%d' \
  'crash a%d; restart a%d' \
  'crash b%d; restart b%d' \
  'switch a%d; link a%d -> b%d delay 9'
do
  pairs "$events" > script
  within "$limit" "'$events'" script --gaps > out
  echo typo >> script
  timeout "$limit" "$PROGRAM" script 2>&1 | grep -q 'nothing can follow the end' ||
    fail "a typo after '$events' wasn't reported within $limit s"
done
