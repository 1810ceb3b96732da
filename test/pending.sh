#!/bin/sh
# An event shouldn't cost time for other processes' requests. Here 100,000 pairs of processes each
# have one pending, and then the same thing happens to every pair. Whatever that is, it should take
# about as long as a cancellation does, both to read and to play.
set -eu

# Writes the pairs, and then these events for each, with %d as the pair's number.
script() {
  awk -v events="$1" 'BEGIN {
    for (i = 0; i < 100000; i++) print "tab a" i " hidden 8 visible 9\nprocess b" i " priority 1"
    for (i = 0; i < 100000; i++) print "at 0 request r" i " a" i " -> b" i
    count = split(events, event, "; ")
    for (i = 0; i < 100000; i++) for (j = 1; j <= count; j++) printf "at 10 " event[j] "\n", i, i
    print "at 20 end"
  }'
}

script 'cancel r%d' > pairs
began=$(date +%s)
"$PROGRAM" pairs --gaps > out
limit=$((($(date +%s) - began + 1) * 5))

while read -r events; do
  script "$events" > pairs
  timeout "$limit" "$PROGRAM" pairs --gaps > out ||
    { echo "'$events' failed, or took over $limit s"; exit 1; }
  echo typo >> pairs
  timeout "$limit" "$PROGRAM" pairs 2>&1 | grep -q 'nothing can follow the end' ||
    { echo "a typo after '$events' wasn't reported within $limit s"; exit 1; }
done <<'END'
reply r%d
crash a%d; restart a%d
crash b%d; restart b%d
switch a%d; link a%d -> b%d delay 9
END
