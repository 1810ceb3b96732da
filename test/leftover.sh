#!/bin/sh
# A request can end without its receiver hearing of it, which leaves a loan over until it expires.
# This leaves 20,000 of them at net and the disk, in each way that there is, and then gives net each
# kind of work. That should take about as long as it does if the loans have expired.
set -eu

# Takes a lease, the events that leave a loan over, and the work. %d is a new number in each round.
script() {
  awk -v lease="$1" -v ending="$2" -v work="$3" '
    function repeat(events) {
      count = split(events, event, "; ")
      for (round = 0; round < 20000; round++) for (i = 1; i <= count; i++) {
        printf "at %d " event[i] "\n", now += 2, round, round
      }
    }
    BEGIN {
      print "network delay 1\nlease " lease " renew 1000\nprocess disk priority 0"
      print "tab net hidden 2 visible 7\ntab other hidden 0 visible 0\nprocess ui priority 9"
      print "process sync priority 5\nprocess idle priority 1\nprocess relay priority 0"
      for (i = 0; i < 20000; i++) print "process w" i " priority 5"
      print "at 0 request cache net -> disk"
      repeat(ending)
      repeat(work)
      print "at " now + 10 " end"
    }'
}

compare() {
  script 20 "$1" "$2" > short
  script 1000000 "$1" "$2" > long
  began=$(date +%s)
  "$PROGRAM" short > out
  limit=$((($(date +%s) - began + 1) * 5))
  timeout "$limit" "$PROGRAM" long > out ||
    { echo "'$2' failed, or took over $limit s, after '$1'"; exit 1; }
}

lost='request r%d sync -> net; link sync -> net loss 100%%; cancel r%d; link sync -> net'
slow='request r%d idle -> net; link idle -> net delay 900000; cancel r%d; link idle -> net'
crashed='request r%d w%d -> net; crash w%d'
cut='request q%d sync -> relay; request r%d relay -> net; crash relay; restart relay; reply q%d'

for ending in "$lost" "$slow" "$crashed" "$cut"; do
  compare "$ending" 'request s%d ui -> net; reply s%d'
  compare "$ending" 'request s%d sync -> net; cancel s%d'
  compare "$ending" 'switch net; request s%d net -> disk; reply s%d; switch other'
done

# A new request has to carry a loan of each origin that's above net, so this leaves out $crashed.
for ending in "$lost" "$slow" "$cut"; do
  compare "$ending" 'request s%d net -> disk; reply s%d'
done
