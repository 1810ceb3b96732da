#!/bin/sh
# Rule 11: requests that have ended don't slow a run down. A process remembers each withdrawal for a
# lease, and holds a loan for as long if no withdrawal comes. So each script here is played with a
# lease that covers a few of them, and with one that covers them all. The two runs should take about
# as long.
set -eu
. "$(dirname "$0")/helpers.sh"

# compare SHORT LONG WRITER ARGUMENTS...
# Plays the script that WRITER writes, given each of the two leases and then the arguments.
compare() {
  short=$1 long=$2 writer=$3
  shift 3
  "$writer" "$short" "$@" > short
  "$writer" "$long" "$@" > long
  shape="$writer $*"
  set_limit short > short.out
  within "$limit" "under a long lease, '$shape'" long > long.out
}

expect_same_messages() {
  [ "$(tail -n 1 short.out)" = "$(tail -n 1 long.out)" ] ||
    fail "under a long lease, '$shape' sent other messages"
}

# chain LEASE EVENTS
# A chain of waits, and then 40,000 rounds of these events, whose withdrawals all arrive.
chain() {
  echo "lease $1 renew 100
tab a hidden 4 visible 9
tab z hidden 4 visible 9
process b priority 3
process c priority 2
process d priority 1
at 0 switch a
at 0 request ab a -> b
at 0 request bc b -> c
at 0 request cd c -> d"
  repeat "$2" 1 40000 0 20 6
  echo "at 801000 end"
}

for events in \
  'request r%d a -> b; reply r%d' \
  'request r%d a -> b; cancel r%d' \
  'request r%d b -> c; cancel r%d; reply r%d' \
  'request r%d d -> b; reply r%d' \
  'switch z; switch a'
do
  compare 400 1000000 chain "$events"
  expect_same_messages
done

# service LEASE LOSS EVENTS ROUNDS PERIOD GAP
# Ten minutes of a service with this lease, on a network with this loss.
service() {
  echo "network loss $2
process sync priority 5 lease $1 renew 500
process net priority 3
process disk priority 1
at 0 request cache net -> disk"
  repeat "$3" 0 $(($4 - 1)) 0 "$5" "$6"
  echo "at 601000 end"
}

compare 2000 600000 service 10% 'request r%d sync -> net; cancel r%d' 100000 6 4
expect_same_messages
grep -q ' 377,157 messages sent' long.out || fail "the cancellations sent other messages"

compare 2000 600000 service 0% 'request r%d sync -> net; crash sync; restart sync' 20000 30 10
expect_same_messages

# in_turn EVENTS
# Writes 20,000 rounds of these events, one event every 2 ms after $now, and moves $now to the last.
in_turn() {
  period=$(echo "$1" | awk -F '; ' '{ print 2 * NF }')
  repeat "$1" 0 19999 $((now + 2)) "$period" 2
  now=$((now + 20000 * period))
}

# leftovers LEASE ENDING WORK
# A request can end without its receiver hearing of it, which leaves a loan over until it expires.
# The ENDING events leave 20,000 of them at net and the disk, and then net does the WORK.
leftovers() {
  echo "network delay 1
lease $1 renew 1000
process disk priority 0
tab net hidden 2 visible 7
tab other hidden 0 visible 0
process ui priority 9
process sync priority 5
process idle priority 1
process relay priority 0"
  awk 'BEGIN { for (i = 0; i < 20000; i++) print "process w" i " priority 5" }'
  echo "at 0 request cache net -> disk"
  now=0
  in_turn "$2"
  in_turn "$3"
  echo "at $((now + 10)) end"
}

lost='request r%d sync -> net; link sync -> net loss 100%%; cancel r%d; link sync -> net'
slow='request r%d idle -> net; link idle -> net delay 900000; cancel r%d; link idle -> net'
crashed='request r%d w%d -> net; crash w%d'
cut='request q%d sync -> relay; request r%d relay -> net; crash relay; restart relay; reply q%d'

for ending in "$lost" "$slow" "$crashed" "$cut"; do
  for work in \
    'request s%d ui -> net; reply s%d' \
    'request s%d sync -> net; cancel s%d' \
    'switch net; request s%d net -> disk; reply s%d; switch other'
  do
    compare 20 1000000 leftovers "$ending" "$work"
  done
done

# A new request has to carry a loan of each origin that's above net, so this leaves out $crashed.
for ending in "$lost" "$slow" "$cut"; do
  compare 20 1000000 leftovers "$ending" 'request s%d net -> disk; reply s%d'
done
