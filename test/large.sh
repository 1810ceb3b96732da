#!/bin/sh
# Runs the built program, $PROGRAM, on scripts that are larger than the other tests use.
set -eu
. "$(dirname "$0")/helpers.sh"

expect_count() {
  found=$(grep -c -- "$2" out || true)
  [ "$found" = "$1" ] || fail "expected '$2' on $1 lines, but found it on $found"
}

# A circle of 1,000 waiters. The tab renews for the last time at 8000, and the lease is 10000.
awk 'BEGIN {
  print "lease 10000 renew 2000\nnetwork delay 1..5\ntab t hidden 0 visible 9"
  for (i = 0; i < 1000; i++) print "process p" i " priority 1"
  print "at 0 switch t\nat 0 request r t -> p0"
  for (i = 0; i < 1000; i++) print "at 0 request r" i " p" i " -> p" (i + 1) % 1000
  print "at 9000 crash t\nat 100000 end"
}' > circle
"$PROGRAM" circle > out
expect_count 1000 '\.\.18000  9  lent by t'
expect_count 1000 ' 18000\.\.100000  1  its own'

# Twenty processes that all wait on each other, which makes more paths than could ever be listed.
awk 'BEGIN {
  print "network delay 1..5"
  for (i = 0; i < 20; i++) print "process p" i " priority " i
  for (i = 0; i < 20; i++) for (j = 0; j < 20; j++) print "at 0 request r" i "_" j " p" i " -> p" j
  print "at 950 crash p19\nat 2000 end"
}' | "$PROGRAM" - > out
expect_count 19 '\.\.1300  19  lent by p19'
expect_count 18 '\.\.2000  18  lent by p18'

# 100,000 requests in turn, each of which gets its own boost and explanation.
{
  printf 'process a priority 9\nprocess b priority 1\n'
  repeat 'request r%d a -> b; reply r%d' 0 99999 0 20 10
} | "$PROGRAM" - > out
expect_count 100000 'withdrawn, as request'

# A busy minute: a tab asks net for something every 10 ms, and net asks the disk, which takes half a
# second. Only fifty requests wait on each at a time, so this takes a second or so.
awk 'BEGIN {
  print "lease 20000 renew 2500\ntab t hidden 1 visible 9"
  print "process net priority 3\nprocess disk priority 2\nat 0 switch t"
  for (i = 0; i < 6050; i++) {
    if (i < 6000) print "at " i * 10 " request page" i " t -> net"
    if (i < 6000) print "at " i * 10 + 2 " request file" i " net -> disk"
    if (i >= 50) print "at " i * 10 + 4 " reply file" i - 50 "\nat " i * 10 + 6 " reply page" i - 50
  }
}' > busy
within 20 "the busy minute" busy > out
expect_count 1 ' 60496\.\.100496  3  its own'
expect_count 1 ' 60494\.\.100496  2  its own'

# check_pairs WHAT COUNT STAGGER [LONGEST]
# Plays COUNT pairs of processes, and then the events on standard input. In those, lender a<N> makes
# its request at N * STAGGER, and crashes before it renews. Its boost has to last for its own lease,
# which is 100 + N. Given LONGEST, borrower b<N> has a lease of its own too, which is LONGEST - N.
check_pairs() {
  awk -v count="$2" -v longest="${4:-0}" 'BEGIN {
    for (i = 0; i < count; i++) {
      print "process a" i " priority 9 lease " 100 + i " renew 50"
      print "process b" i " priority 1" (longest ? " lease " longest - i " renew 1" : "")
    }
  }' > pairs
  cat >> pairs
  within 20 "$1" pairs > out
  awk -v count="$2" -v stagger="$3" '
    $3 == "lent" { i = substr($5, 2); at = i * stagger; right += $1 == (at + 5) ".." (at + 100 + i) }
    END { exit right != count }' out ||
    fail "among $1, a boost didn't last for its lender's lease"
}

# 50,000 pairs, each of whose lenders crashes just after its first loan.
repeat 'request r%d a%d -> b%d; crash a%d' 0 49999 0 1 1 |
  check_pairs "the pairs that crash in turn" 50000 1 50000

# Twice as many pairs, whose requests are all pending when the lenders crash.
{
  repeat 'request r%d a%d -> b%d' 0 99999 0 0
  repeat 'crash a%d' 0 99999 10 0
} | check_pairs "the pairs that crash together" 100000 0
