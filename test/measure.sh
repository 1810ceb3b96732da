#!/bin/sh
# Runs --gaps and --seeds of the built program, $PROGRAM, on large inputs.
set -eu
. "$(dirname "$0")/helpers.sh"

# Ten minutes of 50 tabs and 50,000 requests, on a lossy network. The tabs wait on net, and net on
# the disk. Twenty requests are pending at a time.
awk 'BEGIN {
  print "network delay 5..20 loss 10%\nprocess net priority 3\nprocess disk priority 2"
  for (i = 0; i < 50; i++) print "tab t" i " hidden 1 visible 9"
  for (i = 0; i < 50000; i++) {
    at = "at " i * 12
    if (i % 30 == 0) print at " switch t" (i / 30) % 50
    print at " request r" i (i % 2 ? " net -> disk" : " t" (i * 7 / 2) % 50 " -> net")
    if (i >= 20) print at (i % 3 ? " reply r" : " cancel r") i - 20
  }
  print "at 600000 end"
}' > tabs
within 30 "--gaps" tabs --gaps --seed 7 > gaps
within 30 "--seeds" tabs --seeds 7..7 > seeds
"$PROGRAM" tabs --seed 7 > plain
[ "$(tail -n 1 gaps)" = "$(tail -n 1 plain)" ] || fail "--gaps changed the run"

# The gaps add up to the totals, and --seeds has the same ones.
awk '$3 == "ran" {
  split($2, span, /\.\./)
  sum[$1 " " ($4 < $6 ? "low" : "high")] += span[2] - span[1]
} END { for (key in sum) print key, sum[key] }' gaps | sort > added
awk '$2 == "low" { sub(/:/, "", $1); print $1, "low", $3; print $1, "high", $6 }' gaps |
  grep -v ' 0$' | sort > totals
awk '$1 != "messages" { sub(/:/, "", $2); print $1, $2, $8 }' seeds | grep -v ' 0$' | sort > worst
[ "$(wc -l < added)" -eq 4 ] || fail "net and the disk should each be low and high at times"
cmp added totals || fail "the gaps don't add up to the totals"
cmp totals worst || fail "--seeds has other totals than --gaps"

# 600,000 messages go through one request, and 25,000 gaps each ask which was the last.
awk 'BEGIN {
  print "lease 50 renew 1\ntab a hidden 0 visible 9\ntab z hidden 0 visible 9\nprocess b priority 1"
  print "at 0 request r a -> b"
  for (i = 0; i < 50000; i++) print "at " i * 12 " switch " (i % 2 ? "z" : "a")
}' > renewals
within 30 "the renewals" renewals --gaps > gaps
grep -qx 'b: low 125000 ms, high 125000 ms' gaps || fail "the renewals have the wrong totals"

# As many seeds as are allowed. The delay is 1 in half of the runs, 2 in the rest.
printf 'network delay 1..2\nprocess a priority 5\nprocess b priority 1\nat 0 request r a -> b\n' |
  within 30 "100,000 seeds" - --seeds 1..100000 > seeds
grep -q '^b low: median [12], p95 2, worst 2 ' seeds || fail "100,000 seeds have the wrong spread"
