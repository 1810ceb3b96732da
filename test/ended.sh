#!/bin/sh
# What has ended shouldn't slow a process down. It remembers each withdrawal for a lease, and holds
# a loan for as long if no withdrawal comes. So each script here is played with a lease that covers a
# few of them, and with one that covers them all. The two runs send the same messages, and should take
# about as long.
set -eu

# Plays the files short and long, which this text describes.
compare() {
  began=$(date +%s)
  "$PROGRAM" short > short.out
  limit=$((($(date +%s) - began + 1) * 5))
  timeout "$limit" "$PROGRAM" long > long.out ||
    { echo "'$1' failed, or took over $limit s, under a long lease"; exit 1; }
  [ "$(tail -n 1 short.out)" = "$(tail -n 1 long.out)" ] ||
    { echo "'$1' sent other messages under a long lease"; exit 1; }
}

# Writes a chain of waits, and then repeats these events every 20 ms, with %d as a new number.
script() {
  awk -v lease="$1" -v events="$2" 'BEGIN {
    print "lease " lease " renew 100\ntab a hidden 4 visible 9\ntab z hidden 4 visible 9"
    print "process b priority 3\nprocess c priority 2\nprocess d priority 1"
    print "at 0 switch a\nat 0 request ab a -> b\nat 0 request bc b -> c\nat 0 request cd c -> d"
    count = split(events, event, "; ")
    for (round = 1; round <= 40000; round++) for (i = 1; i <= count; i++) {
      printf "at %d " event[i] "\n", round * 20 + (i - 1) * 6, round
    }
    print "at 801000 end"
  }'
}

while read -r events; do
  script 400 "$events" > short
  script 1000000 "$events" > long
  compare "$events"
done <<'END'
request r%d a -> b; reply r%d
request r%d a -> b; cancel r%d
request r%d b -> c; cancel r%d; reply r%d
request r%d d -> b; reply r%d
switch z; switch a
END

# Writes a service with this lease, on a network with this loss.
service() {
  echo "network loss $2
process sync priority 5 lease $1 renew 500
process net priority 3
process disk priority 1
at 0 request cache net -> disk"
}

awk 'BEGIN {
  for (i = 0; i < 100000; i++) print "at " i * 6 " request r" i " sync -> net\nat " i * 6 + 4 " cancel r" i
  print "at 601000 end"
}' > events
service 2000 10% | cat - events > short
service 600000 10% | cat - events > long
compare "cancellations that are lost"
grep -q ' 377,157 messages sent' long.out || { echo "the cancellations sent other messages"; exit 1; }

awk 'BEGIN {
  for (i = 0; i < 20000; i++) {
    print "at " i * 30 " request r" i " sync -> net"
    print "at " i * 30 + 10 " crash sync\nat " i * 30 + 20 " restart sync"
  }
  print "at 601000 end"
}' > events
service 2000 0% | cat - events > short
service 600000 0% | cat - events > long
compare "requests that end in a crash"
