# Reviews

## 2027-01-06, of b68acc0
I found one bug, which is about speed, and no wrong priority, gap or total.

**Tried,** all on the built program:
- 2,500 random scripts with mixed timings, crashes, bad links and many events in one millisecond,
  against a model written outside the project. Given the messages, it checked each millisecond's
  priority and path, the renewal times, every gap, the totals and the number of refusals. It also
  checked that equal timings give the `lease` line's report. All agreed, apart from question 6.
- `--seeds` against 41 single runs, and the 60 and 79 hops that NOTES.md gives.
- The largest times, priorities and seeds; empty, doubled and unfinished scripts; CR LF, bad UTF-8
  and odd names; misshapen timings; a folder, a full disk, and the report piped back in.
- For speed: 10,000 different priorities, a burst of 50,000 waiters, and long leases with replies,
  cancellations, losses and crashes.

### Bug: ended requests slow a run down, given a long lease and some loss
This is ten simulated minutes of 100,000 requests, with never more than two pending:

    awk 'BEGIN {
      print "network loss 10%\nprocess sync priority 5 lease 600000 renew 500"
      print "process net priority 3\nprocess disk priority 1\nat 0 request cache net -> disk"
      for (i = 0; i < 100000; i++) print "at " i*6 " request r" i " sync -> net\nat " i*6+4 " cancel r" i
      print "at 601000 end"
    }' > script
    time tmp/main script | tail -n 1

**Right:** about a second. README.md says "Requests that have ended don't slow a run down", and
test/ended.sh holds the program to that under an even longer lease, though with no loss or crash.

**Seen:** 140 s. Half as many requests take 24 s, and a quarter 4.6 s. It takes a long lease to
notice, but the first three runs here all send the same 377,157 messages:

| Script | Took |
|-|-|
| As above | 140 s |
| With `lease 60000` | 13 s |
| With `lease 2000` | 0.9 s |
| With `loss 0%` | 0.7 s |

It also shows with no loss, if the requests end by a crash. With 20,000 rounds of a request, `crash
sync` and `restart sync`, 10 ms apart, it takes 13 s, against 0.3 s with `lease 2000`.

### For the owner to decide
The first four are gaps that NOTES.md names. Timings and delays are the defaults unless given.

1. **Should a process pass on a loan that's no higher than its own priority?** This is NOTES.md's
   open question, and it hurts in both directions.
   - `sync` (priority 5, `lease 2000 renew 500`) waits on a visible tab (9, `lease 120 renew 25`),
     which waits on `disk` (1) over a link with `delay 150`. The disk stays at 1 for the whole run.
     With the tab hidden, it gets 5.
   - That tab waits on `net` (9, `lease 2000 renew 500`), which waits on the disk, and net's first
     message is lost. The disk is low for 505 ms, though the tab renews every 25. NOTES.md says that
     the gap shows only where the tab's lease is too short, and here it isn't.
2. **A late renewal can bring a boost back if the withdrawal was lost.** `a` waits on `b` from 0.
   Its renewal at 100 takes 350 ms, it cancels at 150, and that withdrawal is lost. b's boost
   expires at 400, and returns for 450..500. The same happens with no loss if a tab crashes, is
   hidden while it's down, and restarts, even once b has its newer, lower loan. SPEC.md says "never",
   but you've settled this as "withdrawn once heard". Do you also accept the case with the crash?
3. **A lease that's too short gets no warning.** In the first case of question 1, no loan of the
   tab's ever arrives in time. `--gaps` says only `disk 0..3000 ran 1 due 9 (b delayed)`, and the
   one hint is the closing count of expired loans. That follows the rules that you settled, but
   short leases make it easier to meet.
4. **A boost can dip while its origin waits throughout,** which you've settled too. `a` has two
   requests on `c`, and c has two on `d`, over a link that turns to `delay 1..90` at 50. a cancels
   its first at 50, and c its second at 55. With nothing lost, d fell from 9 to 1 for up to 83 ms
   in 200 seeds.
5. **Should the timeline date a request's end by a reply that came after it was cancelled?** With
   `at 50 cancel r`, whose withdrawal is lost, and `at 200 reply r`, it says "request r ended at 200".
   That's when the receiver knew, but `--gaps` counts from 50.
6. **Should a loan that arrives in the millisecond of its request's reply be listed as refused?**
   With `at 0 request r a -> b` and `at 4 reply r`, the loan that arrives at 5 is listed. With
   `at 5 reply r`, it gives no boost either, and isn't listed.
