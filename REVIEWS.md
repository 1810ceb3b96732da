# Reviews

## 2027-01-06, of b68acc0
I found one bug, which is about speed, and no wrong priority, gap or total.

**Tried,** all on the built program:
- 2,500 random scripts with mixed timings, crashes, bad links and many events in one millisecond,
  against a model written outside the project. Given the messages, it checked each millisecond's
  priority and path, the renewal times, every gap, the totals and the number of refusals. It also
  checked that equal timings give the `lease` line's report. All agreed, apart from question 6.
- `--seeds` against 41 single runs, and the 60 and 79 hops that NOTES.md gives.
- The largest times, priorities and seeds; empty, doubled and unfinished scripts; CR LF, bad UTF-8
  and odd names; misshapen timings; a folder, a full disk, and the report piped back in.
- For speed: 10,000 different priorities, a burst of 50,000 waiters, and long leases with replies,
  cancellations, losses and crashes.

### Bug: ended requests slow a run down, given a long lease and some loss
This is ten simulated minutes of 100,000 requests, with never more than two pending:

    awk 'BEGIN {
      print "network loss 10%\nprocess sync priority 5 lease 600000 renew 500"
      print "process net priority 3\nprocess disk priority 1\nat 0 request cache net -> disk"
      for (i = 0; i < 100000; i++) print "at " i*6 " request r" i " sync -> net\nat " i*6+4 " cancel r" i
      print "at 601000 end"
    }' > script
    time tmp/main script | tail -n 1

**Right:** about a second. README.md says "Requests that have ended don't slow a run down", and
test/ended.sh holds the program to that under an even longer lease, though with no loss or crash.

**Seen:** 140 s. Half as many requests take 24 s, and a quarter 4.6 s. It takes a long lease to
notice, but the first three runs here all send the same 377,157 messages:

| Script | Took |
|-|-|
| As above | 140 s |
| With `lease 60000` | 13 s |
| With `lease 2000` | 0.9 s |
| With `loss 0%` | 0.7 s |

It also shows with no loss, if the requests end by a crash. With 20,000 rounds of a request, `crash
sync` and `restart sync`, 10 ms apart, it takes 13 s, against 0.3 s with `lease 2000`.

### For the owner to decide
The first four are gaps that NOTES.md names. Timings and delays are the defaults unless given.

1. **Should a process pass on a loan that's no higher than its own priority?** This is NOTES.md's
   open question, and it hurts in both directions.
   - `sync` (priority 5, `lease 2000 renew 500`) waits on a visible tab (9, `lease 120 renew 25`),
     which waits on `disk` (1) over a link with `delay 150`. The disk stays at 1 for the whole run.
     With the tab hidden, it gets 5.
   - That tab waits on `net` (9, `lease 2000 renew 500`), which waits on the disk, and net's first
     message is lost. The disk is low for 505 ms, though the tab renews every 25. NOTES.md says that
     the gap shows only where the tab's lease is too short, and here it isn't.
2. **A late renewal can bring a boost back if the withdrawal was lost.** `a` waits on `b` from 0.
   Its renewal at 100 takes 350 ms, it cancels at 150, and that withdrawal is lost. b's boost
   expires at 400, and returns for 450..500. The same happens with no loss if a tab crashes, is
   hidden while it's down, and restarts, even once b has its newer, lower loan. SPEC.md says "never",
   but you've settled this as "withdrawn once heard". Do you also accept the case with the crash?
3. **A lease that's too short gets no warning.** In the first case of question 1, no loan of the
   tab's ever arrives in time. `--gaps` says only `disk 0..3000 ran 1 due 9 (b delayed)`, and the
   one hint is the closing count of expired loans. That follows the rules that you settled, but
   short leases make it easier to meet.
4. **A boost can dip while its origin waits throughout,** which you've settled too. `a` has two
   requests on `c`, and c has two on `d`, over a link that turns to `delay 1..90` at 50. a cancels
   its first at 50, and c its second at 55. With nothing lost, d fell from 9 to 1 for up to 83 ms
   in 200 seeds.
5. **Should the timeline date a request's end by a reply that came after it was cancelled?** With
   `at 50 cancel r`, whose withdrawal is lost, and `at 200 reply r`, it says "request r ended at 200".
   That's when the receiver knew, but `--gaps` counts from 50.
6. **Should a loan that arrives in the millisecond of its request's reply be listed as refused?**
   With `at 0 request r a -> b` and `at 4 reply r`, the loan that arrives at 5 is listed. With
   `at 5 reply r`, it gives no boost either, and isn't listed.

## 2027-01-06, of 75df52d
I found no new bug. The code is the same as in the review above, so its bug is still open.

**Tried,** all on the built program, looking where that review didn't:
- What the processes send, which it took as given. In 3,000 random scripts of up to 12 processes
  with mixed timings, an outside model checked 5.2 million messages. Each loan and withdrawal was
  one that the sender could send, none of the loans was sent twice, and each origin's latest was
  passed on at once. Where each lease covered its renewal period plus the delays, urgency
  crossed every sound or recovered link. With no faults, no boost outlasted the delays.
- The ticket's promise about scripts with no timings of their own, against a build of 6eb7693.
  2,000 random scripts gave the same text under `--messages`, `--gaps` and `--seeds`. Seven timed
  runs, each the best of five, were from 11% faster to 3% (0.02 s) slower.
- The channels. Over 200,000 messages for each of four settings, the losses matched their rate, and
  the delays were even over their range, up to 10^15.
- The three examples cut short at every byte, and 6,000 copies with words or lines changed. Each
  gave a report, or else a mistake with its line number.
- Scripts reached through links, `/dev/stdin` and a slow pipe; odd file names; repeated and
  misshapen options; wide and joined letters in names; and a tab that's more urgent when hidden.
- For speed: ordinary work after a burst has ended, crashes among many pending requests, and tab
  switches above a circle of 1,000. An hour of 50 tabs and 300,000 requests, with the ticket's
  timings and 10% loss, took 6 s under `--gaps`.

### For the owner to decide
All of these follow README.md and NOTES.md. The first two have `sync` (priority 5, `lease 60000
renew 20000`), `net` (3) and `disk` (1), and begin with `at 0 request a sync -> net`.

1. **Should the end of a request be repeated, as a fall in priority is?** net waits on the disk from
   0. It replies to `a` at 50, and its link to the disk loses that one millisecond's message. The
   disk is then high for 50..60000, though it hears from net every 100 ms, and net knows.
2. **Should a restart cost a whole renewal period, even for a request that's made after it?** The
   disk crashes at 10 and restarts at 20, and net begins to wait on it at 1000. Nothing is lost or
   withdrawn, but the disk is low for 1000..20010, as sync's loan was issued before the restart.
3. **Should the totals count messages that reach a process while it's down?** If `b` is down from 0
   to the end at 250, and `a` waits on it, they say "3 messages sent, 0 lost", and `--messages` says
   that each arrives. None was delivered.
4. **Are these slow cases acceptable?** None is of a size that I'd expect of a browser.
   - 100,000 pairs of processes each have a request from 0, and every waiter crashes at 10. That
     takes 46 s, against 2 s if they cancel. A typo on the last line takes 45 s to be reported.
     test/large.sh had this shape, with half as many pairs, until c624db0.
   - 50,000 short requests go to a process with 5,000 idle waiters. That takes 22 s for 110,000
     messages if the waiters have `lease 600000 renew 300000`, and 0.4 s once their loans have expired.
   - A process that waits only on itself sends nothing, but takes 20 s to reach `at 10000000000 end`.
