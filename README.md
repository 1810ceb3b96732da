# urgency

A browser's visible tab can freeze while it waits on a background process that is itself waiting on
another. This program simulates a cure that needs no central scheduler: each process lends its
priority to those that it's waiting on, and takes it back afterward, over channels that delay and
lose messages. You give it a script of requests, tab switches and crashes. It prints each process's
priority over time, and explains every boost.

## A first run
This script is examples/first.txt. A higher priority is more urgent, and times are in milliseconds.

    # The visible tab waits on net, which waits on the disk. Then the tab gives up.
    tab news hidden 1 visible 9
    process net priority 3
    process disk priority 2
    at 0 switch news
    at 10 request page news -> net
    at 20 request cache net -> disk
    at 40 cancel page
    at 60 end

Build the program, and play the script:

    stet build
    tmp/main examples/first.txt

It prints a chart of all the processes, and then a timeline for each:

    Priorities from 0 to 60 ms (the highest in each 1 ms, × if down)

      news  ████████████████████████████████████████████████████████████
      net   ▄▄▄▄▄▄▄▄▄▄▄▄▄▄▄██████████████████████████████▄▄▄▄▄▄▄▄▄▄▄▄▄▄▄
      disk  ▁▁▁▁▁▁▁▁▁▁▁▁▁▁▁▁▁▁▁▁▁▁▁▁▁█████████████████████████▄▄▄▄▄▄▄▄▄▄

    Timelines (ms, priority, reason)

    news
      0..60  9  its own

    net
       0..15  3  its own
      15..45  9  lent by news, as the visible tab
                   path: news -[page]-> net
                   end:  withdrawn, as request page ended at 40
      45..60  3  its own

    disk
       0..25  2  its own
      25..50  9  lent by news, as the visible tab
                   path: news -[page]-> net -[cache]-> disk
                   end:  withdrawn, as request page ended at 40
      50..60  3  lent by net
                   path: net -[cache]-> disk
                   end:  still held, last issued at 20

    Seed 1: 4 messages sent, 0 lost. 0 loans expired on the way.

The tab's priority of 9 reaches net at 15 and the disk at 25, since each message takes 5 ms. When
the tab gives up at 40, a withdrawal follows the same path. The disk then runs at 3, because net is
still waiting on it.

The other examples show more, and use each of the options:

    tmp/main examples/chain.txt                   # a tab waits on a chain, and is then hidden
    tmp/main examples/circle.txt --seed 5         # a circle of waiters, whose origin crashes
    tmp/main examples/late.txt --messages         # a withdrawal overtakes a renewal
    tmp/main examples/chain.txt --gaps            # where urgency fell short or lingered, and why
    tmp/main examples/circle.txt --seeds 1..1000  # how long that lasts, over many seeds

A script named `-` is read from standard input. `--seed` picks other delays and losses, and
`--messages` lists every message. The exit code is 1 for a mistake in the script, 2 for a bad option
or an unreadable file, and 3 if the output couldn't be written.

## How priority is lent
A *loan* carries the priority of one process, its *origin*, along a *path* of pending requests. It
lasts for a fixed time, the origin's *lease*, so the origin *renews* it for as long as it waits. A
*withdrawal* takes a loan back sooner. A process that a loan lifts above its own priority has a
*boost*. All the processes read one monotonic clock, and each follows these rules:

- **Lend.** A waiter lends its own priority through each pending request, and renews it at its own
  renewal period.
- **Pass on.** It also passes on, at once, the latest loan of each origin that's above its own
  priority, adding a hop to the path, but never to a process that's already on the path.
- **Expire.** A loan lasts for its origin's lease from when it was issued, whoever holds it. Nobody
  else can change that time.
- **Withdraw.** When a request ends or an origin's priority drops, a withdrawal names that cause and
  its time, and follows the loans that rested on it. A process remembers it until all that it covers
  has expired, so a late renewal is refused by whatever path it comes. For the origin's lease after a
  drop in its priority, each of its loans carries the withdrawal too, in case the first was lost or
  slow.
- **Restart.** A restart withdraws all that the process issued before it, just as a drop in priority
  does, but sends nothing by itself. Its loans carry only the latest of its restarts and drops. It
  also refuses loans that were issued before it started, since it may have forgotten their withdrawal.

A loan is *valid* at a process if it has arrived, hasn't expired, isn't covered by a withdrawal that
the process knows of, and isn't older than the process. A process runs at the highest of its own
priority and its valid loans. NOTES.md has the finer points.

Three of these rules have a price:
- A loan that's no higher than a process's own priority isn't passed on, whatever its timings. Those
  further along then depend on that process's own loan, which can cost them both when its lease is
  too short and when it renews slowly.
- The end of a request isn't repeated, so one lost withdrawal can leave a process too high for a
  whole lease.
- A restarted process refuses older loans, so a restart can leave it too low for a whole renewal
  period.

## Scripts
A script has one setting or event on each line. Settings come first, and then events in order of
time. Times are whole milliseconds up to 10^15, and the lowest priority is 0. `#` begins a comment.
LF, CR LF and a lone CR each end one line.

| Line | Meaning |
|-|-|
| `process net priority 3` | Declares a process. |
| `tab news hidden 1 visible 9` | Declares a tab. All tabs start hidden. |
| `lease 400 renew 100` | Sets how long a loan lasts, and how often it's renewed. These are the defaults. |
| `process net priority 3 lease 2000 renew 500` | A process or a tab may end with timings of its own: both, in this order. |
| `network delay 5..20 loss 10%` | Sets each message's delay, and the share that's lost. Either part can be left out. The default is `delay 5 loss 0%`. |
| `seed 7` | The same script and seed always give the same run. The default is 1. |
| `at 0 switch news` | Shows this tab, and hides the one that was visible. |
| `at 10 request page news -> net` | news begins to wait on net. Each request needs a new name. |
| `at 50 reply page` | net answers, and both ends know at once that the request is over. |
| `at 50 cancel page` | news gives up, and net finds out only by a message. |
| `at 60 crash net` | It forgets everything, including its own requests, and tells nobody. |
| `at 70 restart net` | It starts afresh. |
| `at 80 link news -> net delay 250 loss 0%` | Changes one direction of one channel. What's left out is as in `network`. |
| `at 900 end` | Ends the run. Without it, the run ends after the last event by twice the longest lease that any process goes by. |

A process with its own timings goes by them in place of the `lease` line, whether hidden or visible,
and after a restart. The others go by that line, wherever it stands among the settings.

## Measuring the gaps
Loans take time to arrive and to end, so a process isn't always at the priority that it should have.
Its *due* priority, after each millisecond's events, is the highest own priority of itself and
everyone waiting on it, directly or through others. A request is pending until it's replied to or
cancelled, or its waiter crashes. A running process is *low* while it's below its due priority, and
*high* while it's above. One that's down is neither, and no chain of requests leads through it.

`--gaps` replaces the chart, timelines and refusals with each process's gaps, and then the totals.
These are the disk's lines for examples/chain.txt:

    disk 150..155 ran 2 due 9 (cache delayed): news -[page]-> net -[cache]-> disk
    disk 600..610 ran 9 due 3 (news lowered): news -[page]-> net -[cache]-> disk

    disk: low 5 ms, high 10 ms

A gap is a longest low or high span over which the rest of its line stays the same.

**While low,** the path is the shortest chain of pending requests from a process whose own priority
is the due one. Ties go to the chain whose first request is earliest in the script, then its second,
and so on. The cause names its first request whose receiver runs below that priority. It goes by the
last message so far that lent at least that priority through that request, and the latest issued
such loan in it, and has the first word that fits:

| Word | Meaning |
|-|-|
| `unsent` | There's no such message. |
| `lost` | The channel lost it. |
| `delayed` | It hasn't arrived yet. |
| `expired` | The loan has expired. |
| `forgotten` | The receiver restarted after the loan was issued. |
| `withdrawn` | None of those. |

**While high,** the path is the one that the timeline shows. The cause is what first ended its first
request that's no longer pending: `page replied`, `page cancelled`, or `news crashed`, naming the
waiter. If all are pending, it's `news lowered`, naming the origin.

`--seeds A..B` plays every seed from A to B, at most 100,000 of them, and can't be used with
`--seed`, `--gaps` or `--messages`. It prints only a `low` and a `high` line for each process, from
its totals, and then one for `messages sent`:

    disk low: median 73, p95 273, worst 561 (seed 196)

That line is from examples/circle.txt with `--seeds 1..1000`. The median and p95 are the smallest
values that at least 50% and 95% of the runs don't exceed. The seed is the lowest that gives the
worst, so `--gaps --seed 196` shows what happened there.

## What's proved and what's tested
The proofs are about runs that finish. They don't rule out a panic, or running out of memory. They
begin once the script has been read, and stop before the report is put into words.

### The three main rules
These are the rules that SPEC.md asks for.

1. **A process runs at exactly the highest of its own priority and its valid loans.** This is proved
   of each process, for any messages in any order. It's also proved that its timeline records that
   priority. It's only tested that a process starts at the priority that the script gives it, and
   gets the right events and messages.
2. **A circle of waiters can't keep a loan alive.** This is proved of the whole network, for any
   script, delays and losses. Every boost ends within its origin's lease of when the origin last
   issued or renewed the loan.
3. **A late renewal never revives a withdrawn loan.** It's proved that a loan never boosts a process
   again once that process has heard the withdrawal, or if the withdrawal dates from before its
   restart. Until it hears, a late renewal can boost it. It's only tested that a loan from before
   its origin's restart or drop in priority never boosts a process that has had one from after it,
   by any path.

It's only tested that urgency does get through to the end of a chain, as the last list below says.

### The finer points
**These are proved of the whole network,** for any script, delays and losses (src/simulation.stet):
- Every loan that's held or on its way was issued by its origin, which was then running, with that
  priority as its own.
- Each process's lease and renewal period are its own, or else the script's, even after a restart.
- The clock never passes a loan's expiry, or a renewal that's due, without that process acting.
- Each timeline keeps up with its process, and shows it as down while it's down.

**These are proved of each single process,** for any messages in any order (src/ledger.stet and
src/process.stet). Each restart begins afresh, with no memory of what it had heard or lent.
- Its own priority, its pending requests, and the loans and withdrawals that it knows of are exactly
  those that its events and messages gave it. It issues a withdrawal when a request ends, its
  priority falls or it restarts, and at no other time.
- Each loan that it receives is either valid at the end of that millisecond, or refused with a true
  reason. Listing the refusals is only tested.
- Each loan that it sends goes through a pending request, and is either its own priority as of now,
  or a valid loan that it received, with the same origin, priority and time of issue. None goes to a
  process that's on its path.
- After each step it has lent its own priority through every pending request within the last renewal
  period, and at once if that priority changed. It has also passed on the latest loan of each origin
  that's above its own priority. Both leave out a process that's on the loan's path.
- It sends only withdrawals that it knows of. When it learns that a loan is withdrawn, it tells each
  process that it lent it to, unless the loan has expired or was renewed after the withdrawal. This
  leaves out a loan that's dated in the future.
- With each loan it sends that origin's latest restart or drop in priority that it knows of, if
  that was within that origin's lease.

**These are proved of each timeline** (src/timeline.stet):
- Each step records the priority that the process should run at, and leaves the past as it was.
- A boost names a valid loan that the process received, and its latest renewal. When a step ends the
  boost, the reason is true of what the process knew: that renewal had expired or been withdrawn and
  no other was valid, or the loan was still valid but no longer needed.
- Of equal loans, the one that's picked to name a new boost is the last to expire.

**These are proved of the measuring** (src/gaps.stet and src/seeds.stet). The proofs trust what the
gaps are worked out from: the timelines, the due priorities with their chains, and the records of
how each request ended, which loans were sent and when they expire, and who restarted.
- Each millisecond that a process is low or high lies in exactly one gap, and no other does. Gaps
  are in order of time, and two that touch differ in a priority, the cause or the path.
- At every millisecond of a gap, its priorities, path and cause are those that the rules above give.
- The totals count exactly the low and the high milliseconds.
- The median, the p95, the worst and its seed are right for the numbers that were collected.

**These are checked on every call,** with a panic if one fails: time never goes backward, a process
acts at most once in a millisecond, only a process that's down is started, and gaps are only sought
in a run that kept all of its messages.

**These are only tested,** on random scripts that are checked against plain models at every
millisecond. The scripts have five processes, with crashes and with links that fail and recover, and
some have mixed timings.
- Urgency gets through, provided that each lease covers its renewal period plus the delays along the
  path. With a shorter lease it may flicker or never arrive, with no warning. Otherwise it crosses
  every link that's sound or has recovered, once nothing has changed for a renewal period plus the
  delays. Until then a boost may dip, as NOTES.md says. With all links sound, the priorities settle
  to a central scheduler's. Only that last part is tested with mixed timings.
- Each event reaches the right processes, and the channels deliver what they didn't lose. So it's
  only tested that a withdrawal names something that really ended, and that each request on a
  boost's path was pending when the loan went through it.
- Exactly the refused loans are listed, with true reasons, and the totals are right.
- The due priorities and their chains agree with a search of every chain. Each request's end, each
  loan that was sent and each restart are noted rightly. So a whole gap is only tested against the
  script and the messages.
- A process renews no more often than its period calls for.
- The same timings on every process give the same report as on the `lease` line.
- Measuring changes nothing, and `--seeds` collects each run's own totals.

Reading scripts and options, when a run ends, the channels' delays and losses, the chart and the
report's wording are tested on examples.

## Speed
Requests that have ended don't slow a run down, even if their loans are left to expire
(test/ended.sh). The rules force one exception: a new request has to carry a loan of each more
urgent origin that's still held, even one that has crashed unheard. An event costs no time for other
processes' requests (test/pending.sh).

Pending requests do slow a run down. A process passes loans on through each of its own, so the time
can grow with the square of the number that are pending at once, or faster.

| Script | Took |
|-|-|
| A million requests among 100 tabs, 50 at a time | 3.5 s and 340 MB |
| Ten simulated seconds, with 300 requests waiting on net and 300 of net's on the disk, all made at 0 | 2 s |
| Five simulated seconds of 50 processes that all wait on each other | 20 s |
| 100,000 requests of one process, all pending at once and then replied to | 47 s |

Measuring steps from one change to the next, so idle time costs nothing (test/measure.sh). `--gaps`
keeps every message in memory, often 250 bytes each. When a process's chain ends, finding the next
one visits every process that's waiting on it. Each time below is the middle one of three runs.

| Script | Took |
|-|-|
| `--gaps` on ten minutes of 50 tabs and 50,000 requests, 20 at a time | 0.6 s and 65 MB, and about as long without `--gaps` |
| The same, 400 at a time, which sends 5.1 million messages | 13 s and 1.2 GB, or 9 s without `--gaps` |
| `--gaps` on 50,000 urgent requests to a process with 5,000 idle waiters | 8 s, or 0.6 s without `--gaps` |
| `--seeds 0..99999` on examples/circle.txt | 7 s |

## Where things are
The rules that each process follows are in these files of src/:

| File | What it does |
|-|-|
| loans.stet, leases.stet | They define loans and withdrawals, and when a loan expires. |
| ledger.stet | It decides which loans are valid, and so the priority that a process runs at. |
| holdings.stet, shelf.stet | They keep the valid loans, drop those that end, and find the strongest. |
| process.stet | It handles one millisecond's events and messages, and issues withdrawals. |
| lending.stet | It works out what a step has to send. Its first comment explains how. |
| passing.stet | It chooses the borrowed loans that are passed on. |
| wait.stet | It renews, passes on and takes back the loans of one request. |

simulation.stet plays a script on those processes, and timeline.stet records their priorities.
gaps.stet and seeds.stet do the measuring.

A module's tests are beside it. audit.tests checks NOTES.md's rules on the random scripts of
generators.tests, against the plain models of models.tests. The tests in src/cases/ check what the
command prints, and the scripts in test/ time it on large inputs. To check a change, run
`stet prove --thorough` and then `stet test --thorough --scripts`.
