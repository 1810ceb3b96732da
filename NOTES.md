# Notes

## Open questions
None.

## Rules that must always hold
1. A process runs at exactly the highest of its own priority and its valid loans.
2. No loan outlives its origin's last renewal by more than that origin's lease, whoever holds it, and
   even in a circle of waiters.
3. A late renewal never revives a withdrawn loan, whichever way it comes, and even after a restart.
   Once a process has had a loan that its origin issued after a restart or a fall in priority, no loan
   from before that ever boosts it, by any path.
4. Urgency gets through: once messages have had time to arrive, a process runs at least as high as
   everyone who is waiting on it, directly or through other running processes.
5. Every boost is explained, and truly: the origin that it names had that priority, and each
   request on the path was pending when the loan went through it, though maybe not all at once.
6. Each millisecond that a process is low or high lies in exactly one gap, with a true path and
   cause, and no other millisecond does.
7. Measuring changes nothing: a seed gives the same run with or without `--gaps` or `--seeds`,
   whichever seeds came before. A run without them does none of their work.
8. The time that measuring takes grows with events and messages, and not with milliseconds.
9. Giving every process the same timings gives the same report as setting them on the `lease` line.
10. Every unexpired loan that a process receives is either valid in that millisecond or listed as
    refused, whatever the order of what happened in it.
11. Requests that have ended don't slow a run down, however they ended. The one exception is that a
    new request has to carry a loan of each more urgent origin that's still held, even one that has
    crashed unheard.

## Other rules
These are the ones that neither SPEC.md nor README.md gives.

### Loans
- **A loan is withdrawn at a process once that process hears so.** No withdrawal is sent again by
  itself, though a fall in priority or a restart comes with the origin's later loans. While the
  withdrawal is late or lost, the process keeps the loan, and may take a late renewal even after the
  boost had expired. Rule 2 bounds that: the loan ends within its origin's lease of the withdrawal.
- A loan that expired, but wasn't withdrawn, comes back with the next renewal that arrives.
- **A boost may dip.** A process passes on only one path for each renewal of an origin. If the
  withdrawal of that path gets to the far end before another path does, the priority there falls
  until it arrives, though the origin waited throughout.
- A boost never reaches further than its origin's lease of delay. With the default timings, it
  flickers beyond 60 hops and stops at 79.
- Every process knows each origin's lease, even after a restart. It remembers a withdrawal for the
  longest of them, since a late loan could be anyone's.

### Scripts and runs
- Each process acts once in a millisecond, on all that happened in it, and a message takes at least
  one. Only loans and withdrawals cross the channels. Requests and replies happen when the script says.
- A request to a process that's down stays pending, and boosts it again after its restart.
- A tab that's switched to while it's down restarts at its visible priority.
- A process may wait on itself, which lends nothing.
- A reply may follow a cancellation or the waiter's crash. Other impossible events, such as a second
  reply or a request from a process that's down, make the script a mistake.
- If a setting is given twice, the later one counts. A network's delay and loss are two settings.
- The ends of a `--seeds` range are plain digits, with no sign. Like any seed, they're below 2^63.

### The report
- A span such as `5..155` includes its start but not its end.
- If several loans give the same priority, the timeline names the one that will expire last, and
  keeps it until it ends.
- If several withdrawals cover a loan, the report names one of them. It dates a request's end by what
  that process knew, even if the request was cancelled earlier.
- A loan that has expired by the time it arrives is only counted, even if it was also withdrawn.
- A message that arrives while its process is down, or in the millisecond of its restart, is dropped
  without being listed as refused or counted as lost. `--messages` still gives its time of arrival,
  as it does for one that's due after the end.
- A crash that's followed by a restart in the same millisecond shows only if it ends a boost.
- The chart has eight heights, so with more priorities than that, a small boost may not show there.
  Nor does a crash that fills no whole column. The timelines have both.

### Gaps
- A message lends through a request if it goes from that request's waiter to its receiver, with a
  loan whose path ends in that request. What the receiver passes on doesn't count. If its latest
  issued loans tie, the cause goes by the one that expires last.
- A loan is issued after its millisecond's events, so a restart in that millisecond doesn't make it
  `forgotten`. One that arrived while its receiver was down is `forgotten`, until it has expired.
- If several events end a request in one millisecond, the cause is the first of them in the script.
- A gap that's still open when the run ends is cut off there.
