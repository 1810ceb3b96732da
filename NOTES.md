# Notes

## Open questions
- **Do the processes share a clock?** The spec doesn't say. They are one browser's processes on one
  machine, so here they all read one monotonic clock. A loan's expiry is then a fixed time, which
  neither a slow channel nor another trip around a circle can move.
- **When is a loan "withdrawn", if the withdrawal is late or lost?** Here it's withdrawn at a process
  from the moment that the process hears so. It hears of a fall in priority with any later loan of
  that origin, unless the origin has crashed since. A request's withdrawal isn't repeated.
  Until it hears, it may take a late renewal, even after the boost had expired. Rule 2 bounds that:
  the loan ends within one lease of the withdrawal. Resending withdrawals would make this rarer, at
  the cost of more messages, but nothing can rule it out on a channel that may lose them all.
- **May a boost dip when one of two paths ends?** Here it may. A process passes on only one path for
  each renewal of an origin. If the withdrawal of that path gets to the far end before the other
  path does, the priority there falls until it arrives, though the origin waited throughout. Passing
  on every path would prevent that, but can take exponentially many messages.
- **Should timings that can't keep a boost up be refused?** Here they're played with no warning. A
  boost is unbroken only if the lease covers the renewal period plus the delays along the path, and
  it never reaches further than one lease of delay. With the defaults, it flickers beyond 60 hops
  and stops at 79.

## Rules that must always hold
1. A process runs at exactly the highest of its own priority and its valid loans.
2. No loan outlives its origin's last renewal by more than one lease, even in a circle of waiters.
3. A late renewal never revives a withdrawn loan, whichever way it comes, and even after a restart.
4. Urgency gets through: once messages have had time to arrive, a process runs at least as high as
   everyone who is waiting on it, directly or through other running processes.
5. Every boost is explained, and truly: the origin that it names had that priority, and each
   request on the path was pending when the loan went through it, though maybe not all at once.

## Other rules
- Only loans and withdrawals cross the lossy channels. Requests and replies happen when the script
  says.
- A withdrawal is never sent again by itself. If it's lost, and no later loan brings it, the loan
  ends by expiring.
- If several withdrawals cover a loan, the report names one of them.
- A loan that expired, but wasn't withdrawn, comes back with the next renewal that arrives.
- A request to a process that's down stays pending, and boosts it again after its restart.
- A reply may follow a cancellation or the waiter's crash. Other impossible events, such as a second
  reply or a request from a process that's down, make the script a mistake.
- A process may wait on itself, which lends nothing.
- A tab that's switched to while it's down restarts at its visible priority.
- Each process acts once in a millisecond, on all that happened in it, and a message takes at least
  one. A span such as `5..155` includes its start but not its end.
- If several loans give the same priority, the timeline names one, and keeps it until it ends.
- A loan that has expired by the time it arrives is only counted, even if it was also withdrawn. Any
  other that's refused is listed.
- A message that arrives while its process is down, or in the millisecond of its restart, is dropped
  without being listed as refused or counted as lost. `--messages` still gives its time of arrival,
  as it does for one that's due after the end.
- A crash that's followed by a restart in the same millisecond shows only if it ends a boost.
- The chart has eight heights, so with more priorities than that, a small boost may not show there.
  Nor does a crash that fills no whole column. The timelines have both.
- If a setting is given twice, the later one counts. A network's delay and loss are two settings.
