# Notes

## Open questions
- **Do the processes share a clock?** The spec doesn't say. They are one browser's processes on one
  machine, so here they all read one monotonic clock. A loan's expiry is then a fixed time, which
  neither a slow channel nor another trip around a circle can move.
- **When is a loan "withdrawn", if the withdrawal is late or lost?** Here it's withdrawn at a process
  from the moment that the process hears so. Until then the process can't tell a late renewal from
  a good one, and may take it. Rule 2 bounds that: the loan ends within one lease of the withdrawal.

## Rules that must always hold
1. A process runs at exactly the highest of its own priority and its valid loans.
2. No loan outlives its origin's last renewal by more than one lease, even in a circle of waiters.
3. A late renewal never revives a withdrawn loan, whichever way it comes, and even after a restart.
4. Urgency gets through: if messages arrive in time, a process runs at least as high as everyone who
   is waiting on it, however indirectly.
5. Every boost is explained, and truly: the origin that it names had that priority, and the path
   that it names was a chain of pending requests.
