// Picks the loans that a process passes on: the latest of each origin, since passing on every path
// would take exponentially many messages, and only those that are above its own priority.
import ./holdings { Holdings }
import ./index { Index }
import ./loans { Grant, Priority, ProcessId }

// The origins whose loans were too low to pass on, and have to go if the process's own priority
// falls. Each key is a loan's priority, negated, and its origin's number.
pub type Backlog { lenders: Index<(Int, Int)> = Index() }

pub fn Backlog.new() -> Backlog { Backlog {} }

// What's to be passed on, now that these origins' loans have changed.
pub fn Backlog.update(
  edit self,
  held: Holdings,
  origins: Set<ProcessId>,
  own: Priority,
  floor: Priority,
) -> List<Grant> {
  var due = Set<ProcessId>()
  while @lenders.first() is some(key) and -key.0 > own {
    @lenders.remove(key)
    due.add(ProcessId { number: key.1 })
  }

  if due.is_empty() { return @pick(held, origins, own, floor) }
  @pick(held, due.union(origins), own, floor)
}

// The latest loan above `own` of each of these origins. Any that's above `floor`, and that this
// doesn't stand in for, is left for later.
pub fn Backlog.pick(
  edit self,
  held: Holdings,
  origins: Set<ProcessId>,
  own: Priority,
  floor: Priority,
) -> List<Grant> {
  if origins.is_empty() { return [] }
  leaders = held.leaders(origins, floor)
  var latest = Map<ProcessId, Grant>()
  for leader in leaders {
    loan = leader.loan
    issued = leader.holding.issued
    is_latest = not (latest.get(loan.origin) is some(other) and other.issued >= issued)
    if loan.priority > own and is_latest { latest[loan.origin] = Grant { loan, issued } }
  }

  for leader in leaders {
    loan = leader.loan
    is_matched = latest.get(loan.origin) is some(grant)
      and grant.loan.priority >= loan.priority
      and grant.issued >= leader.holding.issued
    if not is_matched { @lenders.add((-loan.priority, loan.origin.number)) }
  }

  latest.values()
}
