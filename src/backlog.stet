// Picks the loans that a process passes on: the latest of each origin, since passing on every path
// would take exponentially many messages, and only those that are above its own priority.
import ./holdings { Holdings, Lender }
import ./index { Index }
import ./loans { Grant, Priority, ProcessId }

// The lenders whose latest loan may have changed since it was passed on, by negated priority and
// origin. One that's no higher than the process stays here until the process's own priority falls.
pub type Backlog { lenders: Index<(Int, Int)> = Index() }

pub fn Backlog.new() -> Backlog { Backlog {} }

// Notes the origins whose loans have changed, and returns what's now to be passed on.
pub fn Backlog.update(
  edit self,
  held: Holdings,
  changed: Set<ProcessId>,
  own: Priority,
) -> List<Grant> {
  for origin in changed {
    for priority in held.priorities_of(origin) { @lenders.add((-priority, origin.number)) }
  }

  var due = List<Lender>()
  while @lenders.first() is some(key) and -key.0 > own {
    @lenders.remove(key)
    due.push(Lender { origin: ProcessId { number: key.1 }, priority: -key.0 })
  }

  latest_of_each(held, due)
}

// What's to be passed on through a request that has had nothing yet.
pub fn all_above(held: Holdings, own: Priority) -> List<Grant> {
  latest_of_each(held, held.lenders_above(own))
}

// They're sent in the order that the lenders' first loans arrived.
fn latest_of_each(held: Holdings, lenders: [Lender]) -> List<Grant> {
  var numbered = lenders.filter_map(lender => (try held.first_number(lender), lender))
  numbered.sort_by(each => each.0)
  numbered.filter_map(each => latest_from(held, each.1))
}

// The origin's latest loan that's at least as high as this lender.
fn latest_from(held: Holdings, lender: Lender) -> Grant? {
  var latest: Grant? = none
  for priority in held.priorities_of(lender.origin) {
    if priority < lender.priority { continue }
    grant = held.latest(Lender { ..lender, priority }) else panic("it has lent at that priority")
    if not (latest is some(other) and other.issued >= grant.issued) { latest = grant }
  }

  latest
}
