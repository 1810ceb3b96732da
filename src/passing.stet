// Chooses the loans that a process passes on: the latest of each origin, since passing on every
// path would take exponentially many messages, and only those that are above its own priority.
import ./holdings { Holdings }
import ./index { Index }
import ./loans { Grant, Loan, Priority, ProcessId, Time }

// The origins whose loans were too low to pass on, and have to go if the process's own priority
// falls.
pub type Backlog { lenders: Index<Lender> = Index() }

// A loan's priority, negated so that the highest comes first, and its origin's number.
data Lender { minus_priority: Int, origin: Int }

Lender is Ordered

fn lender_of(loan: Loan) -> Lender {
  Lender { minus_priority: -loan.priority, origin: loan.origin.number }
}

pub fn Backlog.new() -> Backlog { Backlog {} }

pub spec fn Backlog.has(self, loan: Loan) -> Bool { @lenders.has(lender_of(loan)) }

// Says that one of the grants has the loan's origin, is at least this high, and was issued no
// earlier.
pub spec fn stands_in(grants: [Grant], loan: Loan, issued: Time, least: Int) -> Bool {
  any grant in grants {
    grant.loan.origin == loan.origin and grant.loan.priority >= least and grant.issued >= issued
  }
}

// The loans to pass on through a request that's up to date: those of the origins that have changed,
// and those in the backlog that are now above the process's own priority. It's inline as nearly
// every step calls it.
pub inline fn changed_loans_to_pass_on(
  edit backlog: Backlog,
  held: Holdings,
  origins: Set<ProcessId>,
  own: Priority,
  floor: Priority,
) -> List<Grant> {
  claim every grant in result { held.issued(grant.loan) == grant.issued }
  claim every grant in result { grant.loan.priority > own }
  claim every loan: Loan {
    if held.issued(loan) is some(issued)
        and loan.priority > floor
        and (origins.has(loan.origin) or (old backlog).has(loan)) {
      (loan.priority <= own or stands_in(result, loan, issued, own + 1))
        and (backlog.has(loan) or stands_in(result, loan, issued, loan.priority))
    }
  }

  var due = Set<ProcessId>()
  while backlog.lenders.first() is some(key) and -key.minus_priority > own {
    invariant every loan: Loan {
      not (old backlog).has(loan) or backlog.has(loan) or due.has(loan.origin)
    }

    backlog.lenders.remove(key)
    due.add(ProcessId { number: key.origin })
  }

  if due.is_empty() {
    return choose_latest(edit backlog, held, origins, own, floor)
  }

  choose_latest(edit backlog, held, due.union(origins), own, floor)
}

// The loans to pass on through a request that may have missed any of them.
pub fn all_loans_to_pass_on(
  edit backlog: Backlog,
  held: Holdings,
  own: Priority,
  floor: Priority,
) -> List<Grant> {
  choose_latest(edit backlog, held, held.origins_above(own), own, floor)
}

// The latest loan above `own` of each of these origins. Any that's above `floor`, and that this
// doesn't stand in for, goes into the backlog.
fn choose_latest(
  edit backlog: Backlog,
  held: Holdings,
  origins: Set<ProcessId>,
  own: Priority,
  floor: Priority,
) -> List<Grant> {
  claim every loan: Loan { not (old backlog).has(loan) or backlog.has(loan) }
  claim every grant in result { held.issued(grant.loan) == grant.issued }
  claim every grant in result { grant.loan.priority > own }
  claim every loan: Loan {
    if held.issued(loan) is some(issued) and loan.priority > floor and origins.has(loan.origin) {
      (loan.priority <= own or stands_in(result, loan, issued, own + 1))
        and (backlog.has(loan) or stands_in(result, loan, issued, loan.priority))
    }
  }

  if origins.is_empty() { return [] }
  leaders = held.leaders(origins, floor)
  var latest = Map<ProcessId, Grant>()
  for index, leader in leaders {
    invariant every origin, grant in latest {
      grant.loan.origin == origin
        and grant.loan.priority > own
        and held.issued(grant.loan) == grant.issued
    }

    invariant every seen in leaders[..index] {
      seen.loan.priority <= own
        or (latest.get(seen.loan.origin) is some(grant) and grant.issued >= seen.holding.issued)
    }

    loan = leader.loan
    issued = leader.holding.issued
    is_latest = not (latest.get(loan.origin) is some(other) and other.issued >= issued)
    if loan.priority > own and is_latest { latest[loan.origin] = Grant { loan, issued } }
  }

  for index, leader in leaders {
    invariant every each: Loan { not (old backlog).has(each) or backlog.has(each) }
    invariant every seen in leaders[..index] {
      backlog.has(seen.loan)
        or (latest.get(seen.loan.origin) is some(grant)
          and grant.loan.priority >= seen.loan.priority
          and grant.issued >= seen.holding.issued)
    }

    loan = leader.loan
    is_matched = latest.get(loan.origin) is some(grant)
      and grant.loan.priority >= loan.priority
      and grant.issued >= leader.holding.issued
    if not is_matched { backlog.lenders.add(lender_of(loan)) }
  }

  latest.values()
}
