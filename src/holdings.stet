// The loans that one process holds. Most are soon renewed or dropped, and it's quickest to search
// those one by one. But a request that ends unheard leaves its loans here until they expire, and
// they can pile up, so a loan that goes unrenewed is moved to a shelf, which is indexed.
import ./loans { Grant, Loan, Priority, ProcessId, Time, Withdrawal }
import ./shelf { HeldLoan, Holding, Shelf }

// Indexing a loan costs about as much as searching it in this many steps.
const steps_between_shelvings = 100

pub type Holdings {
  recent: Map<Loan, Holding> = Map(),
  shelf: Shelf = Shelf(),
  next_number: Size = 0,
  last_shelved: Time = 0,
  steps_since: Int = 0,
}
  claim every loan, _ in @recent { not @shelf.loans.has(loan) }

pub fn Holdings.new() -> Holdings {
  claim every loan: Loan { result.get(loan) is none }

  Holdings {}
}

pub fn Holdings.get(self, loan: Loan) -> Holding? { @recent.get(loan) else @shelf.loans.get(loan) }

pub fn Holdings.issued(self, loan: Loan) -> Time? { @get(loan)?.issued }

// Adds a loan, or renews it.
pub fn Holdings.put(edit self, grant: Grant, expires: Time) {
  claim @get(grant.loan) is some(held) and held.issued == grant.issued and held.expires == expires
  claim every other: Loan { other == grant.loan or @get(other) == (old self).get(other) }

  Grant { loan, issued } = grant
  if edit @recent.get(loan) is some(held) {
    held = Holding { ..held, issued, expires }
    return
  }

  number = @shelf.loans.get(loan)?.number else @next_number
  @next_number += 1
  @shelf.remove(loan)
  @recent[loan] = Holding { issued, expires, number }
}

// Drops the loans that a withdrawal covers, and returns all that rested on its basis. That includes
// a loan that's kept because it was renewed after the withdrawal: the process may have passed on
// only an earlier issue of it, which is covered and has to be taken back.
pub fn Holdings.withdraw(edit self, withdrawal: Withdrawal) -> List<Loan> {
  claim every loan: Loan {
    if (old self).get(loan) is some(held) and loan.rests_on(withdrawal.basis()) {
      result.has(loan) and @get(loan) == if held.issued < withdrawal.at { none } else { held }
    } else {
      @get(loan) == (old self).get(loan)
    }
  }

  basis = withdrawal.basis()
  var resting = @shelf.resting_on(basis)
  for loan, _ in @recent {
    invariant every seen: Loan {
      @get(seen) is none or _rest.has(seen) or not seen.rests_on(basis) or resting.has(seen)
    }

    if loan.rests_on(basis) { resting.push(loan) }
  }

  for index, loan in resting {
    invariant every each: Loan {
      if (old self).get(each) is some(held)
          and resting[..index].has(each)
          and held.issued < withdrawal.at
          and each.rests_on(basis) {
        @get(each) is none
      } else {
        @get(each) == (old self).get(each)
      }
    }

    if @issued(loan) is some(issued) and issued < withdrawal.at and loan.rests_on(basis) {
      @remove(loan)
    }
  }

  resting
}

fn Holdings.remove(edit self, loan: Loan) {
  claim every other: Loan {
    @get(other) == if other == loan { none } else { (old self).get(other) }
  }

  if @recent.swap_remove(loan) is none { @shelf.remove(loan) }
}

// Begins a step. Drops the loans that have expired, and returns them.
pub fn Holdings.advance(edit self, now: Time) -> List<Loan> {
  claim every loan: Loan {
    if (old self).get(loan) is some(held) and held.expires <= now {
      result.has(loan) and @get(loan) is none
    } else {
      @get(loan) == (old self).get(loan)
    }
  }

  var expired = List<Loan>()
  for loan, held in @recent {
    invariant every seen, was in @recent {
      _rest.has(seen) or now < was.expires or expired.has(seen)
    }

    if held.expires <= now { expired.push(loan) }
  }

  if not expired.is_empty() { @recent.retain((_, held) => now < held.expires) }
  while @shelf.next_to_expire() is some(next) and next.holding.expires <= now {
    invariant every _, held in @recent { now < held.expires }
    invariant every each: Loan {
      @get(each) == (old self).get(each)
        or (@get(each) is none
          and expired.has(each)
          and (old self).get(each) is some(held)
          and held.expires <= now)
    }

    loan = copy next.loan
    @shelf.remove(loan)
    expired.push(loan)
  }

  @steps_since += 1
  if @steps_since == steps_between_shelvings { @shelve(now) }
  expired
}

// Moves the loans that haven't been issued since it last did this.
fn Holdings.shelve(edit self, now: Time) {
  claim every loan: Loan { @get(loan) == (old self).get(loan) }

  since = @last_shelved
  for loan, held in @recent {
    invariant every each: Loan {
      if @recent.get(each) is some(was) and was.issued < since and not _rest.has(each) {
        @shelf.loans.get(each) == was
      } else {
        @shelf.loans.get(each) == (old @shelf.loans).get(each)
      }
    }

    if held.issued < since { @shelf.add(loan, held) }
  }

  @recent.retain((_, held) => held.issued >= since)
  @last_shelved = now
  @steps_since = 0
}

pub fn Holdings.next_expiry(self) -> Time? {
  claim result is none or any loan: Loan { @get(loan)?.expires == result }
  claim every loan: Loan {
    if @get(loan) is some(held) { result is some(time) and time <= held.expires }
  }

  var earliest = @shelf.next_to_expire()?.holding.expires
  for _, held in @recent {
    invariant earliest is none or any loan: Loan { @get(loan)?.expires == earliest }
    invariant every seen: Loan {
      if @get(seen) is some(was) and not _rest.has(seen) {
        earliest is some(time) and time <= was.expires
      }
    }

    earliest = min(earliest else held.expires, held.expires)
  }

  earliest
}

// Of the loans with the highest priority, the last to expire.
pub fn Holdings.strongest(self) -> HeldLoan? {
  claim if result is some(best) { @get(best.loan) == best.holding }
  claim every loan: Loan {
    if @get(loan) is some(held) { result is some(best) and best.is_as_strong_as(loan, held) }
  }

  var best = @shelf.strongest()
  for loan, holding in @recent {
    next = HeldLoan { loan, holding }
    if not (best is some(other) and strength(other) > strength(next)) { best = next }
  }

  best
}

fn strength(held: HeldLoan) -> (Int, Int, Int) {
  (held.loan.priority, held.holding.expires, -held.holding.number)
}

pub fn Holdings.origins_above(self, level: Priority) -> Set<ProcessId> {
  claim every loan: Loan {
    @get(loan) is none or loan.priority <= level or result.has(loan.origin)
  }

  var found = @shelf.origins_above(level)
  for loan, _ in @recent {
    if loan.priority > level { found.add(loan.origin) }
  }

  found
}

// Some of these origins' loans, in the order that they arrived. For each priority above `level`
// that an origin has lent, they include the first to arrive and the latest issued.
//
// The latest issued is the one that may be passed on. The first to arrive gives its origin a place
// in the message, which lists origins in the order that their loans came. Without it, that order
// would depend on which loans had been shelved.
pub fn Holdings.leaders(self, origins: Set<ProcessId>, level: Priority) -> List<HeldLoan> {
  from self
  claim every each in result { @get(each.loan) == each.holding }
  claim every loan: Loan {
    if @get(loan) is some(held) and origins.has(loan.origin) and loan.priority > level {
      any each in result { each.leads(loan, held) }
    }
  }

  var found = List<HeldLoan>()
  for origin in origins {
    invariant every loan, held in @shelf.loans {
      if origins.has(loan.origin) and loan.priority > level and not _rest.has(loan.origin) {
        any each in found { each.leads(loan, held) }
      }
    }

    found.append(@shelf.leaders(origin, level))
  }

  for loan, holding in @recent {
    invariant every seen: Loan {
      if @get(seen) is some(held) and origins.has(seen.origin) and seen.priority > level {
        _rest.has(seen) or any each in found { each.leads(seen, held) }
      }
    }

    if loan.priority > level and origins.has(loan.origin) { found.push(HeldLoan { loan, holding }) }
  }

  found.sort_by(each => each.holding.number)
  found
}
