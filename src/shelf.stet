// Loans that are indexed in every way that a process asks for them, so that no call visits them
// all.
import ./index { Index }
import ./loans { Basis, Loan, Priority, ProcessId, Time }

// Loans are numbered as they arrive, and a renewal keeps the number. Ties go to the lowest.
pub data Holding { issued: Time, expires: Time, number: Size }

pub data HeldLoan { loan: read Loan, holding: Holding }

pub type Shelf {
  pub readonly loans: Map<Loan, Holding> = Map(),
  by_number: Map<Int, Loan> = Map(),

  // Each key ends with a loan's number. A part that's negated puts the highest first.
  by_expiry: Index<(Int, Int)> = Index(),           // expires
  by_strength: Index<(Int, Int, Int)> = Index(),    // -priority, -expires
  by_issue: Index<(Int, Int, Int, Int)> = Index(),  // priority, origin, -issued
  by_origin: Index<(Int, Int, Int)> = Index(),      // origin, priority
  by_request: Index<(Int, Int)> = Index(),          // each request on its path
}
  // Each loan is in every index.
  claim every loan, held in @loans {
    @by_number.get(held.number) == loan
      and @by_expiry.has((held.expires, held.number))
      and @by_strength.has((-loan.priority, -held.expires, held.number))
      and @by_issue.has((loan.priority, loan.origin.number, -held.issued, held.number))
      and @by_origin.has((loan.origin.number, loan.priority, held.number))
      and every hop in loan.path { @by_request.has((hop.request.number, held.number)) }
  }

  // A key that's taken for the best of its kind is true of its loan.
  claim every key: (Int, Int) {
    if @by_expiry.has(key) {
      @by_number.get(key.1) is some(loan)
        and @loans.get(loan) is some(held)
        and key == (held.expires, held.number)
    }
  }

  claim every key: (Int, Int, Int) {
    if @by_strength.has(key) {
      @by_number.get(key.2) is some(loan)
        and @loans.get(loan) is some(held)
        and key == (-loan.priority, -held.expires, held.number)
    }
  }

  claim every key: (Int, Int, Int, Int) {
    if @by_issue.has(key) {
      @by_number.get(key.3) is some(loan)
        and @loans.get(loan) is some(held)
        and key == (loan.priority, loan.origin.number, -held.issued, held.number)
    }
  }

pub spec fn HeldLoan.is_as_strong_as(self, loan: Loan, held: Holding) -> Bool {
  @loan.priority > loan.priority
    or (@loan.priority == loan.priority and @holding.expires >= held.expires)
}

// Says that it has the loan's origin and priority, and was issued no earlier.
pub spec fn HeldLoan.leads(self, loan: Loan, held: Holding) -> Bool {
  @loan.origin == loan.origin and @loan.priority == loan.priority and @holding.issued >= held.issued
}

pub fn Shelf.new() -> Shelf {
  claim result.loans.size == 0

  Shelf {}
}

pub fn Shelf.add(edit self, loan: Loan, held: Holding) {
  require not @loans.has(loan) and not @by_number.has(held.number)
  claim every other: Loan {
    @loans.get(other) == if other == loan { held } else { (old @loans).get(other) }
  }

  number = held.number
  @loans[loan] = held
  @by_number[number] = loan
  @by_expiry.add((held.expires, number))
  @by_strength.add((-loan.priority, -held.expires, number))
  @by_issue.add((loan.priority, loan.origin.number, -held.issued, number))
  @by_origin.add((loan.origin.number, loan.priority, number))
  for hop in loan.path { @by_request.add((hop.request.number, number)) }
}

pub fn Shelf.remove(edit self, loan: Loan) {
  claim every other: Loan {
    @loans.get(other) == if other == loan { none } else { (old @loans).get(other) }
  }

  held = @loans.swap_remove(loan) else return
  number = held.number
  @by_number.swap_remove(number)
  @by_expiry.remove((held.expires, number))
  @by_strength.remove((-loan.priority, -held.expires, number))
  @by_issue.remove((loan.priority, loan.origin.number, -held.issued, number))
  @by_origin.remove((loan.origin.number, loan.priority, number))
  for hop in loan.path { @by_request.remove((hop.request.number, number)) }
}

fn Shelf.numbered(self, number: Int) -> HeldLoan {
  loan = @by_number.get(number) else panic("an index has only loans that are on the shelf")
  HeldLoan { loan, holding: @loans[loan] }
}

pub fn Shelf.next_to_expire(self) -> HeldLoan? {
  claim if result is some(next) { @loans.get(next.loan) == next.holding }
  claim every _, held in @loans {
    result is some(next) and next.holding.expires <= held.expires
  }

  @numbered((try @by_expiry.first()).1)
}

// Of the loans with the highest priority, the last to expire.
pub fn Shelf.strongest(self) -> HeldLoan? {
  claim if result is some(best) { @loans.get(best.loan) == best.holding }
  claim every loan, held in @loans { result is some(best) and best.is_as_strong_as(loan, held) }

  @numbered((try @by_strength.first()).2)
}

pub fn Shelf.resting_on(self, basis: Basis) -> List<Loan> {
  claim every loan, _ in @loans { not loan.rests_on(basis) or result.has(loan) }

  var found = List<Loan>()
  match basis {
    :priority_of(origin) => {
      var from = (Int(origin.number), 0, 0)
      while @by_origin.first_from(from) is some(key) and key.0 == origin.number {
        invariant from.0 == origin.number and every loan, held in @loans {
          loan.origin != origin
            or found.has(loan)
            or loan.priority > from.1
            or (loan.priority == from.1 and held.number >= from.2)
        }

        found.push(@numbered(key.2).loan)
        from = (key.0, key.1, key.2 + 1)
      }
    }
    :request(request) => {
      var from = (Int(request.number), 0)
      while @by_request.first_from(from) is some(key) and key.0 == request.number {
        invariant from.0 == request.number and every loan, held in @loans {
          not loan.rests_on(basis) or found.has(loan) or held.number >= from.1
        }

        found.push(@numbered(key.1).loan)
        from = (key.0, key.1 + 1)
      }
    }
  }

  found
}

// For each of the origin's priorities above `level`, the first loan to arrive and the latest
// issued.
pub fn Shelf.leaders(self, origin: ProcessId, level: Priority) -> List<HeldLoan> {
  claim every each in result { @loans.get(each.loan) == each.holding }
  claim every loan, held in @loans {
    loan.origin != origin or loan.priority <= level or any each in result { each.leads(loan, held) }
  }

  var found = List<HeldLoan>(), least = level + 1
  while @by_origin.first_from((origin.number, least, 0)) is some(first)
      and first.0 == origin.number {
    invariant every loan, held in @loans {
      loan.origin != origin
        or loan.priority <= level
        or loan.priority >= least
        or any each in found { each.leads(loan, held) }
    }

    latest = @by_issue.first_from((first.1, origin.number, Int.min_value(), 0))
      else panic("each loan is in every index")
    found.push(@numbered(first.2))
    found.push(@numbered(latest.3))
    least = first.1 + 1
  }

  found
}

pub fn Shelf.origins_above(self, level: Priority) -> Set<ProcessId> {
  claim every loan, _ in @loans { loan.priority <= level or result.has(loan.origin) }

  var found = Set<ProcessId>(), from = (level + 1, 0)
  while @by_issue.first_from((from.0, from.1, Int.min_value(), 0)) is some(key) {
    invariant every loan, _ in @loans {
      loan.priority <= level
        or found.has(loan.origin)
        or loan.priority > from.0
        or (loan.priority == from.0 and loan.origin.number >= from.1)
    }

    found.add(ProcessId { number: key.1 })
    from = (key.0, key.1 + 1)
  }

  found
}
