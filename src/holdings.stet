// The loans that one process holds. A request that ends unheard leaves its loans here until they
// expire, so there may be very many, and no call visits them all.
import ./index { Index }
import ./loans { Basis, Grant, Loan, Priority, ProcessId, Time }

// Loans are numbered as they arrive, and a renewal keeps the number. Ties go to the lowest.
pub data Holding { issued: Time, expires: Time, number: Int }

// An origin, at one of its priorities.
pub data Lender { origin: ProcessId, priority: Priority }

pub type Holdings {
  pub readonly loans: Map<Loan, Holding> = Map(),
  by_number: Map<Int, Loan> = Map(),
  next_number: Int = 0,

  // Each key ends with a loan's number. A part that's negated puts the highest first.
  by_expiry: Index<(Int, Int)> = Index(),           // expires
  by_strength: Index<(Int, Int, Int)> = Index(),    // -priority, -expires
  by_issue: Index<(Int, Int, Int, Int)> = Index(),  // priority, origin, -issued
  by_origin: Index<(Int, Int, Int)> = Index(),      // origin, priority
  by_request: Index<(Int, Int)> = Index(),          // each request on its path
}

pub fn Holdings.new() -> Holdings { Holdings {} }

pub fn Holdings.issued(self, loan: Loan) -> Time? { @loans.get(loan)?.issued }

// Adds a loan, or renews it.
pub fn Holdings.put(edit self, grant: Grant, expires: Time) {
  loan = grant.loan
  var number = @next_number
  if edit @loans.get(loan) is some(held) {
    number = held.number
    @by_expiry.remove((held.expires, number))
    @by_strength.remove((-loan.priority, -held.expires, number))
    @by_issue.remove((loan.priority, loan.origin.number, -held.issued, number))
    held = Holding { issued: grant.issued, expires, number }
  } else {
    @next_number += 1
    @loans[loan] = Holding { issued: grant.issued, expires, number }
    @by_number[number] = loan
    @by_origin.add((loan.origin.number, loan.priority, number))
    for hop in loan.path { @by_request.add((hop.request.number, number)) }
  }

  @by_expiry.add((expires, number))
  @by_strength.add((-loan.priority, -expires, number))
  @by_issue.add((loan.priority, loan.origin.number, -grant.issued, number))
}

pub fn Holdings.remove(edit self, loan: Loan) {
  held = @loans.swap_remove(loan) else return
  number = held.number
  @by_number.swap_remove(number)
  @by_expiry.remove((held.expires, number))
  @by_strength.remove((-loan.priority, -held.expires, number))
  @by_issue.remove((loan.priority, loan.origin.number, -held.issued, number))
  @by_origin.remove((loan.origin.number, loan.priority, number))
  for hop in loan.path { @by_request.remove((hop.request.number, number)) }
}

fn Holdings.numbered(self, number: Int) -> read Loan {
  @by_number.get(number) else panic("an index has only loans that are held")
}

pub fn Holdings.next_expiry(self) -> Time? { (try @by_expiry.first()).0 }

// One of the loans that have expired by this time.
pub fn Holdings.expired(self, now: Time) -> Loan? {
  (expires, number) = try @by_expiry.first()
  if expires <= now { @numbered(number) } else { none }
}

pub fn Holdings.highest_priority(self) -> Priority? { -(try @by_strength.first()).0 }

// Of the loans with the highest priority, the last to expire.
pub fn Holdings.strongest(self) -> Grant? {
  loan = @numbered((try @by_strength.first()).2)
  Grant { loan, issued: @loans[loan].issued }
}

pub fn Holdings.resting_on(self, basis: Basis) -> List<Loan> {
  var found = List<Loan>()
  match basis {
    :priority_of(origin) => {
      var from = (Int(origin.number), 0, 0)
      while @by_origin.first_from(from) is some(key) and key.0 == origin.number {
        found.push(@numbered(key.2))
        from = (key.0, key.1, key.2 + 1)
      }
    }
    :request(request) => {
      var from = (Int(request.number), 0)
      while @by_request.first_from(from) is some(key) and key.0 == request.number {
        found.push(@numbered(key.1))
        from = (key.0, key.1 + 1)
      }
    }
  }

  found
}

pub fn Holdings.priorities_of(self, origin: ProcessId) -> List<Priority> {
  var found = List<Priority>(), least = 0
  while @by_origin.first_from((origin.number, least, 0)) is some(key) and key.0 == origin.number {
    found.push(key.1)
    least = key.1 + 1
  }

  found
}

pub fn Holdings.lenders_above(self, level: Priority) -> List<Lender> {
  var found = List<Lender>(), from = (level + 1, 0)
  while @by_issue.first_from((from.0, from.1, Int.min_value(), 0)) is some(key) {
    found.push(Lender { origin: ProcessId { number: key.1 }, priority: key.0 })
    from = (key.0, key.1 + 1)
  }

  found
}

// The lender's latest issued loan.
pub fn Holdings.latest(self, lender: Lender) -> Grant? {
  key = try @by_issue.first_from((lender.priority, lender.origin.number, Int.min_value(), 0))
  if key.0 != lender.priority or key.1 != lender.origin.number { return none }
  Grant { loan: @numbered(key.3), issued: -key.2 }
}

// The number of the lender's first loan to arrive.
pub fn Holdings.first_number(self, lender: Lender) -> Int? {
  key = try @by_origin.first_from((lender.origin.number, lender.priority, 0))
  if key.0 == lender.origin.number and key.1 == lender.priority { key.2 } else { none }
}
