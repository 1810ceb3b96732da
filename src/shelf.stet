// Loans that are indexed in every way that a process asks for them, so that no call visits them
// all.
import ./index { Index }
import ./loans { Basis, Hop, Loan, Priority, ProcessId, Time }

// Loans are numbered as they arrive, and a renewal keeps the number. Ties go to the lowest.
pub data Holding { issued: Time, expires: Time, number: Size }

pub data HeldLoan { loan: read Loan, holding: Holding }

// The keys of the indexes. Each is ordered by its fields in turn, and ends with its loan's number.
// A field that's `minus` a value puts the highest value first.
data ExpiryKey { expires: Int, number: Int }
data StrengthKey { minus_priority: Int, minus_expires: Int, number: Int }
data IssueKey { priority: Int, origin: Int, minus_issued: Int, number: Int }
data OriginKey { origin: Int, priority: Int, number: Int }
data RequestKey { request: Int, number: Int }

ExpiryKey is Ordered
StrengthKey is Ordered
IssueKey is Ordered
OriginKey is Ordered
RequestKey is Ordered

fn expiry_key(held: Holding) -> ExpiryKey {
  ExpiryKey { expires: held.expires, number: held.number }
}

fn strength_key(loan: Loan, held: Holding) -> StrengthKey {
  StrengthKey { minus_priority: -loan.priority, minus_expires: -held.expires, number: held.number }
}

fn issue_key(loan: Loan, held: Holding) -> IssueKey {
  IssueKey {
    priority: loan.priority,
    origin: loan.origin.number,
    minus_issued: -held.issued,
    number: held.number,
  }
}

fn origin_key(loan: Loan, held: Holding) -> OriginKey {
  OriginKey { origin: loan.origin.number, priority: loan.priority, number: held.number }
}

fn request_key(hop: Hop, held: Holding) -> RequestKey {
  RequestKey { request: hop.request.number, number: held.number }
}

// No loan with this priority and origin has a lower key.
fn lowest_issue_key(priority: Int, origin: Int) -> IssueKey {
  IssueKey { priority, origin, minus_issued: Int.min_value(), number: 0 }
}

pub type Shelf {
  pub readonly loans: Map<Loan, Holding> = Map(),
  by_number: Map<Int, Loan> = Map(),
  by_expiry: Index<ExpiryKey> = Index(),
  by_strength: Index<StrengthKey> = Index(),
  by_issue: Index<IssueKey> = Index(),
  by_origin: Index<OriginKey> = Index(),
  by_request: Index<RequestKey> = Index(),  // A loan has a key for each request on its path.
}
  // Each loan is in every index.
  claim every loan, held in @loans {
    @by_number.get(held.number) == loan
      and @by_expiry.has(expiry_key(held))
      and @by_strength.has(strength_key(loan, held))
      and @by_issue.has(issue_key(loan, held))
      and @by_origin.has(origin_key(loan, held))
      and every hop in loan.path { @by_request.has(request_key(hop, held)) }
  }

  // A key that's taken for the best of its kind is true of its loan.
  claim every key: ExpiryKey {
    if @by_expiry.has(key) {
      @by_number.get(key.number) is some(loan)
        and @loans.get(loan) is some(held)
        and key == expiry_key(held)
    }
  }

  claim every key: StrengthKey {
    if @by_strength.has(key) {
      @by_number.get(key.number) is some(loan)
        and @loans.get(loan) is some(held)
        and key == strength_key(loan, held)
    }
  }

  claim every key: IssueKey {
    if @by_issue.has(key) {
      @by_number.get(key.number) is some(loan)
        and @loans.get(loan) is some(held)
        and key == issue_key(loan, held)
    }
  }

pub spec fn HeldLoan.is_as_strong_as(self, loan: Loan, held: Holding) -> Bool {
  @loan.priority > loan.priority
    or (@loan.priority == loan.priority and @holding.expires >= held.expires)
}

// Says that it has the loan's origin and priority, and was issued no earlier.
pub spec fn HeldLoan.leads(self, loan: Loan, held: Holding) -> Bool {
  @loan.origin == loan.origin and @loan.priority == loan.priority and @holding.issued >= held.issued
}

pub fn Shelf.new() -> Shelf {
  claim result.loans.size == 0

  Shelf {}
}

pub fn Shelf.add(edit self, loan: Loan, held: Holding) {
  require not @loans.has(loan) and not @by_number.has(held.number)
  claim every other: Loan {
    @loans.get(other) == if other == loan { held } else { (old @loans).get(other) }
  }

  @loans[loan] = held
  @by_number[held.number] = loan
  @by_expiry.add(expiry_key(held))
  @by_strength.add(strength_key(loan, held))
  @by_issue.add(issue_key(loan, held))
  @by_origin.add(origin_key(loan, held))
  for index, hop in loan.path {
    invariant every key: RequestKey { not (old @by_request).has(key) or @by_request.has(key) }
    invariant every done in loan.path[..index] { @by_request.has(request_key(done, held)) }

    @by_request.add(request_key(hop, held))
  }
}

pub fn Shelf.remove(edit self, loan: Loan) {
  claim every other: Loan {
    @loans.get(other) == if other == loan { none } else { (old @loans).get(other) }
  }

  held = @loans.swap_remove(loan) else return
  @by_number.swap_remove(held.number)
  @by_expiry.remove(expiry_key(held))
  @by_strength.remove(strength_key(loan, held))
  @by_issue.remove(issue_key(loan, held))
  @by_origin.remove(origin_key(loan, held))
  for hop in loan.path { @by_request.remove(request_key(hop, held)) }
}

fn Shelf.numbered(self, number: Int) -> HeldLoan {
  loan = @by_number.get(number) else panic("an index has only loans that are on the shelf")
  HeldLoan { loan, holding: @loans[loan] }
}

pub fn Shelf.next_to_expire(self) -> HeldLoan? {
  claim if result is some(next) { @loans.get(next.loan) == next.holding }
  claim every _, held in @loans {
    result is some(next) and next.holding.expires <= held.expires
  }

  @numbered((try @by_expiry.first()).number)
}

// Of the loans with the highest priority, the last to expire.
pub fn Shelf.strongest(self) -> HeldLoan? {
  claim if result is some(best) { @loans.get(best.loan) == best.holding }
  claim every loan, held in @loans { result is some(best) and best.is_as_strong_as(loan, held) }

  @numbered((try @by_strength.first()).number)
}

pub fn Shelf.resting_on(self, basis: Basis) -> List<Loan> {
  claim every loan, _ in @loans { not loan.rests_on(basis) or result.has(loan) }

  var found = List<Loan>()
  match basis {
    :priority_of(origin) => {
      var from = OriginKey { origin: origin.number, priority: 0, number: 0 }
      while @by_origin.first_from(from) is some(key) and key.origin == origin.number {
        invariant from.origin == origin.number and every loan, held in @loans {
          loan.origin != origin
            or found.has(loan)
            or loan.priority > from.priority
            or (loan.priority == from.priority and held.number >= from.number)
        }

        found.push(@numbered(key.number).loan)
        from = OriginKey { ..key, number: key.number + 1 }
      }
    }
    :request(request) => {
      var from = RequestKey { request: request.number, number: 0 }
      while @by_request.first_from(from) is some(key) and key.request == request.number {
        invariant from.request == request.number and every loan, held in @loans {
          not loan.rests_on(basis) or found.has(loan) or held.number >= from.number
        }

        found.push(@numbered(key.number).loan)
        from = RequestKey { ..key, number: key.number + 1 }
      }
    }
  }

  found
}

// For each of the origin's priorities above `level`, the first loan to arrive and the latest
// issued. `Holdings.leaders` says why both are needed.
pub fn Shelf.leaders(self, origin: ProcessId, level: Priority) -> List<HeldLoan> {
  claim every each in result { @loans.get(each.loan) == each.holding }
  claim every loan, held in @loans {
    loan.origin != origin or loan.priority <= level or any each in result { each.leads(loan, held) }
  }

  var found = List<HeldLoan>()
  var from = OriginKey { origin: origin.number, priority: level + 1, number: 0 }
  while @by_origin.first_from(from) is some(first) and first.origin == origin.number {
    invariant from.origin == origin.number and from.number == 0
    invariant every loan, held in @loans {
      loan.origin != origin
        or loan.priority <= level
        or loan.priority >= from.priority
        or any each in found { each.leads(loan, held) }
    }

    latest = @by_issue.first_from(lowest_issue_key(first.priority, first.origin))
      else panic("each loan is in every index")
    found.push(@numbered(first.number))
    found.push(@numbered(latest.number))
    from.priority = first.priority + 1
  }

  found
}

pub fn Shelf.origins_above(self, level: Priority) -> Set<ProcessId> {
  claim every loan, _ in @loans { loan.priority <= level or result.has(loan.origin) }

  var found = Set<ProcessId>(), from = lowest_issue_key(level + 1, 0)
  while @by_issue.first_from(from) is some(key) {
    invariant every loan, _ in @loans {
      loan.priority <= level
        or found.has(loan.origin)
        or loan.priority > from.priority
        or (loan.priority == from.priority and loan.origin.number >= from.origin)
    }

    found.add(ProcessId { number: key.origin })
    from = lowest_issue_key(key.priority, key.origin + 1)
  }

  found
}
