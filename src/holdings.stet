// The loans that one process holds. Most are soon renewed or dropped, and it's quickest to search
// those one by one. But a request that ends unheard leaves its loans here until they expire, and
// they can pile up, so a loan that goes unrenewed is moved to a shelf, which is indexed.
import ./loans { Loan, Priority, ProcessId, Time, Withdrawal }
import ./shelf { HeldLoan, Holding, Shelf }

// Indexing a loan costs about as much as searching it in this many steps.
const steps_between_shelvings = 100

pub type Holdings {
  recent: Map<Loan, Holding> = Map(),
  shelf: Shelf = Shelf(),
  next_number: Size = 0,
  last_shelved: Time = 0,
  steps_since: Int = 0,
}

pub fn Holdings.new() -> Holdings { Holdings {} }

pub fn Holdings.get(self, loan: Loan) -> Holding? { @recent.get(loan) else @shelf.loans.get(loan) }

pub fn Holdings.issued(self, loan: Loan) -> Time? { @get(loan)?.issued }

// Adds a loan, or renews it.
pub fn Holdings.put(edit self, loan: Loan, issued: Time, expires: Time) {
  if edit @recent.get(loan) is some(held) {
    held = Holding { ..held, issued, expires }
    return
  }

  number = @shelf.loans.get(loan)?.number else @next_number
  @next_number += 1
  @shelf.remove(loan)
  @recent[loan] = Holding { issued, expires, number }
}

// Drops the loans that a withdrawal covers, and returns all that rested on its basis.
pub fn Holdings.withdraw(edit self, withdrawal: Withdrawal) -> List<Loan> {
  var resting = @shelf.resting_on(withdrawal.basis)
  for loan, _ in @recent {
    if loan.rests_on(withdrawal.basis) { resting.push(loan) }
  }

  for loan in resting {
    if @issued(loan) is some(issued) and issued < withdrawal.at { @remove(loan) }
  }

  resting
}

fn Holdings.remove(edit self, loan: Loan) {
  if @recent.swap_remove(loan) is none { @shelf.remove(loan) }
}

// Begins a step. Drops the loans that have expired, and returns them.
pub fn Holdings.advance(edit self, now: Time) -> List<Loan> {
  var expired = List<Loan>()
  for loan, held in @recent {
    if held.expires <= now { expired.push(loan) }
  }

  if not expired.is_empty() { @recent.retain((_, held) => now < held.expires) }
  while @shelf.next_to_expire() is some(next) and next.holding.expires <= now {
    loan = copy next.loan
    @shelf.remove(loan)
    expired.push(loan)
  }

  @steps_since += 1
  if @steps_since == steps_between_shelvings { @shelve(now) }
  expired
}

// Moves the loans that haven't been issued since it last did this.
fn Holdings.shelve(edit self, now: Time) {
  since = @last_shelved
  for loan, held in @recent {
    if held.issued < since { @shelf.add(loan, held) }
  }

  @recent.retain((_, held) => held.issued >= since)
  @last_shelved = now
  @steps_since = 0
}

pub fn Holdings.next_expiry(self) -> Time? {
  var earliest = @shelf.next_to_expire()?.holding.expires
  for _, held in @recent { earliest = min(earliest else held.expires, held.expires) }
  earliest
}

// Of the loans with the highest priority, the last to expire.
pub fn Holdings.strongest(self) -> HeldLoan? {
  var best = @shelf.strongest()
  for loan, holding in @recent {
    next = HeldLoan { loan, holding }
    if not (best is some(other) and strength(other) > strength(next)) { best = next }
  }

  best
}

fn strength(held: HeldLoan) -> (Int, Int, Int) {
  (held.loan.priority, held.holding.expires, -held.holding.number)
}

pub fn Holdings.origins_above(self, level: Priority) -> Set<ProcessId> {
  var found = @shelf.origins_above(level)
  for loan, _ in @recent {
    if loan.priority > level { found.add(loan.origin) }
  }

  found
}

// Some of these origins' loans, in the order that they arrived. For each priority above `level`
// that an origin has lent, they include the first to arrive and the latest issued.
pub fn Holdings.leaders(self, origins: Set<ProcessId>, level: Priority) -> List<HeldLoan> {
  from self

  var found = List<HeldLoan>()
  for origin in origins { found.append(@shelf.leaders(origin, level)) }
  for loan, holding in @recent {
    if loan.priority > level and origins.has(loan.origin) { found.push(HeldLoan { loan, holding }) }
  }

  found.sort_by(each => each.holding.number)
  found
}
