import ./loans { Hop, RequestId }

// So few values that loans often repeat and tie.
type Few = Int where 0 <= it <= 2

data Sketch { origin: Few, priority: Few, requests: (Few, Few) }

type Change = put(Sketch, Few) | remove(Sketch)

fn Sketch.loan(self) -> Loan {
  origin = ProcessId { number: @origin }
  path = [@requests.0, @requests.1].map(number => Hop { request: RequestId { number }, to: origin })
  Loan { origin, priority: @priority, path }
}

// Each origin has a different lease.
fn expiry(grant: Grant) -> Time { grant.issued + grant.loan.origin.number + 1 }

// `plain` has the same loans, in the order that they arrived.
fn expect_same_answers(held: Holdings, plain: [Grant]) {
  all = plain.map(grant => grant.loan)
  expect Set.of(held.loans.keys()) == Set.of(all)
  expect held.next_expiry() == plain.map(expiry).min()
  expect held.expired(2) == plain.filter(grant => expiry(grant) <= 2).min_by(expiry)?.loan
  expect held.highest_priority() == all.map(loan => loan.priority).max()
  expect held.strongest() == plain.max_by(grant => (grant.loan.priority, expiry(grant)))
  for number in 0..3 {
    origin = ProcessId { number }
    for basis in [Basis.priority_of(origin), Basis.request(RequestId { number })] {
      expect Set.of(held.resting_on(basis)) == Set.of(all.filter(loan => loan.rests_on(basis)))
    }

    lenders =
      Set.of(all.map(loan => Lender { origin: loan.origin, priority: loan.priority })).keys()
    expect held.priorities_of(origin)
      == lenders.filter(each => each.origin == origin).map(each => each.priority).sorted()
    above = lenders.filter(each => each.priority > number)
    expect held.lenders_above(number)
      == above.sorted_by(each => (each.priority, each.origin.number))

    for priority in 0..3 {
      lent = plain.filter(grant => grant.loan.origin == origin and grant.loan.priority == priority)
      expect held.latest(Lender { origin, priority }) == lent.max_by(grant => grant.issued)
      expect held.first_number(Lender { origin, priority })
        == lent.first().map(grant => held.loans[grant.loan].number)
    }
  }
}

test "each answer is the one that a search of every loan gives" (changes: List<Change>) {
  var held = Holdings(), plain = List<Grant>()
  for change in changes {
    match change {
      :put(sketch, issued) => {
        grant = Grant { loan: sketch.loan(), issued }
        held.put(grant, expiry(grant))
        if edit plain.first_where(each => each.loan == grant.loan) is some(renewed) {
          renewed.issued = issued
        } else {
          plain.push(grant)
        }
      }
      :remove(sketch) => {
        held.remove(sketch.loan())
        plain.retain(grant => grant.loan != sketch.loan())
      }
    }

    expect_same_answers(held, plain)
  }
}
