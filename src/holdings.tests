import ./loans { Basis, Hop, Reason, RequestId }

// So few values that loans often repeat and tie.
type Few = Int where 0 <= it <= 2

data Sketch { origin: Few, priority: Few, requests: (Few, Few) }

type Change =
  | put(List<(Sketch, Few)>)
  | withdraw(is_request: Bool, number: Few, at: Few)
  | advance(Few)
  | shelve(Few)

fn Sketch.loan(self) -> Loan {
  origin = ProcessId { number: @origin }
  path = [@requests.0, @requests.1].map(number => Hop { request: RequestId { number }, to: origin })
  Loan { origin, priority: @priority, path }
}

// Each origin has a different lease.
fn expiry(grant: Grant) -> Time { grant.issued + grant.loan.origin.number + 1 }

// `plain` has the same loans, in the order that they arrived.
fn expect_same_answers(held: Holdings, plain: [Grant]) {
  expect held.recent.size + held.shelf.loans.size == plain.size
  for grant in plain { expect held.issued(grant.loan) == grant.issued }
  expect held.next_expiry() == plain.map(expiry).min()
  expect held.strongest()?.loan == plain.max_by(grant => (grant.loan.priority, expiry(grant)))?.loan
  for number in 0..3 {
    above = plain.filter(grant => grant.loan.priority > number)
    expect held.origins_above(number) == Set.of(above.map(grant => grant.loan.origin))

    origin = ProcessId { number }
    leaders = held.leaders(Set.of([origin]), 0)
      .map(each => Grant { loan: each.loan, issued: each.holding.issued })
    for priority in 1..3 {
      all = plain.filter(grant => grant.loan.origin == origin and grant.loan.priority == priority)
      led = leaders.filter(grant => grant.loan.priority == priority)
      expect led.first() == all.first()
      expect led.max_by(grant => grant.issued) == all.max_by(grant => grant.issued)
    }
  }
}

test "each answer is the one that a search of every loan gives" (changes: List<Change>) {
  var held = Holdings(), plain = List<Grant>()
  for change in changes {
    match change {
      :put(arrivals) => for (sketch, issued) in arrivals {
        grant = Grant { loan: sketch.loan(), issued }
        held.put(grant, expiry(grant))
        if edit plain.first_where(each => each.loan == grant.loan) is some(renewed) {
          renewed.issued = issued
        } else {
          plain.push(grant)
        }
      }
      :withdraw(is_request, number, at) => {
        (reason, basis) = if is_request {
          (Reason.request_ended(RequestId { number }), Basis.request(RequestId { number }))
        } else {
          (Reason.lowered(ProcessId { number }), Basis.priority_of(ProcessId { number }))
        }

        resting = plain.map(grant => grant.loan).filter(loan => loan.rests_on(basis))
        expect Set.of(held.withdraw(Withdrawal { reason, at })) == Set.of(resting)
        plain.retain(grant => grant.issued >= at or not resting.has(grant.loan))
      }
      :advance(now) => {
        expired = plain.filter(grant => expiry(grant) <= now).map(grant => grant.loan)
        expect Set.of(held.advance(now)) == Set.of(expired)
        plain.retain(grant => not expired.has(grant.loan))
      }
      :shelve(now) => held.shelve(now)
    }

    expect_same_answers(held, plain)
  }
}
