import ./loans { Hop, ProcessId, RequestId }

const tab = ProcessId { number: 0 }

// A grant from the tab that has come through these requests.
fn grant(priority: Priority, issued: Time, requests: [Size]) -> Grant {
  path = requests.map(number => Hop { request: RequestId { number }, to: ProcessId { number } })
  Grant { loan: Loan { origin: tab, priority, path }, issued }
}

fn ended(number: Size, at: Time) -> Withdrawal {
  Withdrawal { reason: :request_ended(RequestId { number }), at }
}

test "the priority is the highest of its own and its loans" {
  var ledger = Ledger.new(Leases.new([100]), 0)
  expect ledger.priority(2) == 2
  expect ledger.receive(grant(7, 0, [1])) is none
  expect ledger.receive(grant(5, 0, [2])) is none
  expect ledger.priority(2) == 7 and ledger.priority(8) == 8
  ledger.withdraw(ended(1, 1))
  expect ledger.priority(2) == 5
}

test "a loan lasts one lease from its latest renewal, in whatever order they come" {
  var ledger = Ledger.new(Leases.new([100]), 0)
  ledger.advance(60)
  expect ledger.receive(grant(7, 50, [1])) is none
  expect ledger.receive(grant(7, 10, [1])) is none
  ledger.advance(149)
  expect ledger.priority(2) == 7
  ledger.advance(150)
  expect ledger.priority(2) == 2
  expect ledger.receive(grant(7, 50, [1])) == :expired
}

test "a late renewal is refused at any time, even by another path" {
  withdrawal = each(ended(1, 20), Withdrawal { reason: :lowered(tab), at: 20 })
  var ledger = Ledger.new(Leases.new([100]), 0)
  ledger.advance(20)
  expect ledger.receive(grant(7, 0, [1, 2])) is none
  ledger.withdraw(withdrawal)
  ledger.advance(each(20, 118, 119, 120, 5000))
  expect ledger.receive(grant(7, 19, [1, each(2, 3)])) is not none
  expect ledger.priority(2) == 2
}

test "a late withdrawal leaves a newer loan alone" {
  var ledger = Ledger.new(Leases.new([100]), 0)
  ledger.advance(30)
  expect ledger.receive(grant(7, 20, [1])) is none
  ledger.withdraw(Withdrawal { reason: :lowered(tab), at: 20 })
  expect ledger.priority(2) == 7
}

test "a restarted process refuses what was issued before it started" {
  var ledger = Ledger.new(Leases.new([100]), 50)
  expect ledger.receive(grant(7, 49, [1])) == :older_than_process
  expect ledger.receive(grant(7, 50, [1])) is none
}

// A grant of another origin, which has come through request 1.
fn from_service(issued: Time) -> Grant {
  Grant { loan: Loan { ..grant(5, issued, [1]).loan, origin: ProcessId { number: 1 } }, issued }
}

test "each loan lasts for its own origin's lease" {
  var ledger = Ledger.new(Leases.new([100, 1000]), 0)
  expect ledger.receive(grant(7, 0, [1])) is none
  expect ledger.receive(from_service(0)) is none
  for (now, priority) in [(99, 7), (100, 5), (999, 5), (1000, 2)] {
    ledger.advance(now)
    expect ledger.priority(2) == priority
  }
}

test "a withdrawal is remembered for as long as any origin's loan could still come" {
  var ledger = Ledger.new(Leases.new([100, 1000, 10]), 0)
  ledger.advance(20)
  ledger.withdraw(ended(1, 20))
  ledger.advance(each(120, 500, 1018))
  expect ledger.receive(from_service(19)) == :withdrawn(ended(1, 20))
}
