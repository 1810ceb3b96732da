const tab = ProcessId { number: 0 }
const net = ProcessId { number: 1 }
const disk = ProcessId { number: 2 }
const gpu = ProcessId { number: 3 }

// The tab's loans last for 400 ms. The others' leases, shorter and longer, should never apply to
// them.
fn started(id: ProcessId, priority: Priority) -> Process {
  Process.new(id, priority, 100, Leases.new([400, 150, 900, 400]), 0)
}

fn hop(number: Size, to: ProcessId) -> Hop { Hop { request: RequestId { number }, to } }

fn from_tab(issued: Time, path: [Hop]) -> Grant {
  Grant { loan: Loan { origin: tab, priority: 9, path: copy path }, issued }
}

fn ended(number: Size, at: Time) -> Withdrawal {
  Withdrawal { reason: :request_ended(RequestId { number }), at }
}

fn lending(to: ProcessId, grant: Grant) -> Message {
  Message { to, withdrawals: [], grants: [grant] }
}

fn withdrawing(to: ProcessId, withdrawal: Withdrawal) -> Message {
  Message { to, withdrawals: [withdrawal], grants: [] }
}

// The process `net`, at priority 1, which has been waiting on another since time 0.
fn net_waiting_on(other: ProcessId) -> Process {
  var process = started(net, 1)
  _ = process.step(0, [:request_sent(hop(2, other))])
  process
}

test "a waiter lends its priority at once, renews it, and withdraws it when the request ends" {
  var process = started(tab, 9)
  expect process.step(5, [:request_sent(hop(1, net))]).messages
    == [lending(net, from_tab(5, [hop(1, net)]))]
  expect process.next_deadline() == 105
  expect process.step(104, []).messages.is_empty()
  expect process.step(105, []).messages == [lending(net, from_tab(105, [hop(1, net)]))]
  expect process.step(205, [:request_ended(RequestId { number: 1 })]).messages
    == [withdrawing(net, ended(1, 205))]
  expect process.next_deadline() is none
}

test "lowering its priority withdraws the old loan and lends the new one" {
  var process = started(tab, 9)
  _ = process.step(0, [:request_sent(hop(1, net))])
  withdrawal = Withdrawal { reason: :lowered(tab), at: 30 }
  lower = Grant { loan: Loan { origin: tab, priority: 2, path: [hop(1, net)] }, issued: 30 }
  expect process.step(30, [:priority_changed(2)]).messages
    == [Message { to: net, withdrawals: [withdrawal], grants: [lower] }]
}

test "a loan is passed on once, with the origin's time, and so is its withdrawal" {
  var process = net_waiting_on(disk)
  arrival: Input = :message(lending(net, from_tab(5, [hop(1, net)])))
  expect process.step(10, [arrival]).messages
    == [lending(disk, from_tab(5, [hop(1, net), hop(2, disk)]))]
  expect process.priority() == 9
  expect process.step(11, [arrival]).messages.is_empty()
  expect process.step(20, [:message(withdrawing(net, ended(1, 15)))]).messages
    == [withdrawing(disk, ended(1, 15))]

  late = process.step(30, [arrival])
  expect late.messages.is_empty() and process.priority() == 1
  expect late.refusals.map(refusal => refusal.flaw) == [:withdrawn(ended(1, 15))]
}

test "a loan isn't sent back around a circle" {
  var process = net_waiting_on(each(tab, gpu, net))
  arrival: Input = :message(lending(net, from_tab(5, [hop(0, gpu), hop(1, net)])))
  expect process.step(10, [arrival]).messages.is_empty()
  expect process.priority() == 9
}

test "when one path is withdrawn, another takes its place in the same message" {
  var process = net_waiting_on(disk)
  _ = process.step(10, [:message(lending(net, from_tab(5, [hop(1, net)])))])
  detour = from_tab(5, [hop(3, gpu), hop(4, net)])
  expect process.step(12, [:message(lending(net, detour))]).messages.is_empty()

  replacement = from_tab(5, [hop(3, gpu), hop(4, net), hop(2, disk)])
  expect process.step(20, [:request_ended(RequestId { number: 1 })]).messages
    == [Message { to: disk, withdrawals: [ended(1, 20)], grants: [replacement] }]
}

test "it wakes to drop a loan that isn't renewed" {
  var process = started(net, 1)
  _ = process.step(10, [:message(lending(net, from_tab(5, [hop(1, net)])))])
  expect process.next_deadline() == 405
  _ = process.step(405, [])
  expect process.priority() == 1 and process.next_deadline() is none
}

test "a fall in priority goes with an origin's loans for as long as that origin's lease" {
  var process = net_waiting_on(disk)
  fall = Withdrawal { reason: :lowered(tab), at: 30 }
  _ = process.step(35, [:message(withdrawing(net, fall))])
  now = each(429, 430)
  sent = process.step(now, [:message(lending(net, from_tab(420, [hop(1, net)])))]).messages
  expect sent[0].withdrawals.has(fall) == (now == 429)
}

test "a loan that was too low to pass on goes as soon as the process's own priority falls" {
  var process = started(net, each(1, 9))
  _ = process.step(0, [:request_sent(hop(2, disk))])
  _ = process.step(1, [:priority_changed(9)])
  expect process.step(10, [:message(lending(net, from_tab(5, [hop(1, net)])))]).messages.is_empty()
  sent = process.step(20, [:priority_changed(1)]).messages
  expect sent[0].grants[1..] == [from_tab(5, [hop(1, net), hop(2, disk)])]
}

test "a restart sends nothing, and goes with the process's loans until a fall takes its place" {
  var process = started(tab, 9)
  expect process.step(0, [:restarted]).messages.is_empty()
  expect process.step(5, [:request_sent(hop(1, net))]).messages[0].withdrawals
    == [Withdrawal { reason: :restarted(tab), at: 0 }]
  expect process.step(30, [:priority_changed(2)]).messages[0].withdrawals
    == [Withdrawal { reason: :lowered(tab), at: 30 }]
}

test "a withdrawal follows a loan's earlier issue, though the process keeps a later one" {
  var process = net_waiting_on(disk)
  _ = process.step(10, [:message(lending(net, from_tab(5, [hop(1, net)])))])

  // The renewal isn't passed on, since a later one comes with it by another path.
  grants: List<Grant> = [from_tab(20, [hop(1, net)]), from_tab(22, [hop(4, net)])]
  _ = process.step(25, [:message(Message { to: net, withdrawals: [], grants })])
  fall = Withdrawal { reason: :lowered(tab), at: 15 }
  expect process.step(30, [:message(withdrawing(net, fall))]).messages == [withdrawing(disk, fall)]
  expect process.ledger.held.issued(grants[0].loan) == 20
}

test "a grant that expired and was lent again is withdrawn after those that were lent in between" {
  var process = net_waiting_on(disk)
  _ = process.step(10, [:message(lending(net, from_tab(5, [hop(1, net)])))])
  grants: List<Grant> = [from_tab(200, [hop(1, net)]), from_tab(205, [hop(4, net)])]
  _ = process.step(210, [:message(Message { to: net, withdrawals: [], grants })])

  // What it passed on at 10 expires at 405.
  now = each(404, 405)
  _ = process.step(now, [:message(lending(net, from_tab(400, [hop(1, net)])))])
  withdrawals: List<Withdrawal> = [ended(1, 410), ended(4, 410)]
  sent = process.step(415, [:message(Message { to: net, withdrawals, grants: [] })]).messages
  expect sent[0].withdrawals == if now == 404 { withdrawals } else { withdrawals.reversed() }
}
