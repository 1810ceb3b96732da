const out = Link { from: ProcessId { number: 0 }, to: ProcessId { number: 1 } }
const back = Link { from: out.to, to: out.from }

fn conditions(shortest: Period, longest: Period, loss: Percent) -> Conditions {
  Conditions { delay: Delay { shortest, longest }, loss }
}

// The delays of those among 1,000 messages that arrive.
fn delays(take network: Network, link: Link) -> List<Period> {
  var arrived = List<Period>()
  for _ in 0..1000 {
    if network.transit_time(link) is some(delay) { arrived.push(delay) }
  }

  arrived
}

test "delays cover their range, and about the stated share is lost" {
  arrived = delays(Network.new(conditions(5, 7, 30), 1), out)
  expect Set.of(arrived) == Set.of<Period>([5, 6, 7])
  expect 650 <= arrived.size <= 750
}

test "a link's own conditions apply in one direction" {
  var network = Network.new(conditions(5, 5, 0), 1)
  network.set_conditions(out, conditions(5, 5, 100))
  expect delays(network, out).is_empty()
  expect delays(network, back).size == 1000
}

test "the seed decides what happens" {
  usual = conditions(1, 50, 10)
  expect delays(Network.new(usual, 1), out) == delays(Network.new(usual, 1), out)
  expect delays(Network.new(usual, 1), out) != delays(Network.new(usual, 2), out)
}
