import ./audit
import ./due
import ./loans { ProcessId }
import ./parser
import ./script { Script }
import ./simulation

fn totals_of(script: Script) -> List<Totals> {
  outcome = simulation.run(script)
  dues = due.histories(script)
  List.filled_by(dues.size, number => totals(outcome.timelines[number], dues[number], script.end))
}

test "a process that's down is neither low nor high, and idle time costs nothing" {
  script = parser.parse("""
    process a priority 5
    process b priority 1
    at 0 link a -> b delay 30
    at 0 request r a -> b
    at 10 crash b
    at 20 restart b
    at 150 crash a
    at 1000000000000000 end
    """)
  expect totals_of(script) == [Totals {}, Totals { low: 10 + 110, high: 350 }]
}

test "the totals count each millisecond that a process is low or high" (seed: Int) {
  script = audit.stormy_script(seed)
  outcome = simulation.run(script)
  var expected = script.members.map(_ => Totals {})
  for now, facts in audit.history(script) {
    for number, edit sums in expected {
      ran = audit.state_at(outcome, number, now).priority() else continue
      level = due.plain_due(script, facts, ProcessId { number }).priority
      if ran < level { sums.low += 1 }
      if ran > level { sums.high += 1 }
    }
  }

  expect totals_of(script) == expected
}
