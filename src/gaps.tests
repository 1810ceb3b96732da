import ./due
import ./generators
import ./models { Facts }
import ./parser

fn totals_of(script: Script) -> List<Totals> {
  outcome = simulation.run(script)
  dues = due.histories(script)
  List.filled_by(dues.size, number => totals(outcome.timelines[number], dues[number], script.end))
}

test "a process that's down is neither low nor high, and idle time costs nothing" {
  script = parser.parse("""
    process a priority 5
    process b priority 1
    at 0 link a -> b delay 30
    at 0 request r a -> b
    at 10 crash b
    at 20 restart b
    at 150 crash a
    at 1000000000000000 end
    """)
  expect totals_of(script) == [Totals {}, Totals { low: 10 + 110, high: 350 }]
}

test "the totals count each millisecond that a process is low or high" (seed: Int) {
  script = generators.stormy_script(seed)
  outcome = simulation.run(script)
  var expected = script.members.map(_ => Totals {})
  for now, facts in models.history(script) {
    for number, edit sums in expected {
      ran = models.state_at(outcome, number, now).priority() else continue
      level = due.plain_due(script, facts, ProcessId { number }).priority
      if ran < level { sums.low += 1 }
      if ran > level { sums.high += 1 }
    }
  }

  expect totals_of(script) == expected
}

// README.md's rules for a gap, applied to one process in one millisecond.
fn plain_finding(
  script: Script,
  outcome: Outcome,
  facts: Facts,
  id: ProcessId,
  now: Int,
) -> Finding? {
  state = models.state_at(outcome, id.number, now)
  ran = try state.priority()
  owed = due.plain_due(script, facts, id)
  level = owed.priority
  if state is :boosted(boost) and ran > level {
    cause = excess.plain_excess(script, boost.grant.loan, now)
    if cause is :lowered(origin) { expect facts.own[origin.number] is some(own) and own < ran }
    return Finding { ran, due: level, cause: :high(cause), loan: boost.grant.loan }
  }

  if ran == level { return none }
  hop = owed.path.first_where(hop => {
    models.state_at(outcome, hop.to.number, now).priority() is some(other) and other < level
  }) else panic("some receiver is low")

  word = shortfall.plain_shortfall(script, outcome.log, hop, level, now)
  if word is :withdrawn { expect_withdrawal(script, outcome, hop.to, level, now) }
  Finding { ran, due: level, cause: :low(hop.request, word), loan: owed }
}

// `withdrawn` is only what's left when no other word fits, so this checks that it's also true.
fn expect_withdrawal(script: Script, outcome: Outcome, id: ProcessId, level: Int, now: Int) {
  known = models.withdrawals_known(script, outcome, id, now)
  expect models.grants_arrived(outcome, id, now).any(grant => {
    grant.loan.priority >= level
      and now < models.plain_expiry(script, grant.loan, grant.issued)
      and known.any(withdrawal => models.is_withdrawn(grant, withdrawal))
  })
}

fn gaps_of(script: Script) -> List<List<Gap>> {
  outcome = simulation.run(script, keeps_log: true)
  dues = due.histories(script)
  evidence = Evidence.new(script, outcome, dues)
  List.filled_by(dues.size, number => evidence.gaps(ProcessId { number }))
}

fn expect_true_gaps(script: Script) {
  outcome = simulation.run(script, keeps_log: true)
  facts = models.history(script)
  for number, found in gaps_of(script) {
    findings = List.filled_by(script.end, now => {
      (now, plain_finding(script, outcome, facts[now], ProcessId { number }, now))
    })

    expect found == findings.chunks_by(each => each.1).filter_map(run => {
      (from, finding) = run[0]
      Gap { from, to: from + run.size, finding: try finding }
    })
  }
}

test "rule 6: the gaps are the longest runs of milliseconds with the same finding" (seed: Int) {
  expect_true_gaps(generators.stormy_script(seed))
  expect_true_gaps(generators.crowded_script(seed))
  expect_true_gaps(generators.tangled_script(seed))
}

test "rule 6 holds when processes have timings of their own" (seed: Int) {
  expect_true_gaps(generators.mixed(generators.crowded_script(seed)))
  expect_true_gaps(generators.mixed(generators.tangled_script(seed)))
}

test "the tangled scripts do reach every cause, and long chains" {
  found = List.filled_by(30, seed => gaps_of(generators.tangled_script(seed)).join([])).join([])
  causes = found.map(gap => gap.finding.cause)
  for word in Shortfall.all {
    expect causes.any(cause => cause is :low(_, said) and said == word)
  }

  expect causes.any(cause => cause is :high(:replied(_)))
  expect causes.any(cause => cause is :high(:cancelled(_)))
  expect causes.any(cause => cause is :high(:crashed(_)))
  expect causes.any(cause => cause is :high(:lowered(_)))
  expect found.any(gap => gap.finding.loan.path.size >= 3)
}

test "rule 7: keeping the log, which the causes need, doesn't change the run" (seed: Int) {
  script = generators.stormy_script(seed)
  (logged, plain) = (simulation.run(script, keeps_log: true), simulation.run(script))
  expect logged.timelines == plain.timelines and logged.late_grants == plain.late_grants
  expect logged.sent == plain.sent and logged.lost == plain.lost
  expect logged.expired_on_arrival == plain.expired_on_arrival
}
