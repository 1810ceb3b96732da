import ./generators

test spread {
  [7], 3             => Spread { median: 7, p95: 7, worst: 7, seed: 3 }
  [9, 2], 0          => Spread { median: 2, p95: 9, worst: 9, seed: 0 }
  [1, 8, 3, 8, 0], 5 => Spread { median: 3, p95: 8, worst: 8, seed: 6 }
}

test "the p95 of twenty runs leaves out the worst, and that of nineteen doesn't" {
  expect spread(List.filled_by(20, index => 20 - index), 1)
    == Spread { median: 10, p95: 19, worst: 20, seed: 1 }
  expect spread(List.filled_by(19, index => 1 + index), 1)
    == Spread { median: 10, p95: 19, worst: 19, seed: 19 }
}

test "rule 7: each seed gives the run that it gives alone, whichever came before" (seed: Int) {
  script = generators.crowded_script(seed)
  dues = due.histories(script)
  alone = [6, 5, 4].map(chosen => simulation.run(Script { ..script, seed: chosen })).reversed()
  found = survey(script, SeedRange { first: 4, last: 6 })
  expect found.sent == spread(alone.map(outcome => outcome.sent), 4)
  for number, history in dues {
    totals = alone.map(outcome => gaps.totals(outcome.timelines[number], history, script.end))
    expect found.low[number] == spread(totals.map(sums => sums.low), 4)
    expect found.high[number] == spread(totals.map(sums => sums.high), 4)
  }
}
