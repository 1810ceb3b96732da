// Plays a script under many seeds, and sums up how the runs differ.
import ./due
import ./gaps
import ./script { Script }
import ./simulation

const max_seeds = 100_000

// Both ends are included.
pub data SeedRange { first: Int, last: Int } where 0 <= first <= last and last - first < max_seeds

SeedRange is Shown {
  fn text(self) -> Text { "{@first}..{@last}" }
}

pub SeedRange is FromText {
  misfit = "has to be A..B, with whole numbers 0 <= A <= B and at most 100000 seeds"

  fn read(text: Str) -> SeedRange? {
    (low, high) = text.cut_text("..")
    first = try low.parse_digits(10)
    last = try high?.parse_digits(10)
    if first <= last and last - first < max_seeds { SeedRange { first, last } } else { none }
  }
}

// `seed` is the lowest that gives the worst.
pub data Spread { median: Int, p95: Int, worst: Int, seed: Int }

// `low` and `high` have one for each of the script's members.
pub data Survey { low: List<Spread>, high: List<Spread>, sent: Spread }

pub fn survey(take script: Script, range: SeedRange) -> Survey {
  dues = due.histories(script, keeps_paths: false)  // Long chains would take most of the memory.
  var low = dues.map(_ => List<Int>()), high = dues.map(_ => List<Int>()), sent = List<Int>()
  for seed in range.first..=range.last {
    script.seed = seed
    outcome = simulation.run(script)
    sent.push(outcome.sent)
    for number, timeline in outcome.timelines {
      totals = gaps.totals(timeline, dues[number], script.end)
      low[number].push(totals.low)
      high[number].push(totals.high)
    }
  }

  Survey {
    low: low.map(values => spread(values, range.first)),
    high: high.map(values => spread(values, range.first)),
    sent: spread(sent, range.first),
  }
}

// Says that it's the smallest number that at least this share of the values don't exceed.
spec fn is_percentile(values: [Int], percent: Int, found: Int) -> Bool {
  values.count(value => value <= found) * 100 >= values.size * percent
    and values.count(value => value < found) * 100 < values.size * percent
}

// The values are those of consecutive seeds.
fn spread(values: [Int], first_seed: Int) -> Spread {
  require not values.is_empty()
  claim is_percentile(values, 50, result.median) and is_percentile(values, 95, result.p95)
  claim values.get(result.seed - first_seed) == result.worst
  claim every index, value in values {
    if first_seed + index < result.seed { value < result.worst } else { value <= result.worst }
  }

  ranked = values.sorted()
  worst = ranked[ranked.size - 1]
  seed = first_seed + (values.find(worst) else panic("the worst is one of the values"))
  Spread { median: percentile(ranked, 50), p95: percentile(ranked, 95), worst, seed }
}

fn percentile(ranked: [Int], percent: Int) -> Int {
  ranked[(ranked.size * percent).ceil_div(100) - 1]
}
