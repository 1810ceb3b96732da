import ./generators { script_of }
import ./models { Facts }
import ./wording

// Plays these lines, which are separated by semicolons, and lists what the first process is due.
fn dues(lines: Str) -> List<Text> {
  script = script_of(lines)
  var entries = copy histories(script)[0].entries
  entries.dedup_by(entry => entry.value)
  entries.map(entry => "{entry.from}: {entry.value.priority} {wording.path(script, entry.value)}")
}

const cast = "process d priority 1; process b priority 1; process c priority 1; "
  + "tab a hidden 0 visible 9; tab z hidden 0 visible 9; at 0 switch a"

test "the shortest chain counts, and then the one whose first request is earliest" {
  events = "at 1 request cd c -> d; at 1 request ab a -> b; at 1 request ac a -> c; "
    + "at 2 request bd b -> d; at 3 request ad a -> d; at 4 request again a -> d; at 5 reply ad"
  expect dues("{cast}; {events}") == [
    "0: 1 d",
    "1: 9 a -[ac]-> c -[cd]-> d",
    "2: 9 a -[ab]-> b -[bd]-> d",
    "3: 9 a -[ad]-> d",
    "5: 9 a -[again]-> d",
  ]
}

test "a circle is due nothing more once its origin has stopped waiting, or is hidden" {
  circle = "at 0 request ab a -> b; at 0 request bd b -> d; at 0 request db d -> b"
  event = each("reply ab", "cancel ab", "crash a", "switch z", "crash b; at 7 restart b")
  expect dues("{cast}; {circle}; at 7 {event}") == ["0: 9 a -[ab]-> b -[bd]-> d", "7: 1 d"]
}

test "only what's so after a millisecond's last event counts" {
  expect dues("{cast}; at 5 request ad a -> d; at 5 {each("cancel ad", "crash a")}") == ["0: 1 d"]
}

// README.md's rule for the due priority: it lists every chain of pending requests to the process,
// and picks one.
pub fn plain_due(script: Script, facts: Facts, id: ProcessId) -> Loan {
  var chains = List<Loan>()
  var unexplored: List<(ProcessId, List<Hop>)> = [(id, [])]
  while unexplored.pop() is some((origin, path)) {
    priority = facts.own[origin.number] else panic("only a running process waits")
    chains.push(Loan { origin, priority, path })
    for number in facts.pending {
      request = script.requests[number]
      if request.to != origin or request.from == origin { continue }
      if path.any(hop => hop.to == request.from) { continue }
      unexplored.push((request.from, [Hop { request: RequestId { number }, to: origin }] + path))
    }
  }

  best = chains.min_by(chain => {
    (-chain.priority, chain.path.size, chain.path.map(hop => hop.request.number))
  })

  best else panic("a process counts itself")
}

fn expect_true_dues(script: Script) {
  found = histories(script)
  for now, facts in models.history(script) {
    for number, own in facts.own {
      if own is none { continue }
      expect found[number].entries.last_where(entry => entry.from <= now)?.value
        == plain_due(script, facts, ProcessId { number })
    }
  }
}

test "each running process is due what a search of every chain finds" (seed: Int) {
  expect_true_dues(generators.crowded_script(seed))
  expect_true_dues(generators.tangled_script(seed))
}
