import ./generators { script_of }
import ./loans { Hop }
import ./simulation

const a = ProcessId { number: 0 }
const b = ProcessId { number: 1 }
const c = ProcessId { number: 2 }
const ab = RequestId { number: 0 }
const bc = RequestId { number: 1 }

// Why a loan from a, through b, shouldn't boost c at this time, and until when that's the reason.
fn excess_at(now: Time, events: Str) -> (Excess, Time) {
  cast = "process a priority 9; process b priority 1; process c priority 1; "
    + "at 0 request ab a -> b; at 0 request bc b -> c"
  script = script_of("{cast}; {events}")
  path: List<Hop> = [Hop { request: ab, to: b }, Hop { request: bc, to: c }]
  var window = Window.new(now, 100)
  cause = RequestEnds.new(script).excess_in(edit window, Loan { origin: a, priority: 9, path })
  (cause, window.to)
}

test excess_at {
  4, "at 5 reply bc; at 7 cancel ab"               => (:lowered(a), 5)
  5, "at 5 reply bc; at 7 cancel ab"               => (:replied(bc), 7)
  7, "at 5 reply bc; at 7 cancel ab"               => (:cancelled(ab), 100)
  9, "at 5 cancel bc; at 5 reply bc; at 5 crash b" => (:cancelled(bc), 100)
  9, "at 5 crash b; at 5 restart b; at 5 reply bc" => (:crashed(b), 100)
}

// README.md's rule for a high gap's cause, applied to the script's events one by one.
pub fn plain_excess(script: Script, loan: Loan, now: Int) -> Excess {
  for hop in loan.path {
    waiter = script.request(hop.request).from
    var was_made = false
    for event in script.events.filter(event => event.at <= now) {
      if event.action == :request(hop.request) { was_made = true }
      if event.action == :reply(hop.request) { return :replied(hop.request) }
      if event.action == :cancel(hop.request) { return :cancelled(hop.request) }
      if event.action == :crash(waiter) and was_made { return :crashed(waiter) }
    }
  }

  :lowered(loan.origin)
}

test "the cause is the same as the script's events give, throughout its window" (seed: Int) {
  script = generators.crowded_script(seed)
  request_ends = RequestEnds.new(script)
  for timeline in simulation.run(script).timelines {
    for span in timeline.spans {
      :boosted(boost) = span.state else continue
      var window = Window.new(span.from, script.end)
      cause = request_ends.excess_in(edit window, boost.grant.loan)
      for now in window.from..window.to {
        expect cause == plain_excess(script, boost.grant.loan, now)
      }
    }
  }
}
