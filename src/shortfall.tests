import ./generators { script_of }
import ./loans { ProcessId, RequestId }
import ./models
import ./simulation

// Lists what would be said of the first request, if its receiver ran below `due` throughout.
fn shortfalls(due: Priority, events: Str) -> Text {
  cast = "lease 50 renew 100; process b priority 0; process a priority 5; process z priority 9"
    + "; process long priority 9 lease 500 renew 400"
  script = script_of("{cast}; at 0 request ab a -> b; {events}")
  lendings = Lendings.new(script, simulation.run(script, keeps_log: true).log)
  hop = Hop { request: RequestId { number: 0 }, to: ProcessId { number: 0 } }
  var found = List<(Time, Shortfall)>(), now: Time = 0
  while now < script.end {
    var window = Window.new(now, script.end)
    found.push((now, lendings.shortfall_in(edit window, hop, due)))
    now = window.to
  }

  found.dedup_by(each => each.1)
  found.map(((from, shortfall)) => "{from}={shortfall.name}").join(" ")
}

test shortfalls {
  6, "at 99 end"                               => "0=unsent"
  5, "at 0 link a -> b loss 100%; at 99 end"   => "0=lost"
  5, "at 0 link a -> b delay 70; at 99 end"    => "0=delayed 70=expired"
  5, "at 1 crash b; at 9 restart b; at 99 end" => "0=delayed 5=withdrawn 9=forgotten 50=expired"
  5, "at 0 crash b; at 0 restart b; at 99 end" => "0=delayed 5=withdrawn 50=expired"
  9, "at 60 request za z -> a; at 105 end"     => "0=unsent 65=delayed 70=withdrawn"
}

test "of two loans in one message, the later issued counts, and not the higher" {
  // At 100, a renews its own loan, and passes on the one that z issued at 95.
  events = "at 95 request za z -> a; at 160 end"
  expect shortfalls(5, events).ends_with("100=delayed 105=withdrawn 150=expired")
  expect shortfalls(9, events).ends_with("100=delayed 105=withdrawn 145=expired")
}

// README.md's table of a low gap's causes, applied to the whole log.
pub fn plain_shortfall(
  script: Script,
  log: [Transmission],
  hop: Hop,
  due: Int,
  now: Int,
) -> Shortfall {
  for sent in reverse log {
    lent = sent.message.grants.filter(grant => {
      sent.sent <= now and grant.loan.priority >= due and grant.loan.path.last() == hop
    })

    issued = lent.map(grant => grant.issued).max() else continue
    if sent.arrives is none { return :lost }
    if sent.arrives is some(at) and at > now { return :delayed }
    latest = lent.filter(grant => grant.issued == issued)
    if latest.all(grant => now >= models.plain_expiry(script, grant.loan, issued)) {
      return :expired
    }

    has_restarted = script.events.any(event => {
      event.action == :restart(hop.to) and issued < event.at <= now
    })

    return if has_restarted { :forgotten } else { :withdrawn }
  }

  :unsent
}

fn expect_true_words(script: Script) {
  log = simulation.run(script, keeps_log: true).log
  lendings = Lendings.new(script, log)
  for number, request in script.requests {
    hop = Hop { request: RequestId { number }, to: request.to }
    due = number % 10
    var now: Time = 0
    while now < script.end {
      var window = Window.new(now, script.end)
      shortfall = lendings.shortfall_in(edit window, hop, due)
      expect shortfall == plain_shortfall(script, log, hop, due, window.from)
      expect shortfall == plain_shortfall(script, log, hop, due, window.to - 1)
      now = window.to
    }
  }
}

test "the word is the same as the whole log gives, at both ends of its window" (seed: Int) {
  expect_true_words(generators.crowded_script(seed))
  expect_true_words(generators.mixed(generators.crowded_script(seed)))
}

test "of two loans in one message, the expiry counts only if they were issued together" {
  // At 100, a renews its own loan, and passes on one that was issued at 95 and lasts far longer.
  expect shortfalls(5, "at 95 request la long -> a; at 190 end")
    .ends_with("105=withdrawn 150=expired")

  (first, second) = each(("z", "long"), ("long", "z"))
  events = "at 60 request one {first} -> a; at 60 request two {second} -> a; at 155 end"
  expect shortfalls(9, events) == "0=unsent 65=delayed 70=withdrawn"
}
