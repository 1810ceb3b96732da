// Checks the rules in NOTES.md, in their order, on the random scripts of generators.tests and
// against models.tests. Rules 6 to 8 are tested beside the measuring code, rule 9 in main.tests and
// rule 11 in test/ended.sh.
import ./generators {
  calm_script, crowded_script, mixed, patchy_script, population, steady_script, stormy_script,
  tangled_script,
}
import ./loans { Grant, Loan, ProcessId }
import ./models {
  assured_priorities, facts_at, grants_arrived, history, ideal_priorities, is_from, is_withdrawn,
  plain_expiry, state_at, switches_of, true_withdrawals, valid_grants, withdrawals_known,
}
import ./script { Event, Script, Timing }
import ./simulation { Outcome }
import ./timeline { Boost }

fn expect_exact_priorities(script: Script) {
  outcome = simulation.run(script, keeps_log: true)
  for now, facts in history(script) {
    for number in 0..population {
      var expected = facts.own[number]
      for grant in valid_grants(script, outcome, ProcessId { number }, now) {
        expected = expected.map(level => max(level, grant.loan.priority))
      }

      expect state_at(outcome, number, now).priority() == expected
    }
  }
}

test "rules 1 and 3: a process runs at exactly the highest of its own priority and its valid loans" (
  seed: Int,
) {
  expect_exact_priorities(stormy_script(seed))
  expect_exact_priorities(mixed(stormy_script(seed)))
}

test "the stormy scripts do reach late renewals, long paths and every way for a boost to end" {
  outcomes = List.filled_by(30, seed => simulation.run(stormy_script(seed)))
  flaws = outcomes.flat_map(outcome => outcome.late_grants.map(late => late.refusal.flaw))
  expect flaws.count(flaw => flaw is :withdrawn(_)) > 30 and flaws.has(:older_than_process)

  spans = outcomes.flat_map(outcome => outcome.timelines.flat_map(timeline => timeline.spans))
  boosts = spans.filter_map(span => if span.state is :boosted(boost) { boost } else { none })
  endings = boosts.map(boost => boost.ending)
  expect boosts.any(boost => boost.grant.loan.path.size >= 3)
  expect endings.has(each(:still_held, :outranked, :crashed, :lapsed(:expired)))
  expect endings.any(ending => ending is :lapsed(:withdrawn(_)))
}

fn expect_real_chains(script: Script) {
  outcome = simulation.run(script)
  facts = history(script)
  for now in 0..script.end {
    for number in 0..population {
      :boosted(boost) = state_at(outcome, number, now) else continue
      loan = boost.grant.loan
      lease = plain_expiry(script, loan, 0)
      var at = max(now - lease + 1, 0), holder = loan.origin
      while at < now and facts[at].own[holder.number] != loan.priority { at += 1 }
      expect facts[at].own[holder.number] == loan.priority

      // The requests were pending in the order that a loan would have gone through them.
      for hop in loan.path {
        request = script.request(hop.request)
        expect request.from == holder and request.to == hop.to
        while at < now and not facts[at].pending.has(hop.request.number) { at += 1 }
        expect facts[at].pending.has(hop.request.number)
        holder = hop.to
      }

      expect holder.number == number
      expect Set.of([loan.origin] + loan.path.map(hop => hop.to)).size == loan.path.size + 1
    }
  }
}

test "rules 2 and 5: each boost names an origin and a chain that were real within the last lease" (
  seed: Int,
) {
  expect_real_chains(stormy_script(seed))
  expect_real_chains(mixed(stormy_script(seed)))
}

// This goes by the script and the loans that arrived, whatever became of the withdrawals.
fn expect_no_outdated_boosts(script: Script) {
  outcome = simulation.run(script, keeps_log: true)
  real = true_withdrawals(script)
  for now in 0..script.end {
    for number in 0..population {
      :boosted(boost) = state_at(outcome, number, now) else continue
      origin = boost.grant.loan.origin
      for newer in grants_arrived(outcome, ProcessId { number }, now) {
        if newer.loan.origin != origin or newer.issued <= boost.grant.issued { continue }
        expect not real.any(withdrawal => {
          is_from(withdrawal, origin) and boost.grant.issued < withdrawal.at <= newer.issued
        })
      }
    }
  }
}

test "rule 3: no loan outlasts newer word from an origin that has since fallen or restarted" (
  seed: Int,
) {
  expect_no_outdated_boosts(stormy_script(seed))
  expect_no_outdated_boosts(crowded_script(seed))
  expect_no_outdated_boosts(mixed(stormy_script(seed)))
  expect_no_outdated_boosts(mixed(tangled_script(seed)))
}

test "for a lease after a restart, each of the origin's loans carries one withdrawal that covers it" (
  seed: Int,
) {
  for script in [mixed(stormy_script(seed)), mixed(tangled_script(seed))] {
    restarts = true_withdrawals(script).filter(each => each.reason is :restarted(_))
    for sent in simulation.run(script, keeps_log: true).log {
      for grant in sent.message.grants {
        origin = grant.loan.origin
        carried = sent.message.withdrawals.filter(each => is_from(each, origin))
        expect carried.size <= 1
        for restart in restarts {
          if restart.reason != :restarted(origin) or grant.issued < restart.at { continue }
          if sent.sent >= plain_expiry(script, grant.loan, restart.at) { continue }
          expect carried is [latest] and latest.at >= restart.at
        }
      }
    }
  }
}

test "a withdrawal is only ever sent for something that ended at that time" (seed: Int) {
  script = stormy_script(seed)
  real = true_withdrawals(script)
  for sent in simulation.run(script, keeps_log: true).log {
    for withdrawal in sent.message.withdrawals {
      expect real.has(withdrawal) and withdrawal.at <= sent.sent
    }
  }
}

fn expect_ideal_when_quiet(script: Script, quiet_for: Int) {
  outcome = simulation.run(script)
  for now, facts in history(script) {
    if now - facts.last_event < quiet_for { continue }
    for number, level in ideal_priorities(script, facts) {
      expect state_at(outcome, number, now).priority() == level
    }
  }
}

test "rule 4: with no loss, a lease after any event, it agrees with a central scheduler" (
  seed: Int,
) {
  expect_ideal_when_quiet(calm_script(seed), 30)
}

test "rule 4: so it does with mixed timings, if each lease covers its renewal and four hops" (
  seed: Int,
) {
  var script = calm_script(seed)
  for number, renewal in [2, 15, 30] {
    script.members[number].timing = Timing { lease: renewal + 22, renewal }
  }

  expect_ideal_when_quiet(script, 52)  // The longest lease.
}

test "rule 4: with no loss or crash, it agrees without waiting for any renewal or expiry" (
  seed: Int,
) {
  // Four hops to withdraw, and four to lend again.
  expect_ideal_when_quiet(steady_script(seed), 40)
}

// Once every link has recovered, the two bounds are the same.
test "rule 4: urgency crosses every link that's sound or has recovered, and no stale loan stays" (
  seed: Int,
) {
  script = patchy_script(seed)
  outcome = simulation.run(script)
  for now, facts in history(script) {
    quiet_for = now - facts.last_event
    if quiet_for < 28 { continue }  // One renewal period, and four hops.
    (lowest, highest) = (assured_priorities(script, facts), ideal_priorities(script, facts))
    for number in 0..population {
      level = state_at(outcome, number, now).priority() else continue
      expect level >= (lowest[number] else panic("it's running"))
      if quiet_for >= script.timing.lease {
        expect level <= (highest[number] else panic("it's running"))
      }
    }
  }
}

test "the patchy scripts do starve processes, and then give their links time to recover" {
  var recoveries = 0
  for seed in 0..20 {
    script = patchy_script(seed)
    outcome = simulation.run(script)
    facts = history(script)
    for now in 1..script.end - 45 {
      has_recovered = facts[now].faulty.is_empty() and not facts[now - 1].faulty.is_empty()
      if not has_recovered or facts[now + 45].last_event > now { continue }
      if now - facts[now - 1].last_event < 28 { continue }
      for number, level in ideal_priorities(script, facts[now]) {
        if state_at(outcome, number, now).priority() != level { recoveries += 1 }
      }
    }
  }

  expect recoveries >= 5
}

// `to` is the first millisecond after the boost.
fn expect_true_ending(script: Script, outcome: Outcome, id: ProcessId, boost: Boost, to: Int) {
  expect (boost.ending is :still_held) == (to == script.end)
  expect (boost.ending is :crashed) == script.events.has(Event { at: to, action: :crash(id) })

  Grant { loan, issued } = boost.grant
  is_still_valid = valid_grants(script, outcome, id, to).any(grant => grant.loan == loan)
  match boost.ending {
    :still_held | :crashed => {}
    :outranked => {
      expect is_still_valid
      expect match state_at(outcome, id.number, to) {
        :own(priority) => priority >= loan.priority
        :boosted(next) => next.grant.loan.priority > loan.priority
        :down => false
      }
    }
    :lapsed(flaw) => {
      expect not is_still_valid
      expect match flaw {
        :expired => to == plain_expiry(script, loan, issued)
          and not grants_arrived(outcome, id, to)
            .any(grant => grant.loan == loan and grant.issued > issued)
        :withdrawn(cause) => is_withdrawn(boost.grant, cause)
          and withdrawals_known(script, outcome, id, to).has(cause)
          and true_withdrawals(script).has(cause)
        :older_than_process => false
      }
    }
  }
}

fn expect_true_boosts(script: Script) {
  outcome = simulation.run(script, keeps_log: true)
  for number, timeline in outcome.timelines {
    id = ProcessId { number }
    for index, span in timeline.spans {
      to = timeline.spans.get(index + 1)?.from else script.end
      expect span.from < to
      :boosted(boost) = span.state else continue
      Grant { loan, issued } = boost.grant

      // The loan that it names was valid throughout, and the time is that of its last renewal.
      for now in span.from..to {
        renewals = valid_grants(script, outcome, id, now).filter(grant => grant.loan == loan)
        latest = renewals.map(grant => grant.issued).max()
        expect latest is not none
        if now == to - 1 { expect latest == issued }
      }

      // At that time the origin had the priority, was waiting, and did send the loan.
      first = Grant { loan: Loan { ..loan, path: [loan.path[0]] }, issued }
      facts = facts_at(script, issued)
      expect facts.own[loan.origin.number] == loan.priority
      expect facts.pending.has(loan.path[0].request.number)
      expect outcome.log.any(sent => {
        sent.from == loan.origin and sent.sent == issued and sent.message.grants.has(first)
      })

      expect_true_ending(script, outcome, id, boost, to)
    }
  }
}

test "rule 5: each boost's time of issue and its ending are true" (seed: Int) {
  expect_true_boosts(stormy_script(seed))
  expect_true_boosts(crowded_script(seed))
  expect_true_boosts(mixed(crowded_script(seed)))
}

// Judges each loan that reached a process by all that the process knew at the end of that
// millisecond.
fn expect_true_refusals(script: Script) {
  outcome = simulation.run(script, keeps_log: true)
  facts = history(script)
  var expired = 0
  for number in 0..population {
    id = ProcessId { number }
    var listed = outcome.late_grants.filter(late => late.process == id).reversed()
    inbound = outcome.log.filter(sent => sent.message.to == id)
    for sent in inbound.sorted_by(sent => sent.arrives else 0) {
      now = sent.arrives else continue
      started = facts.get(now)?.started else continue
      if facts[now].own[number] is none or started[number] == now { continue }

      known = withdrawals_known(script, outcome, id, now)

      // A withdrawal from before its restart may have been forgotten.
      remembered = known.filter(withdrawal => withdrawal.at > started[number])
      for grant in sent.message.grants {
        if now >= plain_expiry(script, grant.loan, grant.issued) {
          expired += 1
          continue
        }

        is_too_old = grant.issued < started[number]
        if not is_too_old and not known.any(cause => is_withdrawn(grant, cause)) { continue }
        late = listed.pop() else panic("a refusal isn't listed")
        expect late.at == now and late.refusal.grant == grant
        expect match late.refusal.flaw {
          :withdrawn(cause) => known.has(cause) and is_withdrawn(grant, cause)
          :older_than_process => {
            is_too_old and not remembered.any(cause => is_withdrawn(grant, cause))
          }
          :expired => false
        }
      }
    }

    expect listed.is_empty()
  }

  expect outcome.expired_on_arrival == expired
  expect outcome.sent == outcome.log.size
  expect outcome.lost == outcome.log.count(sent => sent.arrives is none)
}

test "rule 10: exactly the refused loans are listed, with true reasons and totals" (seed: Int) {
  expect_true_refusals(stormy_script(seed))
  expect_true_refusals(crowded_script(seed))
  expect_true_refusals(mixed(stormy_script(seed)))
}

test "a process renews at exactly its own period, hidden, visible or restarted" (seed: Int) {
  script = mixed(tangled_script(seed))
  log = simulation.run(script, keeps_log: true).log
  facts = history(script)
  for number, request in script.requests {
    if request.from == request.to { continue }
    period = script.members[request.from.number].timing?.renewal else script.timing.renewal
    switches = switches_of(script, request.from)
    var expected = List<Int>()
    for now in 0..script.end {
      is_due = expected.is_empty() or expected.last() == now - period or switches.has(now)
      if is_due and facts[now].pending.has(number) { expected.push(now) }
    }

    renewals = log.filter(sent => {
      sent.message.grants.any(grant => grant.loan.path is [hop] and hop.request.number == number)
    })

    expect renewals.map(sent => Int(sent.sent)) == expected
  }
}
