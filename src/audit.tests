// Checks the rules in NOTES.md on random scripts, at every millisecond. The models here are written
// from the rules' words, and call nothing in leases.stet, ledger.stet, loans.stet or process.stet.
import random
import ./loans { Grant, Loan, ProcessId, Withdrawal }
import ./network { Link }
import ./parser
import ./script { Event, Script, Timing }
import ./simulation { Outcome }
import ./timeline { Boost, State }

const population = 5

// What may go wrong in a random script, and how many of its kinds of event that takes.
table Mishaps       | kinds: Int {
  nothing           | 8
  crashes           | 11
  crashes_and_links | 14
}

// A link may lose everything, hold messages for longer than a lease, or be slow and lossy at once.
const link_faults: List<Text> = ["loss 100%", "delay 90", "delay 1..70", "delay 10..25 loss 50%"]

// Returns a script whose requests form chains, diamonds and circles. It has bursts of events, some
// in the same millisecond, and quiet spells of `pause` ms.
fn random_script(seed: Int, settings: Str, mishaps: Mishaps, pause: Int) -> Script {
  var rng = random.new(seed), text = "{settings}\nseed {seed}\n", now = 0
  for number in 0..population {
    text.add("tab p{number} hidden {rng.below(4)} visible {rng.between(2, 9)}\n")
  }

  var faulty = List<Text>()
  for count in 0..60 {
    is_pause = rng.below(10) == 0
    if is_pause and rng.below(3) > 0 {
      // The links recover, after they have had time to starve some loans.
      now += if faulty.is_empty() { 0 } else { rng.below(pause) }
      while faulty.pop() is some(link) { text.add("at {now} link {link}\n") }
    }

    now += if is_pause { pause } else { rng.below(4) }
    (one, other) = (rng.below(population), rng.below(population))
    recent = max(count - rng.below(15), 0)
    event = match rng.below(mishaps.kinds) {
      0..=3 => "request r{count} p{one} -> p{other}"
      4 => "reply r{recent}"
      5 => "cancel r{recent}"
      6 | 7 => "switch p{one}"
      8 => "crash p{one}"
      9 | 10 => "restart p{one}"
      else => {
        faulty.push("p{one} -> p{other}")
        "link p{one} -> p{other} {link_faults[rng.below(link_faults.size)]}"
      }
    }

    // An impossible event, such as a reply to no request, is left out.
    longer = "{text}at {now} {event}\n"
    _ = parser.parse(longer) catch _ { continue }
    text = longer
  }

  parser.parse("{text}at {now + pause + 1} end")
}

// Delays of up to a lease, so that many renewals are late.
pub fn stormy_script(seed: Int) -> Script {
  random_script(seed, "lease 30 renew 8\nnetwork delay 1..30 loss 20%", :crashes_and_links, 35)
}

// Requests keep ending and the tabs are alike, so an event often changes a chain and not what's
// due. Renewals are further apart than a lease, so a loan that has ended isn't soon replaced.
pub fn tangled_script(seed: Int) -> Script {
  var rng = random.new(seed), open = List<Int>(), now = 0
  var text = "lease 40 renew 50\nnetwork delay 1..12 loss 10%\nseed {seed}\n"
  for number in 0..population { text.add("tab p{number} hidden 1 visible 9\n") }
  for count in 0..80 {
    now += rng.below(6)
    (one, other) = (rng.below(population), rng.below(population))
    match rng.below(20) {
      0 => text.add("at {now} crash p{one}\nat {now} restart p{one}\n")
      1..=3 => text.add("at {now} switch p{one}\n")
      4..=11 if open.size > 6 => {
        ending = "at {now} {if one < 3 { "reply" } else { "cancel" }} r"
        longer = "{text}{ending}{open.swap_remove(rng.below(open.size))}\n"
        _ = parser.parse(longer) catch _ { continue }  // Its waiter may have crashed.
        text = longer
      }
      else => {
        text.add("at {now} request r{count} p{one} -> p{other}\n")
        open.push(count)
      }
    }
  }

  parser.parse(text)
}

// Gives most processes timings of their own, from far shorter than the script's to thrice as long.
pub fn mixed(take script: Script) -> Script {
  var rng = random.new(script.seed)
  usual = script.timing
  for edit member in script.members {
    if rng.below(4) == 0 { continue }
    member.timing = Timing {
      lease: rng.between(1, usual.lease * rng.between(1, 3)),
      renewal: rng.between(1, usual.renewal * 3),
    }
  }

  script
}

// The first millisecond in which a loan that was issued at this time is no longer good.
pub fn plain_expiry(script: Script, loan: Loan, issued: Int) -> Int {
  issued + (script.members[loan.origin.number].timing?.lease else script.timing.lease)
}

// What is really so in one millisecond, going by the script alone.
pub data Facts {
  own: List<Int?>,  // none for a process that's down
  started: List<Int>,
  pending: Set<Int>,
  faulty: Set<Link>,
  last_event: Int,
}

fn facts_at(script: Script, now: Int) -> Facts {
  var visible: Int? = none, down = Set<Int>(), pending = Set<Int>(), last_event = 0
  var started = List.filled(population, 0), faulty = Set<Link>()
  for event in script.events.filter(event => event.at <= now) {
    last_event = event.at
    match event.action {
      :request(id) => pending.add(id.number)
      :reply(id) | :cancel(id) => _ = pending.swap_remove(id.number)
      :switch(id) => visible = id.number
      :crash(id) => {
        down.add(id.number)
        pending.retain(number => script.requests[number].from != id)
      }
      :restart(id) => {
        _ = down.swap_remove(id.number)
        started[id.number] = event.at
      }
      :link(link, conditions) => {
        if conditions == script.conditions {
          _ = faulty.swap_remove(link)
        } else {
          faulty.add(link)
        }
      }
    }
  }

  var own = List<Int?>()
  for number, member in script.members {
    level = if visible == number {
      member.visible_priority else member.priority
    } else {
      member.priority
    }

    own.push(if down.has(number) { none } else { level })
  }

  Facts { own, started, pending, faulty, last_event }
}

pub fn history(script: Script) -> List<Facts> {
  List.filled_by(script.end, now => facts_at(script, now))
}

pub fn state_at(outcome: Outcome, number: Int, now: Int) -> State {
  span = outcome.timelines[number].spans.last_where(span => span.from <= now)
  span?.state else panic("a timeline begins at 0")
}

pub fn is_withdrawn(grant: Grant, withdrawal: Withdrawal) -> Bool {
  bases = grant.loan.path.map(hop => loans.Basis.request(hop.request))
  grant.issued < withdrawal.at
    and (bases.has(withdrawal.basis) or withdrawal.basis == :priority_of(grant.loan.origin))
}

// Every withdrawal that has come to a process, in this life or an earlier one, and its own replies.
pub fn withdrawals_known(
  script: Script,
  outcome: Outcome,
  id: ProcessId,
  now: Int,
) -> List<Withdrawal> {
  var known = List<Withdrawal>()
  for sent in outcome.log {
    if sent.message.to == id and sent.arrives is some(at) and at <= now {
      known.extend(sent.message.withdrawals)
    }
  }

  for event in script.events {
    if event.at <= now and event.action is :reply(request) and script.request(request).to == id {
      known.push(Withdrawal { basis: :request(request), at: event.at })
    }
  }

  known
}

// Every grant that has come to a process, whether it was valid or not.
pub fn grants_arrived(outcome: Outcome, id: ProcessId, now: Int) -> List<Grant> {
  outcome.log
    .filter(sent => sent.message.to == id and sent.arrives is some(at) and at <= now)
    .flat_map(sent => sent.message.grants)
}

fn valid_grants(script: Script, outcome: Outcome, id: ProcessId, now: Int) -> List<Grant> {
  known = withdrawals_known(script, outcome, id, now)
  started = facts_at(script, now).started[id.number]
  grants_arrived(outcome, id, now).filter(grant => {
    started <= grant.issued
      and now < plain_expiry(script, grant.loan, grant.issued)
      and not known.any(withdrawal => is_withdrawn(grant, withdrawal))
  })
}

fn expect_exact_priorities(script: Script) {
  outcome = simulation.run(script, keeps_log: true)
  for now, facts in history(script) {
    for number in 0..population {
      var expected = facts.own[number]
      for grant in valid_grants(script, outcome, ProcessId { number }, now) {
        expected = expected.map(level => max(level, grant.loan.priority))
      }

      expect state_at(outcome, number, now).priority() == expected
    }
  }
}

test "rules 1 and 3: a process runs at exactly the highest of its own priority and its valid loans" (
  seed: Int,
) {
  expect_exact_priorities(stormy_script(seed))
  expect_exact_priorities(mixed(stormy_script(seed)))
}

fn expect_real_chains(script: Script) {
  outcome = simulation.run(script)
  facts = history(script)
  for now in 0..script.end {
    for number in 0..population {
      :boosted(boost) = state_at(outcome, number, now) else continue
      loan = boost.loan
      lease = plain_expiry(script, loan, 0)
      var at = max(now - lease + 1, 0), holder = loan.origin
      while at < now and facts[at].own[holder.number] != loan.priority { at += 1 }
      expect facts[at].own[holder.number] == loan.priority

      // The requests were pending in the order that a loan would have gone through them.
      for hop in loan.path {
        request = script.request(hop.request)
        expect request.from == holder and request.to == hop.to
        while at < now and not facts[at].pending.has(hop.request.number) { at += 1 }
        expect facts[at].pending.has(hop.request.number)
        holder = hop.to
      }

      expect holder.number == number
      expect Set.of([loan.origin] + loan.path.map(hop => hop.to)).size == loan.path.size + 1
    }
  }
}

test "rules 2 and 5: each boost names an origin and a chain that were real within the last lease" (
  seed: Int,
) {
  expect_real_chains(stormy_script(seed))
  expect_real_chains(mixed(stormy_script(seed)))
}

// All that really ended: each request, and each priority that a switch lowered or a restart
// replaced.
fn true_withdrawals(script: Script) -> List<Withdrawal> {
  var found = List<Withdrawal>(), visible: ProcessId? = none
  for event in script.events {
    if event.action is :reply(id) | :cancel(id) {
      found.push(Withdrawal { basis: :request(id), at: event.at })
    }

    if event.action is :restart(id) {
      found.push(Withdrawal { basis: :priority_of(id), at: event.at, is_restart: true })
    }

    if event.action is :switch(shown) and visible != shown {
      for number, tab in script.members {
        id = ProcessId { number }
        when_visible = tab.visible_priority else continue
        is_lowered = (id == visible and tab.priority < when_visible)
          or (id == shown and when_visible < tab.priority)
        if is_lowered {
          found.push(Withdrawal { basis: :priority_of(id), at: event.at })
        }
      }

      visible = shown
    }
  }

  found
}

test "a withdrawal is only ever sent for something that ended at that time" (seed: Int) {
  script = stormy_script(seed)
  real = true_withdrawals(script)
  for sent in simulation.run(script, keeps_log: true).log {
    for withdrawal in sent.message.withdrawals {
      expect real.has(withdrawal) and withdrawal.at <= sent.sent
    }
  }
}

// This goes by the script and the loans that arrived, whatever became of the withdrawals.
fn expect_no_outdated_boosts(script: Script) {
  outcome = simulation.run(script, keeps_log: true)
  real = true_withdrawals(script)
  for now in 0..script.end {
    for number in 0..population {
      :boosted(boost) = state_at(outcome, number, now) else continue
      origin = boost.loan.origin
      for newer in grants_arrived(outcome, ProcessId { number }, now) {
        if newer.loan.origin != origin or newer.issued <= boost.issued { continue }
        expect not real.any(fall => {
          fall.basis == :priority_of(origin) and boost.issued < fall.at <= newer.issued
        })
      }
    }
  }
}

test "rule 3: no loan outlasts newer word from an origin that has since fallen or restarted" (
  seed: Int,
) {
  expect_no_outdated_boosts(stormy_script(seed))
  expect_no_outdated_boosts(crowded_script(seed))
  expect_no_outdated_boosts(mixed(stormy_script(seed)))
  expect_no_outdated_boosts(mixed(tangled_script(seed)))
}

test "for a lease after a restart, each of the origin's loans carries one withdrawal that covers it" (
  seed: Int,
) {
  for script in [mixed(stormy_script(seed)), mixed(tangled_script(seed))] {
    restarts = true_withdrawals(script).filter(each => each.is_restart)
    for sent in simulation.run(script, keeps_log: true).log {
      for grant in sent.message.grants {
        basis = loans.Basis.priority_of(grant.loan.origin)
        carried = sent.message.withdrawals.filter(each => each.basis == basis)
        expect carried.size <= 1
        for restart in restarts {
          if restart.basis != basis or grant.issued < restart.at { continue }
          if sent.sent >= plain_expiry(script, grant.loan, restart.at) { continue }
          expect carried is [latest] and latest.at >= restart.at
        }
      }
    }
  }
}

// `to` is the first millisecond after the boost.
fn expect_true_ending(script: Script, outcome: Outcome, id: ProcessId, boost: Boost, to: Int) {
  expect (boost.ending is :still_held) == (to == script.end)
  expect (boost.ending is :crashed) == script.events.has(Event { at: to, action: :crash(id) })

  is_still_valid = valid_grants(script, outcome, id, to).any(grant => grant.loan == boost.loan)
  match boost.ending {
    :still_held | :crashed => {}
    :outranked => {
      expect is_still_valid
      expect match state_at(outcome, id.number, to) {
        :own(priority) => priority >= boost.loan.priority
        :boosted(next) => next.loan.priority > boost.loan.priority
        :down => false
      }
    }
    :lapsed(flaw) => {
      expect not is_still_valid
      expect match flaw {
        :expired => to == plain_expiry(script, boost.loan, boost.issued)
          and not grants_arrived(outcome, id, to)
            .any(grant => { grant.loan == boost.loan and grant.issued > boost.issued })
        :withdrawn(cause) => is_withdrawn(Grant { loan: boost.loan, issued: boost.issued }, cause)
          and withdrawals_known(script, outcome, id, to).has(cause)
          and true_withdrawals(script).has(cause)
        :older_than_process => false
      }
    }
  }
}

fn expect_true_boosts(script: Script) {
  outcome = simulation.run(script, keeps_log: true)
  for number, timeline in outcome.timelines {
    id = ProcessId { number }
    for index, span in timeline.spans {
      to = timeline.spans.get(index + 1)?.from else script.end
      expect span.from < to
      :boosted(boost) = span.state else continue

      // The loan that it names was valid throughout, and the time is that of its last renewal.
      for now in span.from..to {
        renewals = valid_grants(script, outcome, id, now).filter(grant => grant.loan == boost.loan)
        latest = renewals.map(grant => grant.issued).max()
        expect latest is not none
        if now == to - 1 { expect latest == boost.issued }
      }

      // At that time the origin had the priority, was waiting, and did send the loan.
      first = Grant {
        loan: Loan { ..boost.loan, path: [boost.loan.path[0]] },
        issued: boost.issued,
      }

      facts = facts_at(script, boost.issued)
      expect facts.own[boost.loan.origin.number] == boost.loan.priority
      expect facts.pending.has(boost.loan.path[0].request.number)
      expect outcome.log.any(sent => {
        sent.from == boost.loan.origin
          and sent.sent == boost.issued
          and sent.message.grants.has(first)
      })

      expect_true_ending(script, outcome, id, boost, to)
    }
  }
}

// Times are so short that expiries, renewals and withdrawals often fall in the same millisecond.
pub fn crowded_script(seed: Int) -> Script {
  random_script(seed, "lease 5 renew 2\nnetwork delay 1..4 loss 20%", :crashes_and_links, 6)
}

test "rule 5: each boost's time of issue and its ending are true" (seed: Int) {
  expect_true_boosts(stormy_script(seed))
  expect_true_boosts(crowded_script(seed))
  expect_true_boosts(mixed(crowded_script(seed)))
}

// Judges each loan that reached a process by all that the process knew at the end of that
// millisecond.
fn expect_true_refusals(script: Script) {
  outcome = simulation.run(script, keeps_log: true)
  facts = history(script)
  var expired = 0
  for number in 0..population {
    id = ProcessId { number }
    var listed = outcome.late_grants.filter(late => late.process == id).reversed()
    inbound = outcome.log.filter(sent => sent.message.to == id)
    for sent in inbound.sorted_by(sent => sent.arrives else 0) {
      now = sent.arrives else continue
      started = facts.get(now)?.started else continue
      if facts[now].own[number] is none or started[number] == now { continue }

      known = withdrawals_known(script, outcome, id, now)

      // A withdrawal from before its restart may have been forgotten.
      remembered = known.filter(withdrawal => withdrawal.at > started[number])
      for grant in sent.message.grants {
        if now >= plain_expiry(script, grant.loan, grant.issued) {
          expired += 1
          continue
        }

        is_too_old = grant.issued < started[number]
        if not is_too_old and not known.any(cause => is_withdrawn(grant, cause)) { continue }
        late = listed.pop() else panic("a refusal isn't listed")
        expect late.at == now and late.refusal.grant == grant
        expect match late.refusal.flaw {
          :withdrawn(cause) => known.has(cause) and is_withdrawn(grant, cause)
          :older_than_process => {
            is_too_old and not remembered.any(cause => is_withdrawn(grant, cause))
          }
          :expired => false
        }
      }
    }

    expect listed.is_empty()
  }

  expect outcome.expired_on_arrival == expired
  expect outcome.sent == outcome.log.size
  expect outcome.lost == outcome.log.count(sent => sent.arrives is none)
}

test "exactly the loans that were refused are listed, with true reasons and totals" (seed: Int) {
  expect_true_refusals(stormy_script(seed))
  expect_true_refusals(crowded_script(seed))
  expect_true_refusals(mixed(stormy_script(seed)))
}

// The times at which this tab is shown or hidden.
fn switches_of(script: Script, id: ProcessId) -> List<Int> {
  var times = List<Int>(), visible: ProcessId? = none
  for event in script.events {
    :switch(shown) = event.action else continue
    if (visible == id) != (shown == id) { times.push(event.at) }
    visible = shown
  }

  times
}

test "a process renews at exactly its own period, hidden, visible or restarted" (seed: Int) {
  script = mixed(tangled_script(seed))
  log = simulation.run(script, keeps_log: true).log
  facts = history(script)
  for number, request in script.requests {
    if request.from == request.to { continue }
    period = script.members[request.from.number].timing?.renewal else script.timing.renewal
    switches = switches_of(script, request.from)
    var expected = List<Int>()
    for now in 0..script.end {
      is_due = expected.is_empty() or expected.last() == now - period or switches.has(now)
      if is_due and facts[now].pending.has(number) { expected.push(now) }
    }

    renewals = log.filter(sent => {
      sent.message.grants.any(grant => grant.loan.path is [hop] and hop.request.number == number)
    })

    expect renewals.map(sent => Int(sent.sent)) == expected
  }
}

// The priorities that a central scheduler would give, if it saw every pending request.
fn ideal_priorities(script: Script, facts: Facts) -> List<Int?> {
  var levels = copy facts.own
  for _ in 0..population {
    for number in facts.pending {
      request = script.requests[number]
      if levels[request.from.number] is some(lent) and levels[request.to.number] is some(level) {
        levels[request.to.number] = max(level, lent)
      }
    }
  }

  levels
}

fn expect_ideal_when_quiet(script: Script, quiet_for: Int) {
  outcome = simulation.run(script)
  for now, facts in history(script) {
    if now - facts.last_event < quiet_for { continue }
    for number, level in ideal_priorities(script, facts) {
      expect state_at(outcome, number, now).priority() == level
    }
  }
}

test "rule 4: with no loss, a lease after any event, it agrees with a central scheduler" (
  seed: Int,
) {
  script = random_script(seed, "lease 30 renew 8\nnetwork delay 1..5", :crashes, 70)
  expect_ideal_when_quiet(script, 30)
}

test "rule 4: so it does with mixed timings, if each lease covers its renewal and four hops" (
  seed: Int,
) {
  var script = random_script(seed, "lease 30 renew 8\nnetwork delay 1..5", :crashes, 70)
  for number, renewal in [2, 15, 30] {
    script.members[number].timing = Timing { lease: renewal + 22, renewal }
  }

  expect_ideal_when_quiet(script, 52)  // The longest lease.
}

test "with no loss or crash, it agrees without waiting for any renewal or expiry" (seed: Int) {
  script = random_script(seed, "lease 9000 renew 8000\nnetwork delay 1..5", :nothing, 50)
  expect_ideal_when_quiet(script, 40)  // Four hops to withdraw, and four to lend again.
}

// Links fail and recover, on a network that otherwise loses nothing.
fn patchy_script(seed: Int) -> Script {
  random_script(seed, "lease 45 renew 8\nnetwork delay 1..5", :crashes_and_links, 70)
}

// What a central scheduler would give, if it saw only the requests whose links are sound.
fn assured_priorities(script: Script, facts: Facts) -> List<Int?> {
  var pending = copy facts.pending
  pending.retain(number => {
    request = script.requests[number]
    not facts.faulty.has(Link { from: request.from, to: request.to })
  })

  ideal_priorities(script, Facts { ..facts, pending })
}

// Once every link has recovered, the two bounds are the same.
test "rule 4: urgency crosses every link that's sound or has recovered, and no stale loan stays" (
  seed: Int,
) {
  script = patchy_script(seed)
  outcome = simulation.run(script)
  for now, facts in history(script) {
    quiet_for = now - facts.last_event
    if quiet_for < 28 { continue }  // One renewal period, and four hops.
    (lowest, highest) = (assured_priorities(script, facts), ideal_priorities(script, facts))
    for number in 0..population {
      level = state_at(outcome, number, now).priority() else continue
      expect level >= (lowest[number] else panic("it's running"))
      if quiet_for >= script.timing.lease {
        expect level <= (highest[number] else panic("it's running"))
      }
    }
  }
}

test "the patchy scripts do starve processes, and then give their links time to recover" {
  var recoveries = 0
  for seed in 0..20 {
    script = patchy_script(seed)
    outcome = simulation.run(script)
    facts = history(script)
    for now in 1..script.end - 45 {
      has_recovered = facts[now].faulty.is_empty() and not facts[now - 1].faulty.is_empty()
      if not has_recovered or facts[now + 45].last_event > now { continue }
      if now - facts[now - 1].last_event < 28 { continue }
      for number, level in ideal_priorities(script, facts[now]) {
        if state_at(outcome, number, now).priority() != level { recoveries += 1 }
      }
    }
  }

  expect recoveries >= 5
}

test "the stormy scripts do reach late renewals, long paths and every way for a boost to end" {
  outcomes = List.filled_by(30, seed => simulation.run(stormy_script(seed)))
  flaws = outcomes.flat_map(outcome => outcome.late_grants.map(late => late.refusal.flaw))
  expect flaws.count(flaw => flaw is :withdrawn(_)) > 30 and flaws.has(:older_than_process)

  spans = outcomes.flat_map(outcome => outcome.timelines.flat_map(timeline => timeline.spans))
  boosts = spans.filter_map(span => if span.state is :boosted(boost) { boost } else { none })
  endings = boosts.map(boost => boost.ending)
  expect boosts.any(boost => boost.loan.path.size >= 3)
  expect endings.has(each(:still_held, :outranked, :crashed, :lapsed(:expired)))
  expect endings.any(ending => ending is :lapsed(:withdrawn(_)))
}
