// Plain, slow models that the tests judge a run by. They're written from the rules' words, and call
// nothing in leases.stet, ledger.stet, loans.stet or process.stet, so that one slip can't change
// both sides of a test.
import ./loans { Grant, Loan, ProcessId, Withdrawal }
import ./network { Link }
import ./script { Script }
import ./simulation { Outcome }
import ./timeline { State }

// What is really so in one millisecond, going by the script alone.
pub data Facts {
  own: List<Int?>,  // none for a process that's down
  started: List<Int>,
  pending: Set<Int>,
  faulty: Set<Link>,
  last_event: Int,
}

pub fn facts_at(script: Script, now: Int) -> Facts {
  var visible: Int? = none, down = Set<Int>(), pending = Set<Int>(), last_event = 0
  var started = List.filled(script.members.size, 0), faulty = Set<Link>()
  for event in script.events.filter(event => event.at <= now) {
    last_event = event.at
    match event.action {
      :request(id) => pending.add(id.number)
      :reply(id) | :cancel(id) => _ = pending.swap_remove(id.number)
      :switch(id) => visible = id.number
      :crash(id) => {
        down.add(id.number)
        pending.retain(number => script.requests[number].from != id)
      }
      :restart(id) => {
        _ = down.swap_remove(id.number)
        started[id.number] = event.at
      }
      :link(link, conditions) => {
        if conditions == script.conditions {
          _ = faulty.swap_remove(link)
        } else {
          faulty.add(link)
        }
      }
    }
  }

  var own = List<Int?>()
  for number, member in script.members {
    level = if visible == number {
      member.visible_priority else member.priority
    } else {
      member.priority
    }

    own.push(if down.has(number) { none } else { level })
  }

  Facts { own, started, pending, faulty, last_event }
}

pub fn history(script: Script) -> List<Facts> {
  List.filled_by(script.end, now => facts_at(script, now))
}

// All that really ended: each request, and each priority that a switch lowered or a restart
// replaced.
pub fn true_withdrawals(script: Script) -> List<Withdrawal> {
  var found = List<Withdrawal>(), visible: ProcessId? = none
  for event in script.events {
    if event.action is :reply(id) | :cancel(id) {
      found.push(Withdrawal { reason: :request_ended(id), at: event.at })
    }

    if event.action is :restart(id) {
      found.push(Withdrawal { reason: :restarted(id), at: event.at })
    }

    if event.action is :switch(shown) and visible != shown {
      for number, tab in script.members {
        id = ProcessId { number }
        when_visible = tab.visible_priority else continue
        is_lowered = (id == visible and tab.priority < when_visible)
          or (id == shown and when_visible < tab.priority)
        if is_lowered {
          found.push(Withdrawal { reason: :lowered(id), at: event.at })
        }
      }

      visible = shown
    }
  }

  found
}

// The times at which this tab is shown or hidden.
pub fn switches_of(script: Script, id: ProcessId) -> List<Int> {
  var times = List<Int>(), visible: ProcessId? = none
  for event in script.events {
    :switch(shown) = event.action else continue
    if (visible == id) != (shown == id) { times.push(event.at) }
    visible = shown
  }

  times
}

// The priorities that a central scheduler would give, if it saw every pending request.
pub fn ideal_priorities(script: Script, facts: Facts) -> List<Int?> {
  var levels = copy facts.own
  for _ in script.members {
    for number in facts.pending {
      request = script.requests[number]
      if levels[request.from.number] is some(lent) and levels[request.to.number] is some(level) {
        levels[request.to.number] = max(level, lent)
      }
    }
  }

  levels
}

// What a central scheduler would give, if it saw only the requests whose links are sound.
pub fn assured_priorities(script: Script, facts: Facts) -> List<Int?> {
  var pending = copy facts.pending
  pending.retain(number => {
    request = script.requests[number]
    not facts.faulty.has(Link { from: request.from, to: request.to })
  })

  ideal_priorities(script, Facts { ..facts, pending })
}

// The first millisecond in which a loan that was issued at this time is no longer good.
pub fn plain_expiry(script: Script, loan: Loan, issued: Int) -> Int {
  issued + (script.members[loan.origin.number].timing?.lease else script.timing.lease)
}

// Says whether it's this origin's fall in priority or its restart.
pub fn is_from(withdrawal: Withdrawal, origin: ProcessId) -> Bool {
  withdrawal.reason is :lowered(id) | :restarted(id) and id == origin
}

pub fn is_withdrawn(grant: Grant, withdrawal: Withdrawal) -> Bool {
  grant.issued < withdrawal.at
    and (is_from(withdrawal, grant.loan.origin)
      or grant.loan.path.any(hop => withdrawal.reason == :request_ended(hop.request)))
}

pub fn state_at(outcome: Outcome, number: Int, now: Int) -> State {
  span = outcome.timelines[number].spans.last_where(span => span.from <= now)
  span?.state else panic("a timeline begins at 0")
}

// Every withdrawal that has come to a process, in this life or an earlier one, and its own replies.
pub fn withdrawals_known(
  script: Script,
  outcome: Outcome,
  id: ProcessId,
  now: Int,
) -> List<Withdrawal> {
  var known = List<Withdrawal>()
  for sent in outcome.log {
    if sent.message.to == id and sent.arrives is some(at) and at <= now {
      known.extend(sent.message.withdrawals)
    }
  }

  for event in script.events {
    if event.at <= now and event.action is :reply(request) and script.request(request).to == id {
      known.push(Withdrawal { reason: :request_ended(request), at: event.at })
    }
  }

  known
}

// Every grant that has come to a process, whether it was valid or not.
pub fn grants_arrived(outcome: Outcome, id: ProcessId, now: Int) -> List<Grant> {
  outcome.log
    .filter(sent => sent.message.to == id and sent.arrives is some(at) and at <= now)
    .flat_map(sent => sent.message.grants)
}

pub fn valid_grants(script: Script, outcome: Outcome, id: ProcessId, now: Int) -> List<Grant> {
  known = withdrawals_known(script, outcome, id, now)
  started = facts_at(script, now).started[id.number]
  grants_arrived(outcome, id, now).filter(grant => {
    started <= grant.issued
      and now < plain_expiry(script, grant.loan, grant.issued)
      and not known.any(withdrawal => is_withdrawn(grant, withdrawal))
  })
}
