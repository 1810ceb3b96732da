// What a process sends through one of its own requests.
part of process

// One of the process's own requests.
type Wait {
  hop: Hop,
  renew_at: Time,
  is_over: Bool = false,

  // The lowest that the process's own priority has been at a step. All that was borrowed above that
  // has been passed on, unless it's in the backlog.
  floor: Priority? = none,

  // What has been lent through it, by the loan that each extends. A grant that has expired may stay
  // here for as long as that loan is held.
  lent: Map<Loan, Lent> = Map(),
  next_number: Int = 0,
}

// The latest issue of a loan. They're numbered as they're first lent, and withdrawn in that order.
data Lent { grant: Grant, number: Int }

spec fn was_sent(sent: [Message], to: ProcessId, grant: Grant) -> Bool {
  any message in sent { message.to == to and message.grants.has(grant) }
}

spec fn has_been_to(loan: Loan, id: ProcessId) -> Bool {
  loan.origin == id or any hop in loan.path { hop.to == id }
}

spec fn extends(loan: Loan, source: Loan, hop: Hop) -> Bool {
  loan.origin == source.origin
    and loan.priority == source.priority
    and loan.path == source.path + [hop]
}

// Says that the loan has been sent through this request, as issued at `since` or later, or else
// that it would have gone around a circle.
spec fn has_lent(sent: [Message], source: Loan, hop: Hop, since: Int) -> Bool {
  has_been_to(source, hop.to) or any grant: Grant {
    was_sent(sent, hop.to, grant) and extends(grant.loan, source, hop) and grant.issued >= since
  }
}

// Says that a loan that's held has been lent as it now stands, which has this loan's origin, is at
// least this high, and was issued no earlier.
spec fn has_passed_on(
  sent: [Message],
  held: Holdings,
  hop: Hop,
  loan: Loan,
  issued: Time,
  least: Int,
) -> Bool {
  any latest: Loan {
    held.issued(latest) is some(renewed)
      and latest.origin == loan.origin
      and latest.priority >= least
      and renewed >= issued
      and has_lent(sent, latest, hop, renewed)
  }
}

spec fn Wait.has_kept_up(
  self,
  sent: [Message],
  held: Holdings,
  later: Backlog,
  loan: Loan,
) -> Bool {
  issued = held.issued(loan) else return true
  floor = @floor else return true
  loan.priority <= floor
    or later.has(loan)
    or has_passed_on(sent, held, @hop, loan, issued, loan.priority)
}

// Says that whatever the request has yet to carry is among the offered grants, or can wait in the
// backlog.
spec fn Wait.needs_only(
  self,
  offered: [Grant],
  sent: [Message],
  held: Holdings,
  later: Backlog,
  own: Priority,
) -> Bool {
  every grant in offered { held.issued(grant.loan) == grant.issued } and every loan: Loan {
    if held.issued(loan) is some(issued) and loan.priority > min(@floor else own, own) {
      has_passed_on(sent, held, @hop, loan, issued, loan.priority)
        or ((loan.priority <= own or stands_in(offered, loan, issued, own + 1))
          and (later.has(loan) or stands_in(offered, loan, issued, loan.priority)))
    }
  }
}

// A request that has carried all that it needed is up to date.
proof fn catches_up(
  was: Wait,
  wait: Wait,
  before: [Message],
  messages: [Message],
  held: Holdings,
  later: Backlog,
  offered: [Grant],
  own: Priority,
) {
  require was.needs_only(offered, before, held, later, own)
  require wait.hop == was.hop and wait.floor == min(was.floor else own, own)
  require every source in offered {
    has_lent(before + messages, source.loan, was.hop, source.issued)
  }

  claim every loan: Loan { wait.has_kept_up(before + messages, held, later, loan) }
  claim every loan: Loan {
    if held.issued(loan) is some(issued) and loan.priority > own {
      has_passed_on(before + messages, held, wait.hop, loan, issued, own + 1)
    }
  }
}

// Says what `has_lent` does, going by the wait's own record.
spec fn Wait.has_noted(self, source: Loan, since: Int) -> Bool {
  has_been_to(source, @hop.to) or (@lent.get(source) is some(lent) and lent.grant.issued >= since)
}

spec fn Wait.has_sent_its_loans(self, sent: [Message]) -> Bool {
  every _, lent in @lent { was_sent(sent, @hop.to, lent.grant) }
}

spec fn Wait.has_renewed(self, sent: [Message], own: Loan, renewal: Period) -> Bool {
  has_lent(sent, own, @hop, @renew_at - renewal)
}

spec fn has_ended(ledger: Ledger, request: RequestId) -> Bool {
  any withdrawal in ledger.heard { withdrawal.reason == :request_ended(request) }
}

spec fn has_run_out(ledger: Ledger, grant: Grant) -> Bool {
  ledger.now >= grant.issued + ledger.leases.of(grant.loan.origin)
}

// Says that a grant that was sent to a process needs no withdrawal, or has had one. The last case
// takes a grant that's dated in the future, which no process sends.
spec fn is_settled(sent: [Message], ledger: Ledger, to: ProcessId, grant: Grant) -> Bool {
  has_run_out(ledger, grant)
    or any message in sent { message.to == to and settles(message, grant) }
    or is_dated_after_its_request(ledger, grant)
}

// Says that each grant in `earlier` is still valid, or has been settled.
spec fn has_settled_all_invalid(earlier: [Message], sent: [Message], ledger: Ledger) -> Bool {
  every message in earlier {
    every grant in message.grants {
      ledger.is_valid(grant) or is_settled(sent, ledger, message.to, grant)
    }
  }
}

// Says that each grant that was sent has been settled, or else one of the requests remembers it.
spec fn tracks_all_unsettled(waits: [Wait], sent: [Message], ledger: Ledger) -> Bool {
  every message in sent {
    every grant in message.grants {
      is_settled(sent, ledger, message.to, grant)
        or any wait in waits { wait.tracks(message.to, grant) }
    }
  }
}

// Says that the message takes the grant back, or renews its loan.
spec fn settles(message: Message, grant: Grant) -> Bool {
  any withdrawal in message.withdrawals { takes_back(withdrawal, grant) }
    or any later in message.grants { later.loan == grant.loan and later.issued > grant.issued }
}

spec fn is_dated_after_its_request(ledger: Ledger, grant: Grant) -> Bool {
  last = grant.loan.path.last() else return false
  any withdrawal in ledger.heard {
    withdrawal.reason == :request_ended(last.request) and withdrawal.at <= grant.issued
  }
}

spec fn Wait.tracks(self, to: ProcessId, grant: Grant) -> Bool {
  @hop.to == to and any _, lent in @lent { lent.grant == grant }
}

spec fn Wait.is_sound(self, ledger: Ledger) -> Bool {
  every source, lent in @lent {
    extends(lent.grant.loan, source, @hop) and lent.grant.issued >= ledger.started
  }
}

spec fn Wait.has_none_withdrawn(self, ledger: Ledger) -> Bool {
  every _, lent in @lent {
    has_run_out(ledger, lent.grant) or ledger.is_valid(lent.grant)
  }
}

// Says that each grant extends one of `own`, or else one whose withdrawal the ledger would show.
spec fn Wait.is_watched(self, ledger: Ledger, own: [Loan]) -> Bool {
  every source, lent in @lent {
    offer = Grant { loan: source, issued: lent.grant.issued }
    own.has(source) or (ledger.received.has(offer) and ledger.hides_no_end(offer))
  }
}

// Says that each grant extends a loan that's valid or among these, unless it has expired.
spec fn Wait.doubts_only(self, ledger: Ledger, sources: [Loan]) -> Bool {
  every source, lent in @lent {
    sources.has(source)
      or has_run_out(ledger, lent.grant)
      or ledger.is_valid(Grant { loan: source, issued: lent.grant.issued })
  }
}

// Says whether the request needs only the loans that have changed or are in the backlog.
fn Wait.has_caught_up(self, own: Priority) -> Bool { @floor is some(floor) and floor <= own }

// A withdrawal travels with the loan that takes its place, so that the priority at the other end
// doesn't dip between them.
fn Wait.update(
  edit self,
  ledger: Ledger,
  doubts: Doubts,
  own: Grant,
  borrowed: [Grant],
  renewal: Period,
) -> Message {
  proved require @is_sound(ledger) and @doubts_only(ledger, doubts.loans)
  proved require doubts.since <= ledger.now
  claim @floor == min((old @floor) else own.loan.priority, own.loan.priority)
  claim @hop == old @hop and @is_over == old @is_over and result.to == @hop.to
  claim every withdrawal in result.withdrawals { ledger.heard.has(withdrawal) }
  claim every grant in result.grants { not @is_over and grant.loan.path.last() == @hop }
  claim every source, lent in @lent {
    offer = Grant { loan: source, issued: lent.grant.issued }
    extends(lent.grant.loan, source, @hop)
      and (((old @lent).get(source) == lent
          and (has_run_out(ledger, offer) or ledger.is_valid(offer)))
        or (result.grants.has(lent.grant) and (offer == own or borrowed.has(offer))))
  }

  claim if @is_over or ledger.now < old @renew_at {
    @renew_at == old @renew_at
  } else {
    @renew_at == ledger.now + renewal and @has_noted(own.loan, own.issued)
  }

  claim @is_over or every source in borrowed { @has_noted(source.loan, source.issued) }
  claim every grant in result.grants {
    continues(grant, own, result.to)
      or any source in borrowed { continues(grant, source, result.to) }
  }

  // It stops tracking a grant only when that's settled, and settles each that's no longer valid.
  claim every source, lent in old @lent {
    has_run_out(ledger, lent.grant)
      or settles(result, lent.grant)
      or (ledger.is_valid(lent.grant) and @lent.get(source) == lent)
  }

  claim not @is_over or @has_none_withdrawn(ledger)
  claim every grant in result.grants { @tracks(result.to, grant) or settles(result, grant) }

  claim carries_origins_withdrawals(result, ledger)

  if not @has_caught_up(own.loan.priority) { @floor = own.loan.priority }
  withdrawals = @take_back(ledger, doubts)
  spec kept = @lent
  var grants = List<Grant>()
  if not @is_over {
    if ledger.now >= @renew_at {
      @renew_at = ledger.now + renewal
      if @pass_on(ledger, own) is some(grant) { grants.push(grant) }
    }

    for index, source in borrowed {
      invariant every key, lent in @lent { extends(lent.grant.loan, key, @hop) }
      invariant every seen in borrowed[..index] { @has_noted(seen.loan, seen.issued) }
      invariant ledger.now < old @renew_at or @has_noted(own.loan, own.issued)
      invariant every key, lent in @lent {
        offer = Grant { loan: key, issued: lent.grant.issued }
        kept.get(key) == lent or (grants.has(lent.grant) and (offer == own or borrowed.has(offer)))
      }

      invariant every key, was in kept {
        @lent.get(key) is some(lent)
          and (lent == was
            or (grants.has(lent.grant)
              and lent.grant.loan == was.grant.loan
              and lent.grant.issued > was.grant.issued))
      }

      invariant every grant in grants {
        continues(grant, own, @hop.to) or any seen in borrowed { continues(grant, seen, @hop.to) }
      }

      invariant every grant in grants {
        any key: Loan {
          @lent.get(key) is some(lent)
            and lent.grant.loan == grant.loan
            and lent.grant.issued >= grant.issued
            and grants.has(lent.grant)
        }
      }

      if @pass_on(ledger, source) is some(grant) { grants.push(grant) }
    }
  }

  with_origins_withdrawals(Message { to: @hop.to, withdrawals, grants }, ledger)
}

// The first word of a fall in priority may be lost or slow, and a restart sends none, so the
// origin's later loans carry the latest of them. Otherwise a late renewal of the old priority could
// be taken after one of the new.
fn with_origins_withdrawals(take message: Message, ledger: Ledger) -> Message {
  claim carries_origins_withdrawals(result, ledger)
  claim result.to == (old message).to and result.grants == (old message).grants
  claim every withdrawal in (old message).withdrawals { result.withdrawals.has(withdrawal) }
  claim every withdrawal in result.withdrawals {
    (old message).withdrawals.has(withdrawal) or ledger.heard.has(withdrawal)
  }

  // Each grant has a different origin, so only the withdrawals that were there at first can repeat.
  count = message.withdrawals.size
  for grant in message.grants {
    latest = ledger.recent_withdrawal_by(grant.loan.origin) else continue
    if not message.withdrawals[..count].has(latest) { message.withdrawals.push(latest) }
  }

  message
}

// Extends a grant through this request. Returns none if that has been sent already, or if it would
// go around a circle, back to a process that it has been through.
fn Wait.pass_on(edit self, ledger: Ledger, source: Grant) -> Grant? {
  proved require every key, lent in @lent { extends(lent.grant.loan, key, @hop) }
  claim every key, lent in @lent { extends(lent.grant.loan, key, @hop) }
  claim identical(self, Wait { ..old self, lent: @lent, next_number: @next_number })
  claim @has_noted(source.loan, source.issued)
  claim every key: Loan {
    (key == source.loan and result is not none) or @lent.get(key) == (old @lent).get(key)
  }

  claim if result is some(grant) {
    continues(grant, source, @hop.to)
      and grant.loan.path.last() == @hop
      and @lent.get(source.loan) is some(lent)
      and lent.grant == grant
  }

  claim if result is some(grant) and (old @lent).get(source.loan) is some(was) {
    was.grant.loan == grant.loan and was.grant.issued < grant.issued
  }

  if source.loan.has_visited(@hop.to) { return none }
  if edit @lent.get(source.loan) is some(lent) {
    if lent.grant.issued >= source.issued { return none }
    if ledger.now < ledger.leases.expiry(lent.grant) {
      lent.grant.issued = source.issued
      return lent.grant
    }
  }

  // A grant that has expired is lent anew, under a new number, just as if it had been forgotten
  // already. Whether it has been depends on what `forget_invalid` happened to visit, and that
  // mustn't show in the order of withdrawals.
  grant = Grant { loan: source.loan.extended(@hop), issued: source.issued }
  @lent[source.loan] = Lent { grant, number: @next_number }
  @next_number += 1
  grant
}

// Forgets what was lent and is no longer valid, and returns the withdrawals that caused any of it.
fn Wait.take_back(edit self, ledger: Ledger, doubts: Doubts) -> List<Withdrawal> {
  proved require @is_sound(ledger) and @doubts_only(ledger, doubts.loans)
  proved require doubts.since <= ledger.now
  claim identical(self, Wait { ..old self, lent: @lent })
  claim every cause in result { ledger.heard.has(cause) }
  claim every source, lent in @lent { (old @lent).get(source) == lent }
  claim @has_none_withdrawn(ledger)
  claim every source, lent in old @lent {
    @lent.get(source) == lent
      or has_run_out(ledger, lent.grant)
      or any cause in result { takes_back(cause, lent.grant) }
  }

  var ended = @forget_invalid(ledger, doubts.loans)
  if ended.is_empty() { return [] }
  ended.sort_by(lent => lent.number)
  var causes = List<Withdrawal>()
  for index, lent in ended {
    invariant every seen in ended[..index] {
      has_run_out(ledger, seen.grant) or any cause in causes { takes_back(cause, seen.grant) }
    }

    // What had expired by the last step needs no withdrawal.
    if ledger.leases.expiry(lent.grant) <= doubts.since { continue }
    for cause in ledger.withdrawals_of(lent.grant) { causes.push_unique(cause) }
  }

  causes
}

// Removes and returns the grants that are no longer valid. While the request lasts, only those that
// extend one of `sources` can have been withdrawn, so it goes through whichever list is shorter.
fn Wait.forget_invalid(edit self, ledger: Ledger, sources: [Loan]) -> List<Lent> {
  proved require @is_sound(ledger) and @doubts_only(ledger, sources)
  claim identical(self, Wait { ..old self, lent: @lent })
  claim every source, lent in @lent { (old @lent).get(source) == lent }
  claim every source, lent in old @lent { @lent.get(source) == lent or result.has(lent) }
  claim every lent in result {
    lent.grant.issued >= ledger.started and not ledger.is_valid(lent.grant)
  }

  claim @has_none_withdrawn(ledger)

  var invalid = List<Loan>()
  if sources.size >= @lent.size or ledger.knows_end_of(:request(@hop.request)) {
    for source, lent in @lent {
      invariant every each in invalid { @has_invalid(ledger, each) }
      invariant every seen, _ in @lent {
        _rest.has(seen) or not @has_invalid(ledger, seen) or invalid.has(seen)
      }

      if lent.is_flawed(ledger) { invalid.push(source) }
    }
  } else {
    for index, source in sources {
      invariant every each in invalid { @has_invalid(ledger, each) }
      invariant every seen in sources[..index] {
        not @has_invalid(ledger, seen) or invalid.has(seen)
      }

      if @lent.get(source) is some(lent) and lent.is_flawed(ledger) { invalid.push(source) }
    }
  }

  prove every source, lent in @lent {
    invalid.has(source) or has_run_out(ledger, lent.grant) or not @has_invalid(ledger, source)
  }

  var ended = List<Lent>()
  for index, source in invalid {
    invariant every each, lent in @lent {
      (old @lent).get(each) == lent and not invalid[..index].has(each)
    }

    invariant every each, lent in old @lent { @lent.get(each) == lent or ended.has(lent) }
    invariant every lent in ended {
      lent.grant.issued >= ledger.started and not ledger.is_valid(lent.grant)
    }

    if @lent.swap_remove(source) is some(lent) { ended.push(lent) }
  }

  ended
}

spec fn Wait.has_invalid(self, ledger: Ledger, source: Loan) -> Bool {
  @lent.get(source) is some(lent) and not ledger.is_valid(lent.grant)
}

fn Lent.is_flawed(self, ledger: Ledger) -> Bool { ledger.flaw(@grant) is not none }
