// What a process sends through one of its own requests.
part of process

// One of the process's own requests.
type Wait {
  hop: Hop,
  renew_at: Time,
  is_over: Bool = false,

  // The lowest that the process's own priority has been at a step. All that was borrowed above that
  // has been passed on, unless it's in the backlog.
  floor: Priority? = none,

  // What has been lent through it and is still valid, with the latest issue of each loan.
  lent: Map<Loan, Time> = Map(),
}

spec fn was_sent(sent: [Message], to: ProcessId, grant: Grant) -> Bool {
  any message in sent { message.to == to and message.grants.has(grant) }
}

spec fn has_been_to(loan: Loan, id: ProcessId) -> Bool {
  loan.origin == id or any hop in loan.path { hop.to == id }
}

spec fn extends(loan: Loan, source: Loan, hop: Hop) -> Bool {
  loan.origin == source.origin
    and loan.priority == source.priority
    and loan.path == source.path + [hop]
}

// Says that the loan has been sent through this request, as issued at `since` or later, or else
// that it would have gone around a circle.
spec fn has_lent(sent: [Message], source: Loan, hop: Hop, since: Int) -> Bool {
  has_been_to(source, hop.to) or any grant: Grant {
    was_sent(sent, hop.to, grant) and extends(grant.loan, source, hop) and grant.issued >= since
  }
}

// The same, going by the wait's own record.
spec fn Wait.has_noted(self, source: Loan, since: Int) -> Bool {
  has_been_to(source, @hop.to)
    or any loan, issued in @lent { extends(loan, source, @hop) and issued >= since }
}

spec fn Wait.has_sent_its_loans(self, sent: [Message]) -> Bool {
  every loan, issued in @lent { was_sent(sent, @hop.to, Grant { loan, issued }) }
}

spec fn Wait.has_renewed(self, sent: [Message], own: Loan, renewal: Period) -> Bool {
  has_lent(sent, own, @hop, @renew_at - renewal)
}

spec fn has_ended(ledger: Ledger, request: RequestId) -> Bool {
  any withdrawal in ledger.heard { withdrawal.basis == :request(request) }
}

// Says that a grant that was sent to a process needs no withdrawal, or has had one. The last case
// takes a grant that's dated in the future, which no process sends.
spec fn is_settled(sent: [Message], ledger: Ledger, to: ProcessId, grant: Grant) -> Bool {
  ledger.now >= grant.issued + ledger.leases.of(grant.loan.origin)
    or any message in sent { message.to == to and settles(message, grant) }
    or is_dated_after_its_request(ledger, grant)
}

// Says that the message takes the grant back, or renews its loan.
spec fn settles(message: Message, grant: Grant) -> Bool {
  any withdrawal in message.withdrawals { takes_back(withdrawal, grant.loan, grant.issued) }
    or any later in message.grants { later.loan == grant.loan and later.issued > grant.issued }
}

spec fn is_dated_after_its_request(ledger: Ledger, grant: Grant) -> Bool {
  last = grant.loan.path.last() else return false
  any withdrawal in ledger.heard {
    withdrawal.basis == :request(last.request) and withdrawal.at <= grant.issued
  }
}

spec fn Wait.tracks(self, to: ProcessId, grant: Grant) -> Bool {
  @hop.to == to and @lent.get(grant.loan) == grant.issued
}

spec fn Wait.is_sound(self, ledger: Ledger) -> Bool {
  every loan, issued in @lent { loan.path.last() == @hop and issued >= ledger.started }
}

spec fn Wait.has_only_valid(self, ledger: Ledger) -> Bool {
  every loan, issued in @lent { ledger.is_valid(loan, issued) }
}

// Says that the request needs only what's in the backlog.
fn Wait.has_caught_up(self, own: Priority) -> Bool { @floor is some(floor) and floor <= own }

// A withdrawal travels with the loan that takes its place, so that the priority at the other end
// doesn't dip between them.
fn Wait.update(
  edit self,
  ledger: Ledger,
  own: Grant,
  borrowed: [Grant],
  renewal: Period,
) -> Message {
  proved require @is_sound(ledger)
  claim @hop == old @hop and @is_over == old @is_over and result.to == @hop.to
  claim every withdrawal in result.withdrawals { ledger.heard.has(withdrawal) }
  claim every grant in result.grants { not @is_over and grant.loan.path.last() == @hop }
  claim every loan, issued in @lent {
    (old @lent).get(loan) == issued or result.grants.has(Grant { loan, issued })
  }

  claim if @is_over or ledger.now < old @renew_at {
    @renew_at == old @renew_at
  } else {
    @renew_at == ledger.now + renewal and @has_noted(own.loan, own.issued)
  }

  claim @is_over or every source in borrowed { @has_noted(source.loan, source.issued) }
  claim every grant in result.grants {
    continues(grant, own, result.to)
      or any source in borrowed { continues(grant, source, result.to) }
  }

  // It stops tracking a grant only when that's settled, and settles each that's no longer valid.
  claim every loan, issued in old @lent {
    ledger.now >= issued + ledger.leases.of(loan.origin)
      or settles(result, Grant { loan, issued })
      or (ledger.is_valid(loan, issued) and @lent.get(loan) == issued)
  }

  claim not @is_over or @has_only_valid(ledger)
  claim every grant in result.grants {
    @lent.get(grant.loan) == grant.issued or settles(result, grant)
  }

  claim tells_of_falls(result, ledger)

  if not @has_caught_up(own.loan.priority) { @floor = own.loan.priority }
  withdrawals = @take_back(ledger)
  var grants = List<Grant>()
  if not @is_over {
    if ledger.now >= @renew_at {
      @renew_at = ledger.now + renewal
      if @pass_on(own) is some(grant) { grants.push(grant) }
    }

    for source in borrowed {
      invariant every grant in grants {
        @lent.get(grant.loan) is some(issued)
          and issued >= grant.issued
          and grants.has(Grant { loan: grant.loan, issued })
      }

      if @pass_on(source) is some(grant) { grants.push(grant) }
    }
  }

  with_falls(Message { to: @hop.to, withdrawals, grants }, ledger)
}

// The first word of a fall in priority may be lost or slow, so the origin's later loans repeat it.
// Otherwise a late renewal of the old priority could be taken after one of the new.
fn with_falls(take message: Message, ledger: Ledger) -> Message {
  claim tells_of_falls(result, ledger)
  claim result.to == (old message).to and result.grants == (old message).grants
  claim every withdrawal in (old message).withdrawals { result.withdrawals.has(withdrawal) }
  claim every withdrawal in result.withdrawals {
    (old message).withdrawals.has(withdrawal) or ledger.heard.has(withdrawal)
  }

  for grant in message.grants {
    if ledger.recent_fall(grant.loan.origin) is some(fall) { message.withdrawals.push_unique(fall) }
  }

  message
}

// Extends a grant through this request. Returns none if that has been sent already, or if it would
// go around a circle, back to a process that it has been through.
fn Wait.pass_on(edit self, source: Grant) -> Grant? {
  claim @hop == old @hop
  claim if result is some(grant) { continues(grant, source, @hop.to) }

  if source.loan.has_visited(@hop.to) { return none }
  loan = source.loan.extended(@hop)
  if @lent.get(loan) is some(issued) and issued >= source.issued { return none }
  @lent[loan] = source.issued
  Grant { loan, issued: source.issued }
}

// Forgets what was lent and is no longer valid, and returns the withdrawals that caused any of it.
fn Wait.take_back(edit self, ledger: Ledger) -> List<Withdrawal> {
  proved require @is_sound(ledger)
  claim identical(self, Wait { ..old self, lent: @lent })
  claim every cause in result { ledger.heard.has(cause) }
  claim every loan, issued in @lent {
    (old @lent).get(loan) == issued and ledger.is_valid(loan, issued)
  }

  claim every loan, issued in old @lent {
    @lent.get(loan) == issued
      or ledger.now >= issued + ledger.leases.of(loan.origin)
      or any cause in result { takes_back(cause, loan, issued) }
  }

  var causes = List<Withdrawal>()
  for loan, issued in @lent {
    invariant every seen, time in @lent {
      _rest.has(seen)
        or ledger.now >= time + ledger.leases.of(seen.origin)
        or ledger.is_valid(seen, time)
        or any cause in causes { takes_back(cause, seen, time) }
    }

    for cause in ledger.withdrawals_of(loan, issued) { causes.push_unique(cause) }
  }

  @lent.retain((loan, issued) => {
    not has_expired(issued, ledger.leases.of(loan.origin), ledger.now)
      and not causes.any(cause => cause.covers(loan, issued))
  })

  causes
}
