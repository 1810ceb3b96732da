// What a process sends through one of its own requests.
part of process

// One of the process's own requests.
type Wait {
  hop: Hop,
  renew_at: Time,
  is_over: Bool = false,

  // What has been lent through it and is still valid, with the latest issue of each loan.
  lent: Map<Loan, Time> = Map(),
}

// A withdrawal travels with the loan that takes its place, so that the priority at the other end
// doesn't dip between them.
fn Wait.update(
  edit self,
  ledger: Ledger,
  own: Grant,
  borrowed: [Grant],
  renewal: Period,
) -> Message {
  claim @hop == old @hop and @is_over == old @is_over
  claim every grant in result.grants {
    continues(grant, own, result.to)
      or any source in borrowed { continues(grant, source, result.to) }
  }

  withdrawals = @take_back(ledger)
  var grants = List<Grant>()
  if not @is_over {
    if ledger.now >= @renew_at {
      @renew_at = ledger.now + renewal
      if @pass_on(own) is some(grant) { grants.push(grant) }
    }

    for source in borrowed {
      if @pass_on(source) is some(grant) { grants.push(grant) }
    }
  }

  Message { to: @hop.to, withdrawals, grants }
}

// Extends a grant through this request. Returns none if that has been sent already, or if it would
// go around a circle, back to a process that it has been through.
fn Wait.pass_on(edit self, source: Grant) -> Grant? {
  claim @hop == old @hop
  claim if result is some(grant) { continues(grant, source, @hop.to) }

  if source.loan.has_visited(@hop.to) { return none }
  loan = source.loan.extended(@hop)
  if @lent.get(loan) is some(issued) and issued >= source.issued { return none }
  @lent[loan] = source.issued
  Grant { loan, issued: source.issued }
}

// Forgets what was lent and is no longer valid, and returns the withdrawals that caused any of it.
fn Wait.take_back(edit self, ledger: Ledger) -> List<Withdrawal> {
  causes = ledger.withdrawals.filter(withdrawal => {
    @lent.any((loan, issued) => withdrawal.covers(loan, issued))
  })

  @lent.retain((loan, issued) => ledger.flaw(loan, issued) is none)
  causes
}
