// One process's record of the loans that it holds, which decides the priority that it runs at.
import ./loans { Grant, Loan, Period, Priority, Time, Withdrawal, has_expired }

// Why a grant isn't valid.
pub type Flaw = withdrawn(Withdrawal) | expired | older_than_process

pub type Ledger {
  pub readonly lease: Period,
  pub readonly started: Time,
  pub readonly now: Time,

  // Each valid loan, and the latest time that it's known to have been issued.
  pub readonly held: Map<Loan, Time> = Map(),

  // The withdrawals that may still cover a grant that hasn't expired.
  pub readonly withdrawals: List<Withdrawal> = [],

  // All that the process has ever been told. The claims judge the ledger by these.
  pub readonly received: ProofOnly<List<Grant>> = proof_only([]),
  pub readonly heard: ProofOnly<List<Withdrawal>> = proof_only([]),
}
  claim @started <= @now

  // It holds only valid grants that it has received.
  claim every loan, issued in @held {
    @received.has(Grant { loan, issued }) and @is_valid(loan, issued)
  }

  // It holds every valid grant that it has received, or a later renewal of the same loan.
  claim every grant in @received {
    if @is_valid(grant.loan, grant.issued) {
      @held.get(grant.loan) is some(issued) and issued >= grant.issued
    }
  }

  // It makes up no withdrawal, and forgets one only when all that it covers has expired.
  claim every withdrawal in @withdrawals { @heard.has(withdrawal) }
  claim every withdrawal in @heard {
    @withdrawals.has(withdrawal) or withdrawal.at + @lease <= @now
  }

// What "valid" means, given everything that the process has heard since it started.
pub spec fn Ledger.is_valid(self, loan: Loan, issued: Int) -> Bool {
  @started <= issued
    and @now < issued + @lease
    and every withdrawal in @heard { not takes_back(withdrawal, loan, issued) }
}

pub spec fn takes_back(withdrawal: Withdrawal, loan: Loan, issued: Int) -> Bool {
  issued < withdrawal.at and match withdrawal.basis {
    :priority_of(process) => loan.origin == process
    :request(request) => any hop in loan.path { hop.request == request }
  }
}

// Says that the flaw is a true reason to refuse the grant.
pub spec fn Ledger.has_flaw(self, loan: Loan, issued: Int, flaw: Flaw) -> Bool {
  match flaw {
    :withdrawn(withdrawal) => @heard.has(withdrawal) and takes_back(withdrawal, loan, issued)
    :expired => @now >= issued + @lease
    :older_than_process => issued < @started
  }
}

pub fn Ledger.new(lease: Period, now: Time) -> Ledger {
  claim result.lease == lease and result.started == now and result.now == now
  claim result.received.size == 0 and result.heard.size == 0

  Ledger { lease, started: now, now }
}

// The priority that the process runs at.
pub fn Ledger.priority(self, own: Priority) -> Priority {
  claim result >= own
  claim every grant in @received {
    if @is_valid(grant.loan, grant.issued) { result >= grant.loan.priority }
  }

  claim result == own or any grant in @received {
    @is_valid(grant.loan, grant.issued) and result == grant.loan.priority
  }

  var highest = own
  for loan, _ in @held { highest = max(highest, loan.priority) }
  highest
}

// Returns none if the grant is valid.
pub fn Ledger.flaw(self, loan: Loan, issued: Time) -> Flaw? {
  claim (result is none) == @is_valid(loan, issued)
  claim if result is some(flaw) { @has_flaw(loan, issued, flaw) }

  if @withdrawals.first_where(each => each.covers(loan, issued)) is some(withdrawal) {
    return :withdrawn(withdrawal)
  }

  if has_expired(issued, @lease, @now) { return :expired }

  // A crash loses the withdrawals that were heard, and any of them could have covered this.
  if issued < @started { return :older_than_process }
  none
}

// Takes a grant that has arrived, or returns why it's refused.
pub fn Ledger.receive(edit self, grant: Grant) -> Flaw? {
  claim @received == old @received + [grant]
  claim identical(self, Ledger { ..old self, held: @held, received: @received })
  claim (result is none) == @is_valid(grant.loan, grant.issued)

  flaw = @flaw(grant.loan, grant.issued)
  is_stale = @held.get(grant.loan) is some(issued) and issued >= grant.issued
  if flaw is none and not is_stale { @held[grant.loan] = grant.issued }
  @received = proof_only(@received + [grant])
  flaw
}

pub fn Ledger.withdraw(edit self, withdrawal: Withdrawal) {
  claim @heard == old @heard + [withdrawal]
  claim identical(self, Ledger {
    ..old self,
    held: @held,
    withdrawals: @withdrawals,
    heard: @heard,
  })

  @held.retain((loan, issued) => not withdrawal.covers(loan, issued))
  @withdrawals.push_unique(withdrawal)
  @heard = proof_only(@heard + [withdrawal])
}

pub fn Ledger.advance(edit self, now: Time) {
  require now >= @now
  claim identical(self, Ledger { ..old self, now, held: @held, withdrawals: @withdrawals })

  lease = @lease
  @held.retain((_, issued) => not has_expired(issued, lease, now))
  @withdrawals.retain(withdrawal => not has_expired(withdrawal.at, lease, now))
  @now = now
}

// A withdrawn loan never boosts the process again, whatever else it has received. That holds for a
// withdrawal that it heard, and for one from before it started, which it can't remember.
pub proof fn withdrawn_loans_stay_dead(ledger: Ledger, withdrawal: Withdrawal, own: Priority) {
  require ledger.heard.has(withdrawal) or withdrawal.at <= ledger.started
  require every grant in ledger.received {
    grant.loan.priority <= own or takes_back(withdrawal, grant.loan, grant.issued)
  }

  claim ledger.priority(own) == own
}

// One lease after the last urgent grant was issued, the boost is over, however often and however
// late copies of it arrived.
pub proof fn unrenewed_loans_run_out(ledger: Ledger, last_issued: Time, own: Priority) {
  require every grant in ledger.received {
    grant.loan.priority <= own or grant.issued <= last_issued
  }

  require ledger.now >= last_issued + ledger.lease

  claim ledger.priority(own) == own
}
