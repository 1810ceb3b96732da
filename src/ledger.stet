// One process's record of the loans that it holds, which decides the priority that it runs at.
import ./holdings { Holdings }
import ./leases { Leases }
import ./loans { Basis, Grant, Loan, Priority, ProcessId, Time, Withdrawal }

// Why a grant isn't valid.
pub type Flaw = withdrawn(Withdrawal) | expired | older_than_process

pub data Changes {
  doubted: List<Loan> = [],  // Loans that have expired, or rest on something that was withdrawn.
  origins: Set<ProcessId> = Set(),  // The origins of those, and of the grants that have arrived.
}

fn Changes.doubt(edit self, take ended: List<Loan>) {
  claim @doubted == old @doubted + old ended
  claim every loan in old ended { @origins.has(loan.origin) }
  claim every origin in old @origins { @origins.has(origin) }

  for loan in ended { @origins.add(loan.origin) }
  @doubted.append(ended)
}

pub type Ledger {
  pub readonly leases: Leases,
  pub readonly started: Time,
  pub readonly now: Time,

  // Each valid loan, and the latest time that it's known to have been issued.
  pub readonly held: Holdings = Holdings(),

  // What has happened to them since the process last acted. lending.stet says how that's used.
  pub readonly changes: Changes = Changes {},

  // Each basis's latest withdrawal, if that may still cover a grant that hasn't expired.
  withdrawn: Map<Basis, Withdrawal> = Map(),
  last_swept: Time = 0,

  // All that the process has ever been told. The claims judge the ledger by these.
  pub readonly received: ProofOnly<List<Grant>> = proof_only([]),
  pub readonly heard: ProofOnly<List<Withdrawal>> = proof_only([]),
}
  claim @started <= @now

  // It holds only valid grants that it has received.
  claim every loan: Loan {
    if @held.get(loan) is some(held) {
      grant = Grant { loan, issued: held.issued }
      @received.has(grant)
        and @is_valid(grant)
        and held.expires == held.issued + @leases.of(loan.origin)
    }
  }

  // It holds every valid grant that it has received, or a later renewal of the same loan.
  claim every grant in @received {
    if @is_valid(grant) {
      @held.issued(grant.loan) is some(issued) and issued >= grant.issued
    }
  }

  // It makes up no withdrawal, and forgets one only when all that it covers has expired.
  claim every basis, latest in @withdrawn { latest.basis() == basis and @heard.has(latest) }
  claim every withdrawal in @heard {
    (@withdrawn.get(withdrawal.basis()) is some(latest) and latest.at >= withdrawal.at)
      or withdrawal.at + @leases.longest <= @now
  }

// What "valid" means, given everything that the process has heard since it started.
pub spec fn Ledger.is_valid(self, grant: Grant) -> Bool {
  @started <= grant.issued
    and @now < grant.issued + @leases.of(grant.loan.origin)
    and every withdrawal in @heard { not takes_back(withdrawal, grant) }
}

pub spec fn takes_back(withdrawal: Withdrawal, grant: Grant) -> Bool {
  grant.issued < withdrawal.at and match withdrawal.reason {
    :lowered(process) | :restarted(process) => grant.loan.origin == process
    :request_ended(request) => any hop in grant.loan.path { hop.request == request }
  }
}

// Says that it's the origin's own withdrawal, for a fall in its priority or for its restart.
pub spec fn is_by_origin(withdrawal: Withdrawal, origin: ProcessId) -> Bool {
  withdrawal.reason == :lowered(origin) or withdrawal.reason == :restarted(origin)
}

// Says that the flaw is a true reason to refuse the grant.
pub spec fn Ledger.has_flaw(self, grant: Grant, flaw: Flaw) -> Bool {
  match flaw {
    :withdrawn(withdrawal) => @heard.has(withdrawal) and takes_back(withdrawal, grant)
    :expired => @now >= grant.issued + @leases.of(grant.loan.origin)
    :older_than_process => grant.issued < @started
  }
}

// Says that if the grant has been withdrawn, the changes show it.
pub spec fn Ledger.hides_no_end(self, grant: Grant) -> Bool {
  @is_valid(grant)
    or @now >= grant.issued + @leases.of(grant.loan.origin)
    or @changes.doubted.has(grant.loan)
}

// Says that the changes have all that they had before, and all that has happened since.
pub spec fn Ledger.has_noted_changes(self, before: Ledger) -> Bool {
  every grant in before.received {
    if before.hides_no_end(grant) { @hides_no_end(grant) }
  }
    and every loan: Loan {
      @changes.origins.has(loan.origin)
        or (not before.changes.origins.has(loan.origin)
          and @held.get(loan) == before.held.get(loan))
    }
}

pub fn Ledger.new(leases: Leases, now: Time) -> Ledger {
  claim identical(result.leases, leases) and result.started == now and result.now == now
  claim result.received.size == 0 and result.heard.size == 0

  Ledger { leases, started: now, now }
}

// The priority that the process runs at.
pub fn Ledger.priority(self, own: Priority) -> Priority {
  claim result >= own
  claim every grant in @received {
    if @is_valid(grant) { result >= grant.loan.priority }
  }

  claim result == own
    or any grant in @received { @is_valid(grant) and result == grant.loan.priority }

  max(own, @held.strongest()?.loan.priority else own)
}

// Returns none if the grant is valid. Of several withdrawals, it names the earliest.
pub fn Ledger.flaw(self, grant: Grant) -> Flaw? {
  claim (result is none) == @is_valid(grant)
  claim if result is some(flaw) { @has_flaw(grant, flaw) }

  if @withdrawals_of(grant).min_by(each => each.at) is some(withdrawal) {
    return :withdrawn(withdrawal)
  }

  if @now >= @leases.expiry(grant) { return :expired }

  // A crash loses the withdrawals that were heard, and any of them could have covered this.
  if grant.issued < @started { return :older_than_process }
  none
}

// The withdrawals that cover a grant. It looks up only what the loan rests on, since a busy process
// remembers far more.
pub fn Ledger.withdrawals_of(self, grant: Grant) -> List<Withdrawal> {
  claim every withdrawal in result { @heard.has(withdrawal) and takes_back(withdrawal, grant) }

  claim result.size > 0
    or @now >= grant.issued + @leases.of(grant.loan.origin)
    or every withdrawal in @heard { not takes_back(withdrawal, grant) }

  if @withdrawn.is_empty() { return [] }
  var found = List<Withdrawal>()
  Grant { loan, issued } = grant
  if @withdrawal_after(issued, :priority_of(loan.origin)) is some(cause) { found.push(cause) }
  for hop in loan.path {
    if @withdrawal_after(issued, :request(hop.request)) is some(cause) { found.push(cause) }
  }

  found
}

// The origin's latest fall in priority or restart, unless all that it covers has expired.
pub fn Ledger.recent_withdrawal_by(self, origin: ProcessId) -> Withdrawal? {
  claim if result is some(latest) { @heard.has(latest) and is_by_origin(latest, origin) }
  claim every withdrawal in @heard {
    not is_by_origin(withdrawal, origin)
      or @now >= withdrawal.at + @leases.of(origin)
      or (result is some(latest) and latest.at >= withdrawal.at)
  }

  @withdrawal_after(@now - @leases.of(origin), :priority_of(origin))
}

pub fn Ledger.knows_end_of(self, basis: Basis) -> Bool {
  claim result or every withdrawal in @heard {
    withdrawal.basis() != basis or withdrawal.at + @leases.longest <= @now
  }

  @withdrawn.has(basis)
}

fn Ledger.withdrawal_after(self, time: Int, basis: Basis) -> Withdrawal? {
  latest = try @withdrawn.get(basis)
  if time < latest.at { latest } else { none }
}

// Takes a grant that has arrived, or returns why it's refused.
pub fn Ledger.receive(edit self, grant: Grant) -> Flaw? {
  claim @has_noted_changes(old self)
  claim @received == old @received + [grant]
  claim identical(self, Ledger { ..old self, held: @held, changes: @changes, received: @received })
  claim (result is none) == @is_valid(grant)

  flaw = @flaw(grant)
  is_stale = @held.issued(grant.loan) is some(issued) and issued >= grant.issued
  if flaw is none and not is_stale {
    @held.put(grant, @leases.expiry(grant))
    @changes.origins.add(grant.loan.origin)
  }

  @received = proof_only(@received + [grant])
  flaw
}

pub fn Ledger.withdraw(edit self, withdrawal: Withdrawal) {
  claim @has_noted_changes(old self)
  claim @heard == old @heard + [withdrawal]
  claim identical(self, Ledger {
    ..old self,
    held: @held,
    changes: @changes,
    withdrawn: @withdrawn,
    heard: @heard,
  })

  basis = withdrawal.basis()
  is_known = @withdrawn.get(basis) is some(latest) and latest.at >= withdrawal.at
  if not is_known {
    @changes.doubt(@held.withdraw(withdrawal))
    @withdrawn[basis] = withdrawal
  }

  @heard = proof_only(@heard + [withdrawal])
}

pub fn Ledger.advance(edit self, now: Time) {
  require now >= @now
  claim @has_noted_changes(old self)
  claim identical(self, Ledger {
    ..old self,
    now,
    held: @held,
    changes: @changes,
    withdrawn: @withdrawn,
    last_swept: @last_swept,
  })

  @changes.doubt(@held.advance(now))

  // Any origin's loan may have gone through a request, so withdrawals are kept for the longest
  // lease. Once a lease is often enough to forget, and keeps a step from visiting every withdrawal.
  lease = @leases.longest
  if now - @last_swept >= lease {
    @withdrawn.retain((_, latest) => now - latest.at < lease)
    @last_swept = now
  }

  @now = now
}

pub fn Ledger.forget_changes(edit self) {
  claim identical(self, Ledger { ..old self, changes: @changes })

  @changes.doubted.clear()
  @changes.origins.clear()
}

// A withdrawn loan never boosts the process again, whatever else it has received. That holds for a
// withdrawal that it heard, and for one from before it started, which it can't remember.
pub proof fn withdrawn_loans_stay_dead(ledger: Ledger, withdrawal: Withdrawal, own: Priority) {
  require ledger.heard.has(withdrawal) or withdrawal.at <= ledger.started
  require every grant in ledger.received {
    grant.loan.priority <= own or takes_back(withdrawal, grant)
  }

  claim ledger.priority(own) == own
}

// Once each urgent grant is as old as its origin's lease, the boost is over, however often and
// however late copies of it arrived.
pub proof fn unrenewed_loans_run_out(ledger: Ledger, own: Priority) {
  require every grant in ledger.received {
    grant.loan.priority <= own or ledger.now >= grant.issued + ledger.leases.of(grant.loan.origin)
  }

  claim ledger.priority(own) == own
}
