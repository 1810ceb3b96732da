// The rules that each process follows. It knows only its own requests and the messages that reach
// it, and it sends only to the processes that it's waiting on.
part lending, wait

import ./holdings { Holdings }
import ./ledger { Flaw, Ledger, is_by_origin, takes_back }
import ./leases { Leases }
import ./loans { Grant, Hop, Loan, Period, Priority, ProcessId, RequestId, Time, Withdrawal }
import ./passing { Backlog, stands_in }

pub data Message { to: ProcessId, withdrawals: List<Withdrawal>, grants: List<Grant> }

pub type Input =
  | message(Message)
  | request_sent(Hop)
  | request_ended(RequestId)
  | priority_changed(Priority)
  | restarted

pub data Refusal { grant: Grant, flaw: Flaw }
pub data Output { messages: List<Message>, refusals: List<Refusal> }

pub type Process {
  pub readonly id: ProcessId,
  pub readonly own_priority: Priority,
  pub readonly ledger: Ledger,
  pub readonly renewal: Period,
  waits: List<Wait> = [],
  backlog: Backlog = Backlog(),
  own_loans: List<Loan> = [],  // One for each priority of its own that it has lent.
  pub readonly last_step: Time? = none,

  // All that it has ever sent. The claims judge the process by this.
  sent: ProofOnly<List<Message>> = proof_only([]),
}
  // What it remembers lending was really sent, through that request and in this life.
  claim every wait in @waits { wait.has_sent_its_loans(@sent) and wait.is_sound(@ledger) }

  // A renewal is due no later than one period after the last one that was sent.
  claim every wait in @waits {
    wait.renew_at <= @ledger.now or wait.has_renewed(@sent, @own_loan(), @renewal)
  }

  // A request is over only once it has been withdrawn.
  claim every wait in @waits { not wait.is_over or has_ended(@ledger, wait.hop.request) }

  // It keeps track of each grant that it has sent, for as long as it may have to withdraw it.
  claim tracks_all_unsettled(@waits, @sent, @ledger)

  // A step need only look at what has changed, as lending.stet explains. That shows any withdrawal
  // of what it has lent, and any loan that it has yet to pass on, unless that's in the backlog.
  claim every loan in @own_loans { loan.origin == @id and loan.path.size == 0 }
  claim every wait in @waits { wait.is_watched(@ledger, @own_loans) }
  claim every wait in @waits {
    every loan: Loan {
      @ledger.changes.origins.has(loan.origin)
        or wait.has_kept_up(@sent, @ledger.held, @backlog, loan)
    }
  }

pub fn Process.new(
  id: ProcessId,
  own_priority: Priority,
  renewal: Period,
  leases: Leases,
  now: Time,
) -> Process {
  claim result.id == id and result.own_priority == own_priority
  claim result.ledger.started == now and identical(result.ledger.leases, leases)
  claim result.ledger.received.size == 0 and result.ledger.heard.size == 0
  claim result.renewal == renewal and result.waits.size == 0 and result.sent.size == 0
  claim result.last_step is none and result.can_sleep_until(now)

  Process { id, own_priority, ledger: Ledger.new(leases, now), renewal }
}

// Says that `level` is the highest of the process's own priority and its valid loans.
pub spec fn Process.should_run_at(self, level: Int) -> Bool {
  valid = @ledger.received.filter(grant => @ledger.is_valid(grant))
  level >= @own_priority
    and every grant in valid { level >= grant.loan.priority }
    and (level == @own_priority or any grant in valid { level == grant.loan.priority })
}

pub fn Process.priority(self) -> Priority {
  claim @should_run_at(result)

  @ledger.priority(@own_priority)
}

// Says that `grant` is `source` taken one hop further, to a process that it hasn't been through,
// with the same origin, priority and time.
spec fn continues(grant: Grant, source: Grant, to: ProcessId) -> Bool {
  last = grant.loan.path.last() else return false
  grant.issued == source.issued
    and grant.loan.origin == source.loan.origin
    and grant.loan.priority == source.loan.priority
    and grant.loan.path == source.loan.path + [last]
    and last.to == to
    and source.loan.origin != to
    and every hop in source.loan.path { hop.to != to }
}

spec fn Process.own_loan(self) -> Loan { Loan { origin: @id, priority: @own_priority, path: [] } }

// A process may lend its own priority as of now, or a valid grant that it has received.
spec fn Process.may_lend(self, source: Grant) -> Bool {
  is_own = source.loan.origin == @id
    and source.loan.priority == @own_priority
    and source.loan.path.size == 0
    and source.issued == @ledger.now
  is_own or (@ledger.received.has(source) and @ledger.is_valid(source))
}

spec fn Process.can_back(self, message: Message) -> Bool {
  every grant in message.grants {
    any source: Grant { @may_lend(source) and continues(grant, source, message.to) }
  }
}

pub spec fn grants_in(input: Input) -> [Grant] {
  if input is :message(message) { message.grants } else { [] }
}

// The process's own priority once it has handled these inputs.
spec fn priority_after(before: Priority, inputs: [Input]) -> Priority {
  last = inputs.last() else return before
  if last is :priority_changed(priority) { return priority }
  priority_after(before, inputs[..inputs.size - 1])
}

// The withdrawals that an input brings a process whose own priority is `own`, or makes it issue.
spec fn withdrawals_in(input: Input, id: ProcessId, own: Priority, now: Time) -> [Withdrawal] {
  match input {
    :message(message) => message.withdrawals
    :request_ended(request) => [Withdrawal { reason: :request_ended(request), at: now }]
    :priority_changed(priority) if priority < own => [Withdrawal { reason: :lowered(id), at: now }]
    :restarted => [Withdrawal { reason: :restarted(id), at: now }]
    :request_sent(_) | :priority_changed(_) => []
  }
}

spec fn all_withdrawals_in(
  inputs: [Input],
  id: ProcessId,
  own: Priority,
  now: Time,
) -> [Withdrawal] {
  last = inputs.last() else return []
  earlier = inputs[..inputs.size - 1]
  all_withdrawals_in(earlier, id, own, now)
    + withdrawals_in(last, id, priority_after(own, earlier), now)
}

// Says whether one of the process's requests is pending once it has handled these inputs.
spec fn is_pending_after(was_pending: Bool, hop: Hop, inputs: [Input]) -> Bool {
  last = inputs.last() else return was_pending
  if last == :request_sent(hop) { return true }
  last != :request_ended(hop.request)
    and is_pending_after(was_pending, hop, inputs[..inputs.size - 1])
}

spec fn Process.is_waiting(self, hop: Hop) -> Bool {
  any wait in @waits { wait.hop == hop and not wait.is_over }
}

// Says that the latest loan of each origin that's above its own priority has gone through this
// request, unless that leads back to a process that the loan has been to.
spec fn Process.has_passed_all_on(self, hop: Hop) -> Bool {
  every loan: Loan {
    if @ledger.held.issued(loan) is some(issued) and loan.priority > @own_priority {
      has_passed_on(@sent, @ledger.held, hop, loan, issued, @own_priority + 1)
    }
  }
}

// Says that each loan goes through a pending request, and that each withdrawal is one that it
// heard.
spec fn Process.may_send(self, message: Message) -> Bool {
  every grant in message.grants { grant.loan.path.last() is some(hop) and @is_waiting(hop) }
    and every withdrawal in message.withdrawals { @ledger.heard.has(withdrawal) }
}

// Says that whoever gets a loan in this message also learns of each withdrawal by its origin that
// the sender has heard of, or of a later one, unless all that it covers has expired.
spec fn carries_origins_withdrawals(message: Message, ledger: Ledger) -> Bool {
  every grant in message.grants {
    origin = grant.loan.origin
    every known in ledger.heard {
      not is_by_origin(known, origin)
        or ledger.now >= known.at + ledger.leases.of(origin)
        or any told in message.withdrawals { is_by_origin(told, origin) and told.at >= known.at }
    }
  }
}

spec fn Process.is_due_to_renew(self) -> Bool {
  every wait in @waits { wait.renew_at <= @ledger.now }
}

spec fn Process.has_same_id_and_clock(self, before: Process) -> Bool {
  @id == before.id
    and @ledger.now == before.ledger.now
    and identical(@ledger.leases, before.ledger.leases)
    and @ledger.started == before.ledger.started
}

// Handles all that happened to the process in one millisecond. It runs at most once in each: a
// withdrawal covers what was issued before its time, so it would miss what an earlier call issued.
pub fn Process.step(edit self, now: Time, inputs: [Input]) -> Output {
  require now >= @ledger.now and @last_step != now
  claim @id == old @id and @ledger.now == now and @last_step == now and @renewal == old @renewal
  claim identical(@ledger.leases, old @ledger.leases) and @ledger.started == old @ledger.started

  // It takes in exactly what happened: it misses nothing, and makes nothing up.
  claim @own_priority == priority_after(old @own_priority, inputs)
  claim @ledger.received == old @ledger.received + inputs.flat_map(grants_in)
  claim @ledger.heard == old @ledger.heard + all_withdrawals_in(inputs, @id, old @own_priority, now)
  claim every hop: Hop {
    @is_waiting(hop) == is_pending_after((old self).is_waiting(hop), hop, inputs)
  }

  // Each grant that arrived is valid or is refused, and each refusal has a true reason.
  claim every grant in inputs.flat_map(grants_in) {
    @ledger.is_valid(grant) or any refusal in result.refusals { refusal.grant == grant }
  }

  claim every refusal in result.refusals { @ledger.has_flaw(refusal.grant, refusal.flaw) }

  // Passing a loan on never makes it last longer or raises it, and never closes a circle.
  claim every message in result.messages { @can_back(message) and @may_send(message) }

  // Through each pending request, it has lent its own priority within the last renewal period, and
  // has passed on what it borrowed.
  claim @sent == old @sent + result.messages
  claim every wait in @waits {
    now < wait.renew_at
      and wait.has_renewed(@sent, @own_loan(), @renewal)
      and has_lent(@sent, @own_loan(), wait.hop, now - @renewal + 1)
      and @has_passed_all_on(wait.hop)
  }

  // Nothing is left to do in this millisecond.
  claim @can_sleep_until(now + 1)

  // A new priority is lent at once.
  claim if inputs.any(input => input is :priority_changed(_)) {
    every wait in @waits { has_lent(@sent, @own_loan(), wait.hop, now) }
  }

  // A withdrawal follows the loans that rested on it.
  claim has_settled_all_invalid(old @sent, @sent, @ledger)

  // No loan gets ahead of word that its origin lowered its priority or restarted.
  claim every message in result.messages { carries_origins_withdrawals(message, @ledger) }

  since = @ledger.now
  @last_step = now
  @ledger.advance(now)
  for index, input in inputs {
    invariant @own_priority == priority_after(old @own_priority, inputs[..index])

    invariant if inputs[..index].any(done => done is :priority_changed(_)) { @is_due_to_renew() }

    @handle(input)
  }

  // The grants come last, so that each is judged by every withdrawal of this millisecond.
  var refusals = List<Refusal>()
  for index, input in inputs {
    invariant every grant in inputs[..index].flat_map(grants_in) {
      @ledger.is_valid(grant) or any refusal in refusals { refusal.grant == grant }
    }

    if input is :message(message) { refusals.append(@receive(message.grants)) }
  }

  messages = @lend(since)
  @ledger.forget_changes()
  Output { messages, refusals }
}

// Says that no loan expires, and no renewal falls due, before this time. A process that has only
// just started needs its first step at once.
pub spec fn Process.can_sleep_until(self, time: Int) -> Bool {
  every loan: Loan {
    if @ledger.held.issued(loan) is some(issued) { time <= issued + @ledger.leases.of(loan.origin) }
  }
    and every wait in @waits { time <= wait.renew_at }
    and (@last_step is not none or time <= @ledger.started)
}

pub spec fn Process.is_idle(self) -> Bool {
  every loan: Loan { @ledger.held.get(loan) is none }
    and @waits.size == 0
    and @last_step is not none
}

// When it next needs a step, to renew a loan or to drop one, if nothing else happens first.
pub fn Process.next_deadline(self) -> Time? {
  claim every loan: Loan {
    if @ledger.held.issued(loan) is some(issued) {
      result is some(time) and time <= issued + @ledger.leases.of(loan.origin)
    }
  }

  claim every wait in @waits { result is some(time) and time <= wait.renew_at }
  claim if @can_sleep_until(@ledger.now + 1) {
    if result is some(time) { time > @ledger.now and @can_sleep_until(time) } else { @is_idle() }
  }

  renewal = @waits.min_by(wait => wait.renew_at)?.renew_at
  expiry = @ledger.held.next_expiry() else return renewal
  min(renewal else expiry, expiry)
}

// Takes in all of an input but its grants.
fn Process.handle(edit self, input: Input) {
  claim @has_same_id_and_clock(old self)
  claim @ledger.received == old @ledger.received
  claim @ledger.heard
    == old @ledger.heard + withdrawals_in(input, @id, old @own_priority, @ledger.now)
  claim @own_priority
    == if input is :priority_changed(priority) { priority } else { old @own_priority }
  claim every hop: Hop {
    @is_waiting(hop)
      == (input == :request_sent(hop)
        or (input != :request_ended(hop.request) and (old self).is_waiting(hop)))
  }

  claim if input is :priority_changed(_) or (old self).is_due_to_renew() { @is_due_to_renew() }

  match input {
    :message(message) => for withdrawal in message.withdrawals { @ledger.withdraw(withdrawal) }
    :request_sent(hop) => @waits.push(Wait { hop, renew_at: @ledger.now })
    :request_ended(request) => @end_request(request)
    :priority_changed(priority) => @change_priority(priority)
    :restarted => {
      @ledger.withdraw(Withdrawal { reason: :restarted(@id), at: @ledger.now })
    }
  }
}

fn Process.receive(edit self, grants: [Grant]) -> List<Refusal> {
  claim every grant in grants {
    @ledger.is_valid(grant) or any refusal in result { refusal.grant == grant }
  }

  claim every refusal in result { @ledger.has_flaw(refusal.grant, refusal.flaw) }

  claim @has_same_id_and_clock(old self)
  claim identical(self, Process { ..old self, ledger: @ledger })
  claim @ledger.received == old @ledger.received + grants and @ledger.heard == old @ledger.heard

  var refusals = List<Refusal>()
  for grant in grants {
    if @ledger.receive(grant) is some(flaw) { refusals.push(Refusal { grant, flaw }) }
  }

  refusals
}

// Either end of a request may know that it's over: the one that waited, or the one that replied.
fn Process.end_request(edit self, request: RequestId) {
  @ledger.withdraw(Withdrawal { reason: :request_ended(request), at: @ledger.now })
  for edit wait in @waits {
    if wait.hop.request == request { wait.is_over = true }
  }
}

fn Process.change_priority(edit self, priority: Priority) {
  now = @ledger.now
  if priority < @own_priority {
    @ledger.withdraw(Withdrawal { reason: :lowered(@id), at: now })
  }

  @own_priority = priority
  for edit wait in @waits { wait.renew_at = now }
}
