// The rules that each process follows. It knows only its own requests and the messages that reach
// it, and it sends only to the processes that it's waiting on.
import ./ledger { Flaw, Ledger }
import ./loans { Grant, Hop, Loan, Period, Priority, ProcessId, RequestId, Time, Withdrawal }

// A loan lasts for `lease`, and its origin renews it every `renewal`.
pub data Timing { lease: Period, renewal: Period }

pub data Message { to: ProcessId, withdrawals: List<Withdrawal>, grants: List<Grant> }

pub type Input =
  | message(Message)
  | request_sent(Hop)
  | request_ended(RequestId)
  | priority_changed(Priority)

pub data Refusal { grant: Grant, flaw: Flaw }
pub data Output { messages: List<Message>, refusals: List<Refusal> }

// One of the process's own requests.
type Wait {
  hop: Hop,
  renew_at: Time,
  is_over: Bool = false,

  // What has been lent through it and is still valid, with the latest issue of each loan.
  lent: Map<Loan, Time> = Map(),
}

pub type Process {
  pub readonly id: ProcessId,
  pub readonly own_priority: Priority,
  pub readonly ledger: Ledger,
  renewal: Period,
  waits: List<Wait> = [],
}

pub fn Process.new(id: ProcessId, own_priority: Priority, timing: Timing, now: Time) -> Process {
  Process { id, own_priority, ledger: Ledger.new(timing.lease, now), renewal: timing.renewal }
}

pub fn Process.priority(self) -> Priority { @ledger.priority(@own_priority) }

// Handles all that happened to the process in one millisecond. Call it at most once for each: a
// withdrawal covers what was issued before its time, so it would miss what an earlier call issued.
pub fn Process.step(edit self, now: Time, inputs: [Input]) -> Output {
  require now >= @ledger.now

  @ledger.advance(now)
  var refusals = List<Refusal>()
  for input in inputs {
    match input {
      :message(message) => refusals.append(@receive(message))
      :request_sent(hop) => @waits.push(Wait { hop, renew_at: now })
      :request_ended(request) => @end_request(request)
      :priority_changed(priority) => @change_priority(priority)
    }
  }

  Output { messages: @lend(), refusals }
}

// When it next needs a step, to renew a loan or to drop one, if nothing else happens first.
pub fn Process.next_deadline(self) -> Time? {
  expiries = @ledger.held.map((_, issued) => issued + @ledger.lease)
  (expiries + @waits.map(wait => wait.renew_at)).min()
}

fn Process.receive(edit self, message: Message) -> List<Refusal> {
  for withdrawal in message.withdrawals { @ledger.withdraw(withdrawal) }

  var refusals = List<Refusal>()
  for grant in message.grants {
    if @ledger.receive(grant) is some(flaw) { refusals.push(Refusal { grant, flaw }) }
  }

  refusals
}

// Either end of a request may know that it's over: the one that waited, or the one that replied.
fn Process.end_request(edit self, request: RequestId) {
  @ledger.withdraw(Withdrawal { basis: :request(request), at: @ledger.now })
  for edit wait in @waits {
    if wait.hop.request == request { wait.is_over = true }
  }
}

fn Process.change_priority(edit self, priority: Priority) {
  now = @ledger.now
  if priority < @own_priority {
    @ledger.withdraw(Withdrawal { basis: :priority_of(@id), at: now })
  }

  @own_priority = priority
  for edit wait in @waits { wait.renew_at = now }
}

// Tells each process that this one waits on what has changed for it. A withdrawal travels with the
// loan that takes its place, so that the priority at the other end doesn't dip between them.
fn Process.lend(edit self) -> List<Message> {
  now = @ledger.now
  own = Grant { loan: Loan { origin: @id, priority: @own_priority, path: [] }, issued: now }
  borrowed = worth_passing_on(@ledger, @own_priority)
  var messages = List<Message>()
  for edit wait in @waits {
    withdrawals = wait.take_back(@ledger)
    var grants = List<Grant>()
    if not wait.is_over {
      if now >= wait.renew_at {
        wait.renew_at = now + @renewal
        if wait.pass_on(own) is some(grant) { grants.push(grant) }
      }

      for source in borrowed {
        if wait.pass_on(source) is some(grant) { grants.push(grant) }
      }
    }

    if not withdrawals.is_empty() or not grants.is_empty() {
      messages.push(Message { to: wait.hop.to, withdrawals, grants })
    }
  }

  @waits.retain(wait => not wait.is_over)
  messages
}

// Returns the latest grant of each origin. Passing on every path would take exponentially many
// messages. A loan that's no higher than the process's own priority adds nothing to its own loan.
fn worth_passing_on(ledger: Ledger, own: Priority) -> List<Grant> {
  var latest = Map<ProcessId, Grant>()
  for loan, issued in ledger.held {
    is_latest = not (latest.get(loan.origin) is some(other) and other.issued >= issued)
    if loan.priority > own and is_latest { latest[loan.origin] = Grant { loan, issued } }
  }

  latest.values()
}

// Extends a grant through this request. Returns none if that has been sent already, or if it would
// go around a circle, back to a process that it has been through.
fn Wait.pass_on(edit self, source: Grant) -> Grant? {
  if source.loan.has_visited(@hop.to) { return none }
  loan = source.loan.extended(@hop)
  if @lent.get(loan) is some(issued) and issued >= source.issued { return none }
  @lent[loan] = source.issued
  Grant { loan, issued: source.issued }
}

// Forgets what was lent and is no longer valid, and returns the withdrawals that caused any of it.
fn Wait.take_back(edit self, ledger: Ledger) -> List<Withdrawal> {
  causes = ledger.withdrawals.filter(withdrawal => {
    @lent.any((loan, issued) => withdrawal.covers(loan, issued))
  })

  @lent.retain((loan, issued) => ledger.flaw(loan, issued) is none)
  causes
}
