// The words that the processes share: what a loan is, and what takes one back.

// Processes and requests are numbered, and a number is never used for another one.
pub data ProcessId { number: Size }
pub data RequestId { number: Size }

// A higher number is more urgent.
pub type Priority = Size

// Milliseconds on the clock that all of the processes share.
pub type Time = Int where it >= 0

// A length of time in milliseconds.
pub type Period = Int where it >= 1

// One step of a loan's path: a pending request, and the process that it's waiting on.
pub data Hop { request: RequestId, to: ProcessId }

// The origin's priority, lent to the process at the end of the path.
pub data Loan { origin: ProcessId, priority: Priority, path: List<Hop> }

// A loan as its origin issued or renewed it. It's good for that origin's lease from `issued`. Only
// the origin ever sets that time, which is why a circle of waiters can't keep a loan alive.
pub data Grant { loan: Loan, issued: Time }

// Something that a loan rests on: its origin's priority, or one of the requests on its path.
pub type Basis = priority_of(ProcessId) | request(RequestId)

// Why loans are taken back. In the last two cases, it's their origin that takes them back.
pub type Reason = request_ended(RequestId) | lowered(ProcessId) | restarted(ProcessId)

// Says that a basis ended at a time, and so takes back all that was issued on it before then. It
// names the reason and not the loans, so that it also stops renewals that are still on their way,
// by any path.
pub data Withdrawal { reason: Reason, at: Time }

// A fall in priority and a restart end the same basis, so the later of them stands for both.
pub fn Withdrawal.basis(self) -> Basis {
  match @reason {
    :request_ended(request) => :request(request)
    :lowered(origin) | :restarted(origin) => :priority_of(origin)
  }
}

pub fn Loan.rests_on(self, basis: Basis) -> Bool {
  match basis {
    :priority_of(process) => @origin == process
    :request(request) => @path.any(hop => hop.request == request)
  }
}

pub fn Loan.has_visited(self, process: ProcessId) -> Bool {
  @origin == process or @path.any(hop => hop.to == process)
}

pub fn Loan.extended(self, hop: Hop) -> Loan {
  var path = List<Hop>()

  // One allocation, since this is done for each loan that's passed on.
  path.reserve(@path.size + 1)
  path.extend(@path)
  path.push(hop)
  Loan { ..self, path }
}
