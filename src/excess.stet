// Says why a process runs above its due priority.
import ./loans { Loan, ProcessId, RequestId, Time }
import ./script { Script }
import ./window { Window }

pub type Excess =
  | replied(RequestId)
  | cancelled(RequestId)
  | crashed(ProcessId)  // It was the waiter of a request on the path.
  | lowered(ProcessId)  // It's the origin, and every request on the path is still pending.

data Ending { at: Time, cause: Excess }

// What first ended each of a script's requests, if anything did.
pub type Endings { by_request: List<Ending?> }

pub fn Endings.new(script: Script) -> Endings {
  var by_request: List<Ending?> = script.requests.map(_ => none)
  var made_since_crash = script.members.map(_ => List<RequestId>())
  for event in script.events {
    match event.action {
      :request(id) => made_since_crash[script.request(id).from.number].push(id)
      :reply(id) => end(edit by_request[id.number], event.at, :replied(id))
      :cancel(id) => end(edit by_request[id.number], event.at, :cancelled(id))
      :crash(waiter) => while made_since_crash[waiter.number].pop() is some(id) {
        end(edit by_request[id.number], event.at, :crashed(waiter))
      }
      :switch(_) | :restart(_) | :link(_, _) => {}
    }
  }

  Endings { by_request }
}

fn end(edit ending: Ending?, at: Time, cause: Excess) {
  if ending is none { ending = Ending { at, cause } }
}

spec fn Endings.ended_by(self, request: RequestId, now: Int) -> Excess? {
  if @by_request.get(request.number) is some(some(ending)) and ending.at <= now {
    ending.cause
  } else {
    none
  }
}

pub spec fn Endings.excess_at(self, now: Int, loan: Loan) -> Excess? {
  hop = loan.path.first_where(each => @ended_by(each.request, now) is not none)
    else return :lowered(loan.origin)
  @ended_by(hop.request, now)
}

// `loan` is the one that boosts the process.
pub fn Endings.excess_in(self, edit window: Window, loan: Loan) -> Excess {
  claim window.is_start_of(old window)
  claim every now in window.from..window.to { @excess_at(now, loan) == result }

  for index, hop in loan.path {
    invariant every now in window.from..window.to {
      every earlier in loan.path[..index] { @ended_by(earlier.request, now) is none }
    }

    if @by_request[hop.request.number] is some(ending) and window.has_reached(ending.at) {
      return ending.cause
    }
  }

  :lowered(loan.origin)
}
