// Says why a process runs above its due priority.
import ./loans { Loan, ProcessId, RequestId, Time }
import ./script { Script }
import ./window { Window }

pub type Excess =
  | replied(RequestId)
  | cancelled(RequestId)
  | crashed(ProcessId)  // It was the waiter of a request on the path.
  | lowered(ProcessId)  // It's the origin, and every request on the path is still pending.

data RequestEnd { at: Time, cause: Excess }

// What first ended each of a script's requests, if anything did.
pub type RequestEnds { by_request: List<RequestEnd?> }

pub fn RequestEnds.new(script: Script) -> RequestEnds {
  var by_request: List<RequestEnd?> = script.requests.map(_ => none)
  var made_since_crash = script.members.map(_ => List<RequestId>())
  for event in script.events {
    match event.action {
      :request(id) => made_since_crash[script.request(id).from.number].push(id)
      :reply(id) => end_once(edit by_request[id.number], event.at, :replied(id))
      :cancel(id) => end_once(edit by_request[id.number], event.at, :cancelled(id))
      :crash(waiter) => while made_since_crash[waiter.number].pop() is some(id) {
        end_once(edit by_request[id.number], event.at, :crashed(waiter))
      }
      :switch(_) | :restart(_) | :link(_, _) => {}
    }
  }

  RequestEnds { by_request }
}

fn end_once(edit end: RequestEnd?, at: Time, cause: Excess) {
  if end is none { end = RequestEnd { at, cause } }
}

spec fn RequestEnds.ended_by(self, request: RequestId, now: Int) -> Excess? {
  if @by_request.get(request.number) is some(some(end)) and end.at <= now {
    end.cause
  } else {
    none
  }
}

pub spec fn RequestEnds.excess_at(self, now: Int, loan: Loan) -> Excess? {
  hop = loan.path.first_where(each => @ended_by(each.request, now) is not none)
    else return :lowered(loan.origin)
  @ended_by(hop.request, now)
}

// `loan` is the one that boosts the process.
pub fn RequestEnds.excess_in(self, edit window: Window, loan: Loan) -> Excess {
  claim window.is_start_of(old window)
  claim every now in window.from..window.to { @excess_at(now, loan) == result }

  for index, hop in loan.path {
    invariant every now in window.from..window.to {
      every earlier in loan.path[..index] { @ended_by(earlier.request, now) is none }
    }

    if @by_request[hop.request.number] is some(end) and window.has_reached(end.at) {
      return end.cause
    }
  }

  :lowered(loan.origin)
}
