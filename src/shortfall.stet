// Says why a due priority hasn't got through a request.
import ./history { History }
import ./loans { Hop, Priority, Time }
import ./script { Script }
import ./simulation { Transmission }
import ./window { Window }

pub type Shortfall = unsent | lost | delayed | expired | forgotten | withdrawn

// A loan, and the message that it was in. `arrives` is none if that was lost.
data Lending { sent: Time, issued: Time, expires: Time, arrives: Time? }

pub type Lendings {
  // For each request, the last lending of each priority.
  by_request: List<Map<Priority, History<Lending>>>,

  // For each process, when it last restarted.
  restarts: List<History<Time>>,
}

pub fn Lendings.new(script: Script, log: [Transmission]) -> Lendings {
  leases = script.leases()
  var by_request = script.requests.map(_ => Map<Priority, History<Lending>>())
  for transmission in log {
    for grant in transmission.message.grants {
      hop = grant.loan.path.last() else panic("a loan is sent through a request")
      lending = Lending {
        sent: transmission.sent,
        issued: grant.issued,
        expires: leases.expiry(grant),
        arrives: transmission.arrives,
      }

      edit history = by_request[hop.request.number].get_or_insert(grant.loan.priority, History())
      if lending.supersedes(history.entries.last()?.value) { history.record(lending.sent, lending) }
    }
  }

  var restarts = script.members.map(_ => History<Time>())
  for event in script.events {
    if event.action is :restart(id) { restarts[id.number].record(event.at, event.at) }
  }

  Lendings { by_request, restarts }
}

// At most one message goes through a request in a millisecond, so `sent` tells them apart.
fn Lending.supersedes(self, other: Lending?) -> Bool {
  earlier = other else return true
  (@sent, @issued, @expires) > (earlier.sent, earlier.issued, earlier.expires)
}

// Says that it's the latest issued loan of at least this priority, in the last message that had
// one. Of those that tie, it's the last to expire.
spec fn Lendings.is_last(self, now: Int, hop: Hop, least: Priority, last: Lending?) -> Bool {
  histories = @by_request.get(hop.request.number) else return false
  every priority, history in histories {
    if priority >= least and history.at(now) is some(other) {
      last is some(lending)
        and (other.sent < lending.sent
          or (other.sent == lending.sent and other.issued < lending.issued)
          or (other.sent == lending.sent
            and other.issued == lending.issued
            and other.expires <= lending.expires))
    }
  }
    and (last is none
      or any priority, history in histories { priority >= least and history.at(now) == last })
}

spec fn Lendings.word_for(self, now: Int, hop: Hop, last: Lending?) -> Shortfall {
  lending = last else return :unsent
  arrives = lending.arrives else return :lost
  if now < arrives { return :delayed }
  if now >= lending.expires { return :expired }
  restarted = @restarts.get(hop.to.number)?.at(now)
  if restarted is some(at) and lending.issued < at { :forgotten } else { :withdrawn }
}

pub spec fn Lendings.is_shortfall(
  self,
  now: Int,
  hop: Hop,
  due: Priority,
  word: Shortfall,
) -> Bool {
  any last: Lending? {
    @is_last(now, hop, due, last) and @word_for(now, hop, last) == word
  }
}

fn Lendings.last_in(self, edit window: Window, hop: Hop, least: Priority) -> Lending? {
  claim window.is_start_of(old window)
  claim every now in window.from..window.to { @is_last(now, hop, least, result) }

  var last: Lending? = none
  for priority, history in @by_request[hop.request.number] {
    if priority >= least and history.value_in(edit window) is some(lending) {
      if lending.supersedes(last) { last = lending }
    }
  }

  last
}

// The hop's receiver runs below `due`.
pub fn Lendings.shortfall_in(self, edit window: Window, hop: Hop, due: Priority) -> Shortfall {
  claim window.is_start_of(old window)
  claim every now in window.from..window.to { @is_shortfall(now, hop, due, result) }

  lending = @last_in(edit window, hop, due) else return :unsent
  arrives = lending.arrives else return :lost
  if not window.has_reached(arrives) { return :delayed }
  if window.has_reached(lending.expires) { return :expired }
  if @restarts[hop.to.number].value_in(edit window) is some(at) and at > lending.issued {
    return :forgotten
  }

  :withdrawn
}
