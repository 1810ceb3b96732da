// Watches one process, and records what priority it ran at and why.
import ./ledger { Flaw, Ledger }
import ./loans { Loan, Priority, Time }
import ./process { Process }

pub type Ending =
  | still_held
  | lapsed(Flaw)
  | outranked  // The loan was still valid, but another, or the process's own priority, took over.
  | crashed

// `issued` is the latest renewal that reached the process during the boost.
pub data Boost { loan: Loan, issued: Time, ending: Ending = :still_held }

pub type State = down | own(Priority) | boosted(Boost)

// It lasts until the next span begins.
pub data Span { from: Time, state: State }

pub type Timeline { pub readonly spans: List<Span> = [] }

pub fn Timeline.new() -> Timeline { Timeline {} }

// Returns none while the process is down.
pub fn State.priority(self) -> Priority? {
  match self {
    :down => none
    :own(priority) => priority
    :boosted(boost) => boost.loan.priority
  }
}

pub fn Timeline.record(edit self, process: Process) {
  ledger = process.ledger
  priority = process.priority()
  is_boosted = priority > process.own_priority
  if edit @spans.last() is some(span) and edit span.state is :boosted(boost) {
    // Equal loans don't take turns: the one that's named stays until it ends.
    if is_boosted
        and boost.loan.priority == priority
        and ledger.held.get(boost.loan) is some(issued) {
      boost.issued = issued
      return
    }

    boost.ending = ending(ledger, boost)
  }

  @begin(ledger.now, explain(process))
}

pub fn Timeline.record_crash(edit self, now: Time) {
  if edit @spans.last() is some(span) and edit span.state is :boosted(boost) {
    boost.ending = :crashed
  }

  @begin(now, :down)
}

// A loan that's renewed just as its last grant lapses hasn't lapsed.
fn ending(ledger: Ledger, boost: Boost) -> Ending {
  if ledger.held.has(boost.loan) { return :outranked }
  :lapsed(ledger.flaw(boost.loan, boost.issued) else panic("a valid loan is held"))
}

// Among equal loans, it names the one that will last longest.
fn explain(process: Process) -> State {
  claim result.priority() == process.priority()
  claim (result is :own(_)) == (process.priority() == process.own_priority)
  claim if result is :boosted(boost) { process.ledger.held.get(boost.loan) == boost.issued }

  priority = process.priority()
  if priority == process.own_priority { return :own(priority) }

  equals = process.ledger.held.entry_list().filter(entry => entry.key.priority == priority)
  latest = equals.max_by(entry => entry.value) else panic("a boost comes from a loan that's held")
  :boosted(Boost { loan: latest.key, issued: latest.value })
}

// A state that lasted less than a millisecond leaves no span.
fn Timeline.begin(edit self, now: Time, take state: State) {
  if @spans.last()?.from == now { _ = @spans.pop() }
  if @spans.last()?.state != state { @spans.push(Span { from: now, state }) }
}
