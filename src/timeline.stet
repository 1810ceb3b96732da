// Watches one process, and records what priority it ran at and why.
import ./leases { Leases }
import ./ledger { Flaw, Ledger }
import ./loans { Grant, Loan, Priority, Time }
import ./process { Process }
import ./window { Window }

pub type Ending =
  | still_held
  | lapsed(Flaw)
  | outranked  // The loan was still valid, but another, or the process's own priority, took over.
  | crashed

// The grant is the latest renewal that reached the process during the boost.
pub data Boost { grant: Grant, ending: Ending = :still_held }

pub type State = down | own(Priority) | boosted(Boost)

// It lasts until the next span begins.
pub data Span { from: Time, state: State }

pub type Timeline { pub readonly spans: List<Span> = [] }
  claim every index in 1..@spans.size { @spans[index - 1].from < @spans[index].from }

  // Every boost has an ending, unless it's the last span.
  claim every index, span in @spans {
    if span.state is :boosted(boost) { (boost.ending is :still_held) == (index == @spans.size - 1) }
  }

pub fn Timeline.new() -> Timeline {
  claim result.spans.size == 0

  Timeline {}
}

pub spec fn Timeline.state_at(self, now: Int) -> State? {
  @spans.last_where(span => span.from <= now)?.state
}

pub fn Timeline.state_in(self, edit window: Window) -> read State {
  from self
  claim window.is_start_of(old window)
  claim every now in window.from..window.to { @state_at(now) == result }

  window.latest(@spans, span => span.from)?.state else panic("a timeline begins at 0")
}

// Returns none while the process is down.
pub fn State.priority(self) -> Priority? {
  match self {
    :down => none
    :own(priority) => priority
    :boosted(boost) => boost.grant.loan.priority
  }
}

// Says that the state has the priority that the process should run at, and that a boost names the
// latest renewal of a valid loan that it received.
pub spec fn describes(state: State, process: Process) -> Bool {
  match state {
    :down => false
    :own(priority) => priority == process.own_priority and process.should_run_at(priority)
    :boosted(boost) => boost.grant.loan.priority > process.own_priority
      and process.should_run_at(boost.grant.loan.priority)
      and process.ledger.held.issued(boost.grant.loan) == boost.grant.issued
      and boost.ending is :still_held
  }
}

spec fn has_true_ending(boost: Boost, process: Process) -> Bool {
  match boost.ending {
    :lapsed(flaw) => process.ledger.has_flaw(boost.grant, flaw)
      and process.ledger.held.get(boost.grant.loan) is none
    :outranked => process.ledger.held.get(boost.grant.loan) is not none
      and (process.own_priority >= boost.grant.loan.priority or any other: Loan {
        process.ledger.held.get(other) is not none and other.priority > boost.grant.loan.priority
      })
    :still_held | :crashed => false
  }
}

// Says that the two are the same, apart from a boost's latest renewal and its ending.
spec fn is_same_span(one: Span, other: Span) -> Bool {
  one.from == other.from and match one.state {
    :boosted(boost) => other.state is :boosted(same) and same.grant.loan == boost.grant.loan
    :down | :own(_) => one.state == other.state
  }
}

// Says that it tells the same story as `before` of the time up to `now`, and none of a later time.
pub spec fn Timeline.carries_on(self, before: Timeline, now: Int) -> Bool {
  every index, span in before.spans {
    span.from == now or (@spans.get(index) is some(kept) and is_same_span(kept, span))
  }
    and every index, span in @spans {
      span.from == now or (before.spans.get(index) is some(was) and is_same_span(span, was))
    }
    and every index in 0..before.spans.size - 1 { @spans.get(index) == before.spans[index] }
}

// Says that no boost lasts more than its origin's lease from its time of issue, if the last span
// ends at `end`.
pub spec fn Timeline.ends_boosts_in_time(self, leases: Leases, end: Int) -> Bool {
  every index, span in @spans {
    if span.state is :boosted(boost) {
      (@spans.get(index + 1)?.from else end)
        <= boost.grant.issued + leases.of(boost.grant.loan.origin)
    }
  }
}

pub fn Timeline.record(edit self, process: Process) {
  require (@spans.last()?.from else 0) <= process.ledger.now
  claim @spans.last() is some(span) and describes(span.state, process)
  claim @carries_on(old self, process.ledger.now)
  claim if (old self).ends_boosts_in_time(process.ledger.leases, process.ledger.now) {
    @ends_boosts_in_time(process.ledger.leases, process.ledger.now)
  }

  // A boost that ends here keeps its time of issue, and gets a true reason.
  claim if (old @spans).last()?.state is some(:boosted(was)) and @spans.size > old @spans.size {
    @spans[old @spans.size - 1].state is :boosted(boost)
      and boost.grant.issued == was.grant.issued
      and has_true_ending(boost, process)
  }

  ledger = process.ledger
  priority = process.priority()
  is_boosted = priority > process.own_priority
  if edit @spans.last() is some(span) and edit span.state is :boosted(boost) {
    // Equal loans don't take turns: the one that's named stays until it ends.
    if is_boosted
        and boost.grant.loan.priority == priority
        and ledger.held.issued(boost.grant.loan) is some(issued) {
      boost.grant.issued = issued
      return
    }

    boost.ending = ending(ledger, boost)
  }

  begin(edit @spans, ledger.now, explain(process))
}

pub fn Timeline.record_crash(edit self, now: Time) {
  require (@spans.last()?.from else 0) <= now
  claim @spans.last() is some(span) and span.state is :down
  claim @carries_on(old self, now)
  claim if (old @spans).last()?.state is some(:boosted(was)) and @spans.size > old @spans.size {
    @spans[old @spans.size - 1].state == :boosted(Boost { ..was, ending: :crashed })
  }

  if edit @spans.last() is some(span) and edit span.state is :boosted(boost) {
    boost.ending = :crashed
  }

  begin(edit @spans, now, :down)
}

// A loan that's renewed just as its last grant lapses hasn't lapsed.
fn ending(ledger: Ledger, boost: Boost) -> Ending {
  if ledger.held.get(boost.grant.loan) is not none { return :outranked }
  :lapsed(ledger.flaw(boost.grant) else panic("a valid loan is held"))
}

// Among equal loans, it names the one that will last longest.
fn explain(process: Process) -> State {
  claim describes(result, process)
  claim result.priority() == process.priority()
  claim (result is :own(_)) == (process.priority() == process.own_priority)
  claim every loan: Loan {
    leases = process.ledger.leases
    if process.ledger.held.get(loan) is some(held)
        and result is :boosted(boost)
        and loan.priority == boost.grant.loan.priority {
      held.issued + leases.of(loan.origin)
        <= boost.grant.issued + leases.of(boost.grant.loan.origin)
    }
  }

  priority = process.priority()
  if priority == process.own_priority { return :own(priority) }

  strongest = process.ledger.held.strongest() else panic("a boost comes from a loan that's held")
  :boosted(Boost { grant: Grant { loan: strongest.loan, issued: strongest.holding.issued } })
}

// A state that lasted less than a millisecond leaves no span.
fn begin(edit spans: List<Span>, now: Time, take state: State) {
  if spans.last()?.from == now { _ = spans.pop() }
  if spans.last()?.state != state { spans.push(Span { from: now, state }) }
}
