// Compares what a process ran at with what it was due. It only reads a run that has finished.
import ./excess { Endings, Excess }
import ./history { History }
import ./loans { Loan, Priority, ProcessId, RequestId, Time }
import ./script { Script }
import ./shortfall { Lendings, Shortfall }
import ./simulation { Outcome }
import ./timeline { Timeline }
import ./window { Window }

// How many milliseconds a process ran below its due priority, and how many above.
pub data Totals { low: Int = 0, high: Int = 0 }

spec fn is_low(timeline: Timeline, due: History<Loan>, now: Int) -> Bool {
  timeline.state_at(now)?.priority() is some(ran)
    and due.at(now) is some(owed)
    and ran < owed.priority
}

spec fn is_high(timeline: Timeline, due: History<Loan>, now: Int) -> Bool {
  timeline.state_at(now)?.priority() is some(ran)
    and due.at(now) is some(owed)
    and ran > owed.priority
}

pub fn totals(timeline: Timeline, due: History<Loan>, end: Time) -> Totals {
  claim result.low == range_list(0, end).count(time => is_low(timeline, due, time))
  claim result.high == range_list(0, end).count(time => is_high(timeline, due, time))

  var sums = Totals {}, now: Time = 0
  while now < end {
    invariant now <= end
    invariant sums.low == range_list(0, now).count(time => is_low(timeline, due, time))
    invariant sums.high == range_list(0, now).count(time => is_high(timeline, due, time))

    var window = Window.new(now, end)
    if timeline.state_in(edit window).priority() is some(ran)
        and due.value_in(edit window) is some(loan) {
      if ran < loan.priority { sums.low += window.to - now }
      if ran > loan.priority { sums.high += window.to - now }
    }

    now = window.to
  }

  sums
}

pub type Cause = low(RequestId, Shortfall) | high(Excess)

// What's wrong with a process's priority. The loan is the one that it lacks, or shouldn't have.
pub data Finding { ran: Priority, due: Priority, cause: Cause, loan: Loan }

pub data Gap { from: Time, to: Time, finding: Finding }

pub type Evidence {
  timelines: [Timeline],
  dues: [History<Loan>],
  endings: Endings,
  lendings: Lendings,
  end: Time,
}

pub fn Evidence.new(script: Script, outcome: Outcome, dues: [History<Loan>]) -> Evidence {
  require outcome.log.size == outcome.sent

  Evidence {
    timelines: outcome.timelines,
    dues,
    endings: Endings.new(script),
    lendings: Lendings.new(script, outcome.log),
    end: script.end,
  }
}

pub fn Evidence.gaps(self, id: ProcessId) -> List<Gap> {
  var found = List<Gap>(), now: Time = 0
  while now < @end {
    var window = Window.new(now, @end)
    if @finding_in(edit window, id) is some(finding) {
      if edit found.last() is some(gap) and gap.to == now and gap.finding == finding {
        gap.to = window.to
      } else {
        found.push(Gap { from: now, to: window.to, finding })
      }
    }

    now = window.to
  }

  found
}

// Returns none if the process is down, or runs at its due priority.
fn Evidence.finding_in(self, edit window: Window, id: ProcessId) -> Finding? {
  state = @timelines[id.number].state_in(edit window)
  ran = try state.priority()
  owed = try @dues[id.number].value_in(edit window)
  due = owed.priority
  if ran == due { return none }
  if ran < due {
    return Finding { ran, due, cause: @blame(edit window, owed), loan: owed }
  }

  :boosted(boost) = state else panic("a process is due at least its own priority")
  Finding { ran, due, cause: :high(@endings.excess_in(edit window, boost.loan)), loan: boost.loan }
}

// Finds the first request that the due priority hasn't got through.
fn Evidence.blame(self, edit window: Window, owed: Loan) -> Cause {
  for hop in owed.path {
    state = @timelines[hop.to.number].state_in(edit window)
    if state.priority() is some(ran) and ran < owed.priority {
      return :low(hop.request, @lendings.shortfall_in(edit window, hop, owed.priority))
    }
  }

  panic("the chain ends at a process that's low")
}
