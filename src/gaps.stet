// Compares what a process ran at with what it was due. It only reads a run that has finished.
import ./excess { RequestEnds, Excess }
import ./history { History }
import ./loans { Loan, Priority, ProcessId, RequestId, Time }
import ./script { Script }
import ./shortfall { Lendings, Shortfall }
import ./simulation { Outcome }
import ./timeline { Timeline }
import ./window { Window }

// How many milliseconds a process ran below its due priority, and how many above.
pub data Totals { low: Int = 0, high: Int = 0 }

spec fn is_low(timeline: Timeline, due: History<Loan>, now: Int) -> Bool {
  timeline.state_at(now)?.priority() is some(ran)
    and due.at(now) is some(owed)
    and ran < owed.priority
}

spec fn is_high(timeline: Timeline, due: History<Loan>, now: Int) -> Bool {
  timeline.state_at(now)?.priority() is some(ran)
    and due.at(now) is some(owed)
    and ran > owed.priority
}

pub fn totals(timeline: Timeline, due: History<Loan>, end: Time) -> Totals {
  claim result.low == range_list(0, end).count(time => is_low(timeline, due, time))
  claim result.high == range_list(0, end).count(time => is_high(timeline, due, time))

  var sums = Totals {}, now: Time = 0
  while now < end {
    invariant now <= end
    invariant sums.low == range_list(0, now).count(time => is_low(timeline, due, time))
    invariant sums.high == range_list(0, now).count(time => is_high(timeline, due, time))

    var window = Window.new(now, end)
    if timeline.state_in(edit window).priority() is some(ran)
        and due.value_in(edit window) is some(loan) {
      if ran < loan.priority { sums.low += window.to - now }
      if ran > loan.priority { sums.high += window.to - now }
    }

    now = window.to
  }

  sums
}

pub type Cause = low(RequestId, Shortfall) | high(Excess)

// What's wrong with a process's priority. The loan is the one that it lacks, or shouldn't have.
pub data Finding { ran: Priority, due: Priority, cause: Cause, loan: Loan }

pub data Gap { from: Time, to: Time, finding: Finding }

pub type Evidence {
  timelines: [Timeline],
  dues: [History<Loan>],
  request_ends: RequestEnds,
  lendings: Lendings,
  end: Time,
}

pub fn Evidence.new(script: Script, outcome: Outcome, dues: [History<Loan>]) -> Evidence {
  require outcome.log.size == outcome.sent

  Evidence {
    timelines: outcome.timelines,
    dues,
    request_ends: RequestEnds.new(script),
    lendings: Lendings.new(script, outcome.log),
    end: script.end,
  }
}

spec fn Evidence.runs_below(self, id: ProcessId, now: Int, level: Priority) -> Bool {
  @timelines.get(id.number)?.state_at(now)?.priority() is some(ran) and ran < level
}

spec fn Evidence.is_off(self, id: ProcessId, now: Int) -> Bool {
  @timelines.get(id.number) is some(timeline)
    and @dues.get(id.number) is some(due)
    and (is_low(timeline, due, now) or is_high(timeline, due, now))
}

// Says that the cause names the chain's first request whose receiver runs below the due priority.
spec fn Evidence.explains_low(self, owed: Loan, now: Int, cause: Cause) -> Bool {
  hop = owed.path.first_where(each => @runs_below(each.to, now, owed.priority)) else return false
  cause is :low(request, word)
    and request == hop.request
    and @lendings.is_shortfall(now, hop, owed.priority, word)
}

spec fn Evidence.is_true(self, id: ProcessId, now: Int, finding: Finding) -> Bool {
  state = @timelines.get(id.number)?.state_at(now) else return false
  owed = @dues.get(id.number)?.at(now) else return false
  state.priority() == finding.ran
    and owed.priority == finding.due
    and if finding.ran < finding.due {
      finding.loan == owed and @explains_low(owed, now, finding.cause)
    } else {
      finding.ran > finding.due
        and state is :boosted(boost)
        and finding.loan == boost.grant.loan
        and finding.cause is :high(excess)
        and @request_ends.excess_at(now, boost.grant.loan) == excess
    }
}

pub fn Evidence.gaps(self, id: ProcessId) -> List<Gap> {
  // Every millisecond that's low or high is in a gap, and no other is.
  claim every time in 0..@end {
    @is_off(id, time) == any gap in result { gap.from <= time < gap.to }
  }

  claim every gap in result {
    gap.from < gap.to <= @end and every time in gap.from..gap.to { @is_true(id, time, gap.finding) }
  }

  // They're in order and don't overlap, and two that touch say different things.
  claim every index in 1..result.size {
    (earlier, later) = (result[index - 1], result[index])
    earlier.to < later.from or (earlier.to == later.from and earlier.finding != later.finding)
  }

  var found = List<Gap>(), now: Time = 0
  while now < @end {
    var window = Window.new(now, @end)
    if @finding_in(edit window, id) is some(finding) {
      if edit found.last() is some(gap) and gap.to == now and gap.finding == finding {
        gap.to = window.to
      } else {
        found.push(Gap { from: now, to: window.to, finding })
      }
    }

    now = window.to
  }

  found
}

// Returns none if the process is down, or runs at its due priority.
fn Evidence.finding_in(self, edit window: Window, id: ProcessId) -> Finding? {
  claim window.is_start_of(old window)
  claim every now in window.from..window.to {
    @is_off(id, now) == (result is not none)
      and if result is some(finding) { @is_true(id, now, finding) }
  }

  state = @timelines[id.number].state_in(edit window)
  ran = try state.priority()
  owed = try @dues[id.number].value_in(edit window)
  due = owed.priority
  if ran == due { return none }
  if ran < due {
    return Finding { ran, due, cause: @blame(edit window, owed), loan: owed }
  }

  :boosted(boost) = state else panic("a process is due at least its own priority")
  Finding {
    ran,
    due,
    cause: :high(@request_ends.excess_in(edit window, boost.grant.loan)),
    loan: boost.grant.loan,
  }
}

// Finds the first request that the due priority hasn't got through.
fn Evidence.blame(self, edit window: Window, owed: Loan) -> Cause {
  claim window.is_start_of(old window)
  claim every now in window.from..window.to { @explains_low(owed, now, result) }

  for index, hop in owed.path {
    invariant every now in window.from..window.to {
      every earlier in owed.path[..index] { not @runs_below(earlier.to, now, owed.priority) }
    }

    state = @timelines[hop.to.number].state_in(edit window)
    if state.priority() is some(ran) and ran < owed.priority {
      return :low(hop.request, @lendings.shortfall_in(edit window, hop, owed.priority))
    }
  }

  panic("the chain ends at a process that's low")
}
