// Compares what a process ran at with what it was due. It only reads a run that has finished.
import ./history { History }
import ./loans { Loan, Time }
import ./timeline { Timeline }
import ./window { Window }

// How many milliseconds a process ran below its due priority, and how many above.
pub data Totals { low: Int = 0, high: Int = 0 }

pub fn totals(timeline: Timeline, due: History<Loan>, end: Time) -> Totals {
  var sums = Totals {}, now: Time = 0
  while now < end {
    var window = Window.new(now, end)
    if timeline.state_in(edit window).priority() is some(ran)
        and due.value_in(edit window) is some(loan) {
      if ran < loan.priority { sums.low += window.to - now }
      if ran > loan.priority { sums.high += window.to - now }
    }

    now = window.to
  }

  sums
}
