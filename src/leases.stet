// How long each origin's loans last. Like the clock, it's the same for all of the processes.
import ./loans { Loan, Period, ProcessId, Time }

pub type Leases { by_origin: Frozen<List<Period>>, pub readonly longest: Period, are_equal: Bool }
  claim every lease in @by_origin.value {
    lease == @longest or (lease < @longest and not @are_equal)
  }

// Takes a lease for each process, in the order of their numbers.
pub fn Leases.new(take by_origin: List<Period>) -> Leases {
  claim every number, lease in old by_origin { result.of(ProcessId { number }) == lease }

  var longest: Period = 1
  for lease in by_origin { longest = max(longest, lease) }
  are_equal = by_origin.all(lease => lease == longest)
  Leases { by_origin: Frozen.of(by_origin), longest, are_equal }
}

// A claim needs an answer even for a process that doesn't exist.
pub spec fn Leases.of(self, origin: ProcessId) -> Period {
  claim result <= @longest

  @by_origin.value.get(origin.number) else @longest
}

pub fn Leases.lease(self, origin: ProcessId) -> Period {
  claim result == @of(origin)

  // Each step asks this of every loan, so a script with only one lease is spared the lookup.
  if @are_equal { @longest } else { @by_origin.value[origin.number] }
}

// The first millisecond in which a grant is no longer good, whoever holds it.
pub fn Leases.expiry(self, loan: Loan, issued: Time) -> Time {
  claim result == issued + @of(loan.origin)

  issued + @lease(loan.origin)
}
