// How long each origin's loans last. Like the clock, it's the same for all of the processes.
import ./loans { Grant, Period, ProcessId, Time }

pub type Leases {
  pub readonly longest: Period,

  // Empty if all are the same, which spares each step a lookup for every loan.
  by_origin: Frozen<List<Period>>,
}
  claim every lease in @by_origin.value { lease <= @longest }

// Takes a lease for each process, in the order of their numbers.
pub fn Leases.new(all: [Period]) -> Leases {
  claim every id: ProcessId { id.number >= all.size or result.of(id) == all[id.number] }
  claim all.is_empty() or all.has(result.longest)

  var longest: Period = 1
  for lease in all { longest = max(longest, lease) }
  by_origin: List<Period> = if all.any(lease => lease < longest) { copy all } else { [] }
  Leases { longest, by_origin: Frozen.of(by_origin) }
}

pub fn Leases.of(self, origin: ProcessId) -> Period {
  claim result <= @longest

  @by_origin.value.get(origin.number) else @longest
}

// The first millisecond in which a grant is no longer good, whoever holds it.
pub fn Leases.expiry(self, grant: Grant) -> Time { grant.issued + @of(grant.loan.origin) }
