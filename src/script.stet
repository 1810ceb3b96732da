// What a script says: who the processes are, how the network behaves, and what happens when.
import ./leases { Leases }
import ./loans { Period, Priority, ProcessId, RequestId, Time }
import ./network { Conditions, Delay, Link }

// A loan lasts for `lease`, and its origin renews it every `renewal`.
pub data Timing { lease: Period, renewal: Period }

// A process as it's declared. A tab has a second priority, for while it's visible.
pub data Member {
  name: Text,
  priority: Priority,
  visible_priority: Priority? = none,
  timing: Timing? = none,  // Its own, in place of the script's.
}

pub data Request { name: Text, from: ProcessId, to: ProcessId }

pub type Action =
  | request(RequestId)
  | reply(RequestId)
  | cancel(RequestId)
  | switch(ProcessId)
  | crash(ProcessId)
  | restart(ProcessId)
  | link(Link, Conditions)

pub data Event { at: Time, action: Action }

pub data Script {
  timing: Timing = Timing { lease: 400, renewal: 100 },
  conditions: Conditions = Conditions { delay: Delay { shortest: 5, longest: 5 }, loss: 0 },
  seed: Int = 1,
  members: List<Member> = [],
  requests: List<Request> = [],
  events: List<Event> = [],  // In order of time.
  end: Time = 0,             // The first millisecond that isn't run, which is after every event.
}

pub fn Member.own_priority(self, is_visible: Bool) -> Priority {
  if is_visible and @visible_priority is some(priority) { priority } else { @priority }
}

pub fn Script.member(self, id: ProcessId) -> read Member { @members[id.number] }
pub fn Script.request(self, id: RequestId) -> read Request { @requests[id.number] }

pub fn Script.timing_of(self, member: Member) -> Timing { member.timing else @timing }

pub fn Script.leases(self) -> Leases {
  claim every id: ProcessId {
    if @members.get(id.number) is some(member) {
      result.of(id) == (member.timing?.lease else @timing.lease)
    }
  }

  Leases.new(@members.map(member => @timing_of(member).lease))
}
