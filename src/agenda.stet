// What is going to happen to each process, in order of time.
import sorted { SortedMap }
import ./loans { ProcessId, Time }
import ./process { Input }

// The processes that get a step in one millisecond. One with no inputs is only woken.
pub data Turn { at: Time, inboxes: Map<ProcessId, List<Input>> }

pub type Agenda { turns: SortedMap<Time, Map<ProcessId, List<Input>>> = SortedMap() }
  claim @turns.is_valid()

// A step of one process.
pub data Slot { at: Time, id: ProcessId }

pub spec fn Agenda.is_due(self, slot: Slot) -> Bool {
  @turns.get(slot.at) is some(inboxes) and inboxes.has(slot.id)
}

pub spec fn Agenda.inputs(self, slot: Slot) -> [Input] {
  inboxes = @turns.get(slot.at) else return []
  if inboxes.get(slot.id) is some(inputs) { inputs } else { [] }
}

// Says that it's `before` with this slot due, and that no other slot has changed.
pub spec fn Agenda.has_booked(self, before: Agenda, booked: Slot) -> Bool {
  @is_due(booked) and every slot: Slot {
    slot == booked
      or (@is_due(slot) == before.is_due(slot) and @inputs(slot) == before.inputs(slot))
  }
}

pub fn Agenda.new() -> Agenda {
  claim every slot: Slot { not result.is_due(slot) and result.inputs(slot).size == 0 }

  Agenda {}
}

pub fn Agenda.wake(edit self, slot: Slot) {
  claim @has_booked(old self, slot) and @inputs(slot) == (old self).inputs(slot)

  _ = @turns.get_or_insert(slot.at, Map()).get_or_insert(slot.id, [])
}

pub fn Agenda.add(edit self, slot: Slot, take input: Input) {
  claim @has_booked(old self, slot) and @inputs(slot) == (old self).inputs(slot) + [input]

  @turns.get_or_insert(slot.at, Map()).get_or_insert(slot.id, []).push(input)
}

// Drops the slot's inputs, but still wakes the process.
pub fn Agenda.reset(edit self, slot: Slot) {
  claim @has_booked(old self, slot) and @inputs(slot).size == 0

  @turns.get_or_insert(slot.at, Map()).get_or_insert(slot.id, []).clear()
}

// Removes the earliest turn, unless it's at `time` or later.
pub fn Agenda.pop_before(edit self, time: Time) -> Turn? {
  claim if result is none {
    identical(self, old self) and every slot: Slot { not @is_due(slot) or slot.at >= time }
  }

  claim if result is some(turn) {
    turn.at < time
      and every id, inputs in turn.inboxes { inputs == (old self).inputs(Slot { at: turn.at, id }) }
      and every slot: Slot {
        if slot.at > turn.at {
          @is_due(slot) == (old self).is_due(slot) and @inputs(slot) == (old self).inputs(slot)
        } else {
          not @is_due(slot)
            and (old self).is_due(slot) == (slot.at == turn.at and turn.inboxes.has(slot.id))
        }
      }
  }

  if (try @turns.first()).key >= time { return none }
  first = try @turns.pop_first()
  Turn { at: first.key, inboxes: first.value }
}
