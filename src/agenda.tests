fn slot(at: Time, number: Size) -> Slot { Slot { at, id: ProcessId { number } } }

test "turns come in order of time, and processes in the order that they were booked" {
  var agenda = Agenda()
  agenda.wake(slot(9, 0))
  agenda.add(slot(5, 2), :priority_changed(1))
  agenda.add(slot(5, 1), :priority_changed(2))
  agenda.add(slot(5, 2), :priority_changed(3))
  agenda.wake(slot(5, 2))
  agenda.reset(slot(5, 1))
  expect agenda.pop_before(5) is none

  turn = agenda.pop_before(9) else panic("a turn is due at 5")
  expect turn.at == 5 and turn.inboxes.keys().map(id => id.number) == [2, 1]
  expect turn.inboxes.values() == [[:priority_changed(1), :priority_changed(3)], []]
  expect agenda.pop_before(9) is none
  expect agenda.pop_before(10)?.at == 9
}
