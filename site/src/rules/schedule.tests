import ./samples { a_load, a_supply }

fn add_if_allowed(edit schedule: Schedule, at: Size, source: Source, added: [Load]) -> Bool {
  if at >= schedule.slots.size { return false }
  if not schedule.has_room(at, source, added) { return false }
  if not schedule.has_energy(at, source, added) { return false }
  schedule.add(at, source, added)
  true
}

test "fuel that a later slot was promised can't be burnt in an earlier one" {
  var schedule = Schedule(a_supply(litres: 3), 2)
  expect add_if_allowed(edit schedule, 1, :generator, [a_load(1, 2000)])
  expect not add_if_allowed(edit schedule, 0, :generator, [a_load(2, 1001)])
  expect add_if_allowed(edit schedule, 0, :generator, [a_load(2, 1000)])
  expect schedule.spare(:generator) == 0
}

test "a load has to start on top of what the slot has already" {
  var schedule = Schedule(a_supply(rating: 5000), 1)
  expect add_if_allowed(edit schedule, 0, :generator, [a_load(1, 2000)])
  expect not schedule.has_room(0, :generator, [a_load(2, 500, surge: 3001)])
  expect schedule.has_room(0, :generator, [a_load(2, 500, surge: 3000)])
}

test "moving a slot to the battery gives its fuel back" {
  var schedule = Schedule(a_supply(litres: 1, inverter: 2000, watt_hours: 1000), 1)
  expect add_if_allowed(edit schedule, 0, :generator, [a_load(1, 1000)])
  expect add_if_allowed(edit schedule, 0, :battery, [a_load(2, 800)])
  expect (schedule.spare(:generator), schedule.spare(:battery)) == (1000, 0)
}

test "a slot can't move to an inverter that couldn't restart it" {
  var schedule = Schedule(a_supply(inverter: 2000, watt_hours: 9000), 1)
  expect add_if_allowed(edit schedule, 0, :generator, [a_load(1, 500, surge: 2500)])
  expect not schedule.has_room(0, :battery, [a_load(2, 100)])
}
