import ../testing/samples { a_load, a_supply }

fn add_if_allowed(edit schedule: Schedule, at: Size, source: Source, added: [Load]) -> Bool {
  if at >= schedule.slots.size { return false }
  if not schedule.has_room(at, source, added) { return false }
  if not schedule.has_energy(at, source, added) { return false }
  schedule.add(at, source, added)
  true
}

test "fuel that a later slot was promised can't be burnt in an earlier one" {
  var schedule = Schedule(a_supply(litres: 3), 2)
  expect add_if_allowed(edit schedule, 1, :generator, [a_load(1, 2000)])
  expect not add_if_allowed(edit schedule, 0, :generator, [a_load(2, 1001)])
  expect add_if_allowed(edit schedule, 0, :generator, [a_load(2, 1000)])
  expect schedule.spare_fuel == 0
}

test "a load has to start on top of what the slot has already" {
  var schedule = Schedule(a_supply(rating: 5000), 1)
  expect add_if_allowed(edit schedule, 0, :generator, [a_load(1, 2000)])
  expect not schedule.has_room(0, :generator, [a_load(2, 500, surge: 3001)])
  expect schedule.has_room(0, :generator, [a_load(2, 500, surge: 3000)])
}

test "moving a slot to the battery gives its fuel back" {
  var schedule = Schedule(a_supply(litres: 1, inverter: 2000, watt_hours: 1000), 1)
  expect add_if_allowed(edit schedule, 0, :generator, [a_load(1, 1000)])
  expect add_if_allowed(edit schedule, 0, :battery, [a_load(2, 800)])
  expect (schedule.spare_fuel, schedule.spare(0, :battery)) == (1000, 0)
}

test "a slot can't move to an inverter that couldn't restart it" {
  var schedule = Schedule(a_supply(inverter: 2000, watt_hours: 9000), 1)
  expect add_if_allowed(edit schedule, 0, :generator, [a_load(1, 500, surge: 2500)])
  expect not schedule.has_room(0, :battery, [a_load(2, 100)])
}

// The battery is flat, and half an hour's charging takes 2 L and stores 900 Wh.
fn with_a_charger(litres: Int) -> Schedule {
  var supply = a_supply(rating: 5000, litres: litres, inverter: 4000, watt_hours: 9000)
  (supply.battery.charge, supply.charger) = (0, 2000)
  Schedule(supply, 3)
}

test "the charger burns fuel, and only later slots can draw what it stores" {
  var schedule = with_a_charger(3)
  expect schedule.charge(1, :essential) and schedule.spare_fuel == 1000
  expect not schedule.charge(0, :essential)
  expect not add_if_allowed(edit schedule, 0, :battery, [a_load(1, 1)])
  expect not add_if_allowed(edit schedule, 2, :battery, [a_load(1, 1621)])
  expect add_if_allowed(edit schedule, 2, :battery, [a_load(1, 1620)])
}

test "the charger keeps its room on the generator, but starts after any surge" {
  var schedule = with_a_charger(99)
  expect schedule.charge(0, :essential) and schedule.charge(1, :essential)
  expect not schedule.has_room(1, :generator, [a_load(1, 3001)])
  expect not schedule.has_room(1, :battery, [a_load(1, 1)])
  expect schedule.has_room(1, :generator, [a_load(1, 3000, surge: 5000)])
  expect add_if_allowed(edit schedule, 2, :generator, [a_load(1, 3001)])
  expect not schedule.charge(2, :essential)
}
