const supply = Supply {
  generator: Generator {
    rating: 10_000,
    fuel: 40_000,
    idle_burn: 800,
    load_burn: 250,
    quiet_from: 46,
    quiet_until: 10,
  },
  battery: Battery { rating: 3000, capacity: 12_000, charge: 75 },
}

test "the generator burns its idle rate and a share for the load" {
  // 0.8 L + 4 kWh at 0.25 L is 1.8 L an hour.
  expect supply.cost(:generator, 4000) == 900
  expect supply.cost(:generator, 1) == 401
  expect supply.cost(:generator, 0) == 0
}

test "the battery pays for what the inverter loses" {
  expect supply.stock(:battery) == 9000
  expect supply.cost(:battery, 900) == 500
  expect supply.cost(:battery, 1) == 1
}

test "quiet hours run past midnight, and end on time" {
  expect [45, 46, 0, 9, 10].map(time => supply.generator.is_quiet_at(time))
    == [false, true, true, true, false]
}

test "there are no quiet hours if they end when they begin" (time: TimeOfDay) {
  expect not Generator { ..supply.generator, quiet_until: 46 }.is_quiet_at(time)
}

test "the charger stores nine tenths of what it draws, rounded down" {
  expect Supply { ..supply, charger: 4000 }.stored_per_slot() == 1800
  expect Supply { ..supply, charger: 11 }.stored_per_slot() == 4
}

test "a charger can only charge if there's a battery, and it would store something" {
  (charger, inverter, can_charge) = each((3, 3000, true), (2, 3000, false), (4000, 0, false))
  other = Supply { ..supply, charger, battery: Battery { ..supply.battery, rating: inverter } }
  expect other.has_charger() and other.can_charge() == can_charge
  expect not supply.has_charger() and not supply.can_charge()
}
