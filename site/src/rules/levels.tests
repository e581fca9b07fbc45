import ./plan { plan_for }
import ./samples { a_load, a_supply, an_estate }

fn fuel_levels(litres: Int) -> List<(Int, Int)> {
  loads = [a_load(1, 1000), a_load(2, 2000, priority: :comfort)]
  plan = plan_for(an_estate(loads, a_supply(litres: litres, idle_burn: 2000), 3))
  levels(plan, :generator).map(level => (level.left / 1000, level.reserved / 1000))
}

test "the reserve is what the essentials have still to burn, with the idling" {
  expect fuel_levels(9) == [(9, 6), (5, 4), (3, 2), (1, 0)]
}

test "if the essentials can't last, everything is reserved" {
  expect fuel_levels(5) == [(5, 5), (3, 3), (1, 1), (1, 1)]
}

test "the battery's reserve is for the slots that it carries" {
  loads = [a_load(1, 900), a_load(2, 900, priority: :comfort, daily_slots: 1)]
  var supply = a_supply(inverter: 2000, watt_hours: 2000)
  supply.generator.quiet_until = 2
  plan = plan_for(an_estate(loads, supply, 3))
  expect levels(plan, :battery).map(level => (level.left, level.reserved))
    == [(2000, 1000), (1000, 500), (500, 0), (500, 0)]
}
