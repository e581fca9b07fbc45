import ./plan { plan_for }
import ./samples { a_load, a_supply, an_estate }

fn fuel_levels(litres: Int) -> List<(Int, Int)> {
  loads = [a_load(1, 1000), a_load(2, 2000, priority: :comfort)]
  plan = plan_for(an_estate(loads, a_supply(litres: litres, idle_burn: 2000), 3))
  levels(plan, :generator).map(level => (level.left / 1000, level.reserved / 1000))
}

test "the reserve is what the essentials have still to burn, with the idling" {
  expect fuel_levels(9) == [(9, 6), (5, 4), (3, 2), (1, 0)]
}

test "if the essentials can't last, everything is reserved" {
  expect fuel_levels(5) == [(5, 5), (3, 3), (1, 1), (1, 1)]
}
