import ../estate/estate { Outage }
import ../estate/load
import ../planner/plan { plan_for }
import ../testing/samples { a_load, a_supply, an_estate }

fn fuel_levels(litres: Int) -> List<(Int, Int)> {
  loads = [a_load(1, 1000), a_load(2, 2000, priority: :comfort)]
  plan = plan_for(an_estate(loads, a_supply(litres: litres, idle_burn: 2000), 3))
  levels(plan).map(it => (it.fuel.left / 1000, it.fuel.reserved / 1000))
}

test "the reserve is what the essentials have still to burn, with the idling" {
  expect fuel_levels(9) == [(9, 6), (5, 4), (3, 2), (1, 0)]
}

test "if the essentials can't last, everything is reserved" {
  expect fuel_levels(5) == [(5, 5), (3, 3), (1, 1), (1, 1)]
}

test "the battery's reserve is for the slots that it carries" {
  loads = [a_load(1, 900), a_load(2, 900, priority: :comfort, daily_slots: 1)]
  var supply = a_supply(inverter: 2000, watt_hours: 2000)
  supply.generator.quiet_until = 2
  plan = plan_for(an_estate(loads, supply, 3))
  expect levels(plan).map(it => (it.charge.left, it.charge.reserved))
    == [(2000, 1000), (1000, 500), (500, 0), (500, 0)]
}

// An essential draws 500 Wh in the last of three slots, and the charger stores 900 Wh in the second
// for 2 L. Returns the fuel and the charge that are held. A comfort may draw the first 500 Wh.
fn held(charging: load.Priority, is_borrowed: Bool) -> List<(Int, Int)> {
  var supply = a_supply(inverter: 2000, watt_hours: 1000)
  (supply.battery.charge, supply.charger) = (50, 2000)
  var schedule = Schedule(supply, 3)
  expect schedule.charge(1, charging)
  for (at, load) in [(2, a_load(1, 900)), (0, a_load(2, 900, priority: :comfort))] {
    if (at == 2 or is_borrowed)
        and at < schedule.slots.size
        and schedule.slots[at].running.is_empty()
        and load.priority is not :off
        and schedule.can_carry(at, :battery, [load]) {
      schedule.add(at, :battery, [load])
    }
  }

  plan = Plan { outage: Outage { start: 0, length: 3 }, schedule, misses: [] }
  levels(plan).map(it => (it.fuel.reserved, it.charge.reserved))
}

test "the essentials' charging is held as fuel, in place of the charge that it will store" {
  expect held(:essential, false) == [(2000, 0), (2000, 0), (0, 500), (0, 0)]
}

test "a lower column's charging is only counted if it pays back the essentials' charge" {
  expect held(:comfort, false) == [(0, 500), (0, 500), (0, 500), (0, 0)]
  expect held(:comfort, true) == [(2000, 0), (2000, 0), (0, 500), (0, 0)]
}
