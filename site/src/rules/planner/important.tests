import ../reports/noise { noisy_slots }
import ../testing/drawn { typical_estate }
import ../testing/readings { runs, sources }
import ../testing/samples { a_battery, a_diesel, a_load, an_estate, flat_with_a_charger }
import ./plan { plan_for }

test "rearranging for Important leaves the essentials their half hours, and adds no noise" (
  seed: u32,
) {
  var estate = typical_estate(seed)
  (estate.supply.generator.quiet_from, estate.supply.generator.quiet_until) = (46, 10)
  plan = plan_for(estate)
  alone = plan_for(Estate { ..estate, loads: estate.column(:essential) })
  expect plan.hardship() == alone.hardship() and noisy_slots(plan).size <= noisy_slots(alone).size
  for load in estate.column(:essential).filter(load => load.timing is not :can_wait) {
    expect runs(plan, load.id) == runs(alone, load.id)
  }
}

test "the charger saves no more fuel for Important than it needs, to keep changeovers few" {
  supply = a_diesel(8000, 42, battery: a_battery(3000, 2000, percent: 0), charger: 2000)
  loads = [a_load(1, 300), a_load(2, 1100, priority: :important)]
  plan = plan_for(an_estate(loads, supply, 70, start: 44))

  // The tank is 1.75 L short, and an hour on the battery saves 0.75 L. The third ends the outage.
  expect plan.misses.is_empty() and plan.schedule.changeovers() == 5
}

test "the essentials' charging moves out of Important's way" {
  heater = a_load(2, 3501, priority: :important, daily_slots: 2, timing: :from(44))
  var estate = an_estate([a_load(1, 500)], flat_with_a_charger, 16, start: 42)
  expect sources(plan_for(estate)) == "GGCCBBBBBBBBBBBB"
  estate.loads.push(heater)
  plan = plan_for(estate)
  expect sources(plan) == "CCGGBBBBBBBBBBBB" and plan.misses.is_empty()
}

test "with a charger, Important gets all its hours if it would as an essential" (seed: u32) {
  var board = typical_estate(seed).without_quiet_hours()
  board.supply.charger = 3000
  board.loads.retain(load => load.timing is not :can_wait and load.priority is not :comfort)
  for edit load in board.loads { load.surge = load.watts }
  var promoted = copy board
  for edit load in promoted.loads { load.priority = :essential }

  // The two are searched in different ways, so the one is given a litre in hand.
  board.supply.generator.fuel += 1000
  expect plan_for(board).misses.is_empty() or not plan_for(promoted).misses.is_empty()
}

// With no charger, the essentials only last if they're shared out again, and are then the quieter.
test "Important keeps the charger when the essentials are quieter without it" {
  loads = [
    a_load(0, 300, daily_slots: 14, timing: :can_wait),
    a_load(1, 100, priority: :important, daily_slots: 18, timing: :can_wait),
    a_load(2, 200, surge: 400, daily_slots: 18, timing: :from(27)),
    a_load(3, 500, surge: 2000, priority: :important, daily_slots: 16, timing: :from(21)),
    a_load(4, 3000, daily_slots: 27, timing: :from(38)),
  ]
  supply = a_diesel(4000, 21, battery: a_battery(5000, 9000), charger: 1000, has_quiet_hours: true)
  expect plan_for(an_estate(loads, supply, 37, start: 26)).misses.is_empty()
}
