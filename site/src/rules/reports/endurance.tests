import ../planner/essentials { draft_essentials }
import ../planner/plan { plan_for }
import ../testing/drawn { Sample }
import ../testing/samples { a_load, a_supply, an_estate }

fn board() -> Estate {
  loads = [
    a_load(1, 1000),
    a_load(2, 2000),
    a_load(3, 3000, priority: :important),
    a_load(4, 4000, priority: :comfort),
    a_load(5, 5000, priority: :off),
  ]
  an_estate(loads, a_supply(litres: 60), 4)
}

test "each column is counted with those to its left" {
  expect [Priority.essential, :important, :comfort].map(it => endurance(board(), it).slots)
    == [20, 10, 6]
}

test "a demotion buys time for the column that the load leaves" {
  gains =
    Priority.all.flat_map(it => demotions_from(board(), it)).map(it => (it.load.id, it.gain()))
  expect gains == [(1, 10), (2, 40), (3, 10), (4, 4)]
}

test "an empty column lasts as far ahead as the board looks" {
  expect endurance(an_estate([], a_supply(litres: 0), 4), :essential).slots == 336
}

// A kilowatt burns a litre a slot. The grid fails at 17:00, and each column has its own hours.
fn evening_board() -> Estate {
  loads = [
    a_load(1, 1000, daily_slots: 24, timing: :from(36)),
    a_load(2, 2000, priority: :important, daily_slots: 8, timing: :from(38)),
    a_load(3, 4000, priority: :comfort, daily_slots: 4, timing: :from(34)),
  ]
  var estate = an_estate(loads, a_supply(litres: 20), 4)
  estate.outage.start = 34
  estate
}

test "every column's time, and what its demotions buy, is counted from when the grid fails" {
  demotions = Priority.all.flat_map(it => demotions_from(evening_board(), it))
  expect demotions.map(it => (it.load.id, it.before.slots, it.after.slots))
    == [(1, 22, 336), (2, 10, 22), (3, 4, 10)]
}

test "a demotion buys as much as doing without the load would" (sample: Sample, column: Priority) {
  estate = sample.estate()
  demotions = demotions_from(estate, column)
  expect demotions.map(it => it.load) == if column is :off { [] } else { estate.column(column) }
  for demotion in demotions {
    without = Estate { ..estate, loads: estate.loads.filter(load => load != demotion.load) }
    expect Int(demotion.to) == Int(column) + 1
    expect (demotion.before, demotion.after)
      == (endurance(estate, column), endurance(without, column))
  }
}

test "the essentials' endurance is when the plan has them run out" (sample: Sample) {
  estate = each(sample.estate(), sample.estate_with_charger())
  lasts = endurance(estate, :essential).slots
  stop = plan_for(estate).first_essential_miss(:no_energy)?.at
  expect stop == if lasts < estate.outage.length { some(lasts) } else { none }
}

test "the essentials only don't all fit if a week's plan leaves one out" (sample: Sample) {
  var estate = each(sample.estate(), sample.estate_with_charger())
  estate.outage.length = longest_outage
  estate.loads = estate.column(:essential)
  estate.supply.generator.fuel *= each(1, 100)
  lasts = endurance(estate, :essential)
  left_out = plan_for(estate).first_essential_miss(:no_room)
  expect not lasts.is_crowded or (left_out is some(miss) and miss.at <= lasts.slots)
}

// When these columns would stop in a week's outage, if they were all moved to Essential. Quiet
// hours don't give way for a load that has been moved.
fn stop_if_essential(estate: Estate, columns: [Priority]) -> Size {
  carried = columns.flat_map(it => estate.column(it))
  loads = carried.map(load => Load { ..load, priority: :essential })
  outage = Outage { ..estate.outage, length: 336 }
  plan = if loads == carried {
    plan_for(Estate { ..estate, loads, outage })
  } else {
    draft_essentials(estate.supply, outage, loads, :rearranging, :kept)
  }

  plan.first_essential_miss(:no_energy)?.at else 336
}

test "a column's endurance is when it would stop if it were moved to Essential" (sample: Sample) {
  estate = sample.estate()
  expect endurance(estate, :important).slots == stop_if_essential(estate, [:essential, :important])
  expect endurance(estate, :comfort).slots
    == stop_if_essential(estate, [:essential, :important, :comfort])
}
