import ./plan { plan_for }
import ./samples { Sample, a_load, a_supply, an_estate }

fn board() -> Estate {
  loads = [
    a_load(1, 1000),
    a_load(2, 2000),
    a_load(3, 3000, priority: :important),
    a_load(4, 4000, priority: :comfort),
    a_load(5, 5000, priority: :off),
  ]
  an_estate(loads, a_supply(litres: 60), 4)
}

test "each column is counted with those to its left" {
  expect [Priority.essential, :important, :comfort].map(it => endurance(board(), it)) == [20, 10, 6]
}

test "a demotion buys time for the column that the load leaves" {
  gains =
    Priority.all.flat_map(it => demotions_from(board(), it)).map(it => (it.load.id, it.gain()))
  expect gains == [(1, 10), (2, 40), (3, 10), (4, 4)]
}

test "an empty column lasts as far ahead as the board looks" {
  expect endurance(an_estate([], a_supply(litres: 0), 4), :essential) == 336
}

test "the essentials' endurance is when the plan has them run out" (sample: Sample) {
  estate = sample.estate()
  lasts = endurance(estate, :essential)
  stop = plan_for(estate).first_essential_miss(:no_energy)?.at
  expect stop == if lasts < estate.outage.length { some(lasts) } else { none }
}
