import ../estate/clock
import ../planner/plan { plan_for }
import ../testing/drawn { Sample }
import ../testing/samples { a_load, a_supply, an_estate, ids }

fn needed(loads: [Load], supply: supply.Supply, length: clock.OutageLength) -> List<Switching> {
  switchings_for(plan_for(an_estate(loads, supply, length)).schedule)
    .filter(it => not it.stops.is_empty() or not it.starts.is_empty())
}

fn steps(switching: Switching) -> (Size, List<Int>, List<Int>) {
  (switching.at, ids(switching.stops), ids(switching.starts))
}

test "only what changes is switched" {
  pump = a_load(2, 1000, surge: 4000, daily_slots: 2, timing: :from(1))
  list = needed([a_load(1, 500), pump], a_supply(), 5)
  expect list.map(steps) == [(0, [], [1]), (1, [], [2]), (3, [2], [])]
  expect list.map(it => it.peak()) == [500, 4500, 500]
}

test "the lowest load pauses to make room for a motor's surge" {
  loads = [
    a_load(1, 2000, surge: 8000, daily_slots: 1, timing: :from(1)),
    a_load(2, 2000, priority: :important),
    a_load(3, 3000, priority: :comfort),
  ]
  expect needed(loads, a_supply(), 2).map(steps) == [(0, [], [2, 3]), (1, [3], [1, 3])]
}

test "everything is restarted after a changeover" {
  supply = a_supply(litres: 1, inverter: 3000, watt_hours: 9000)
  list = needed([a_load(1, 500), a_load(2, 500, surge: 2000)], supply, 3)
  expect list.map(steps) == [(0, [], [2, 1]), (1, [2, 1], [2, 1])]
  expect list.map(it => (it.from, it.to)) == [(none, :generator), (:generator, :battery)]
}

test "a load is never paused just for one in a lower column" (sample: Sample) {
  for switching in switchings_for(plan_for(sample.estate()).schedule) {
    if switching.from != switching.to { continue }
    new_loads = switching.starts.filter(load => not switching.stops.has(load))
    for paused in switching.stops.filter(load => switching.starts.has(load)) {
      expect new_loads.any(load => Int(load.priority) <= Int(paused.priority))
    }
  }
}

// An 8 kW generator carries 900 W and a 4 kW charger, and then starts a pump with this surge.
fn starting_a_pump(surge: Watts) -> List<Switching> {
  var schedule = Schedule(Supply { ..a_supply(rating: 8000, inverter: 2000), charger: 4000 }, 3)
  flats = a_load(1, 900)
  for at, loads in [[flats].map(it => it), [a_load(2, 1000, surge: surge), flats].map(it => it)] {
    if at < schedule.slots.size and schedule.can_carry(at, :generator, loads) {
      schedule.add(at, :generator, loads)
    }

    expect schedule.charge(at, :important)
  }

  switchings_for(schedule)
}

test "the charger starts last, and is the first to be paused for a motor" {
  expect starting_a_pump(3100).map(steps) == [(0, [], [1, 0]), (1, [], [2]), (2, [2, 1, 0], [])]
  expect steps(starting_a_pump(3101)[1]) == (1, [0], [2, 0])
  expect steps(starting_a_pump(7101)[1]) == (1, [1, 0], [2, 1, 0])
}
