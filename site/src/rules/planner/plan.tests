import ../../example { example_estate }
import ../reports/levels { levels }
import ../testing/drawn { Sample }
import ../testing/readings { runs, sources }
import ../testing/samples { a_load, a_supply, an_estate }

test "a lower column gets only what the essentials won't need later" {
  loads = [a_load(1, 1000, priority: :comfort), a_load(2, 1000)]
  plan = plan_for(an_estate(loads, a_supply(litres: 8), 6))
  expect (runs(plan, 1), runs(plan, 2)) == ("##....", "######")
  expect plan.first_essential_miss(:no_energy) is none
}

test "energy is held for an essential that isn't due until the end" {
  lights = a_load(2, 2000, daily_slots: 2, timing: :from(4))
  plan =
    plan_for(an_estate([a_load(1, 1000, priority: :important), lights], a_supply(litres: 5), 6))
  expect (runs(plan, 1), runs(plan, 2)) == ("#.....", "....##")
}

test "the important column is planned to the end before comfort begins" {
  late = a_load(2, 1000, priority: :important, daily_slots: 2, timing: :from(2))
  plan = plan_for(an_estate([a_load(1, 1000, priority: :comfort), late], a_supply(litres: 3), 4))
  expect (runs(plan, 1), runs(plan, 2)) == ("#...", "..##")
}

test "when the essentials can't last, nothing else runs, even on what they can't use" {
  loads = [a_load(1, 2000), a_load(2, 10, priority: :important)]
  plan = plan_for(an_estate(loads, a_supply(litres: 5), 4))
  expect (runs(plan, 1), runs(plan, 2)) == ("##..", "....")
  expect plan.first_essential_miss(:no_energy)?.at == 2
  expect plan.misses.count(miss => miss.load.id == 2) == 4
}

test "a load that's off neither runs nor is missed" {
  plan = plan_for(an_estate([a_load(1, 10, priority: :off)], a_supply(), 2))
  expect runs(plan, 1) == ".." and plan.misses.is_empty()
}

test "a lower column uses the battery once the spare fuel is gone, without flicking back" {
  loads = [
    a_load(1, 900),
    a_load(2, 90, priority: :important),
    a_load(3, 900, priority: :important),
  ]
  supply = a_supply(litres: 0, inverter: 1000, watt_hours: 50_000)
  var estate = an_estate(loads, supply, 8)
  estate.supply.generator.fuel = 8 * 900
  plan = plan_for(estate)
  expect sources(plan) == "GGGBBBBB"
  expect (runs(plan, 1), runs(plan, 2), runs(plan, 3)) == ("########", "########", "###.....")
}

test "the battery takes over the end of the outage, to free fuel for a motor that it can't start" {
  pump = a_load(2, 2000, surge: 6000, priority: :important, daily_slots: 1, timing: :from(1))
  plan = plan_for(
    an_estate([a_load(1, 1000), pump], a_supply(litres: 6, inverter: 2000, watt_hours: 9000), 6)
  )
  expect sources(plan) == "GGGGBB" and plan.misses.is_empty()
}

test "the battery takes over earlier slots, so that an essential motor has fuel at the end" {
  pump = a_load(2, 1000, surge: 6000, daily_slots: 1, timing: :from(4))
  supply = a_supply(litres: 4, inverter: 2000, watt_hours: 9000)
  plan = plan_for(an_estate([a_load(1, 1000), pump], supply, 6))
  expect sources(plan) == "GGBBGB" and plan.misses.is_empty()
}

test "a plan agrees with a plain count of its power, fuel and charge" (sample: Sample) {
  estate = each(sample.estate(), sample.estate_with_charger())
  Supply { generator, battery, charger } = estate.supply
  plan = plan_for(estate)
  shown = levels(plan)
  var fuel: Int = if generator.rating == 0 { 0 } else { generator.fuel }
  var charge = if battery.rating == 0 { 0 } else { battery.capacity * battery.charge / 100 }
  for at, slot in plan.schedule.slots {
    expect (shown[at].fuel.left, shown[at].charge.left) == (fuel, charge)
    rating = if slot.source is :battery { battery.rating } else { generator.rating }
    var watts = 0
    for load in slot.running {
      expect watts + load.surge <= rating
      expect slot.running.count(other => other.id == load.id) == 1
      watts += load.watts
    }

    if slot.charging is not none { watts += charger }
    expect watts <= rating
    if slot.source is :battery {
      expect slot.charging is none
      charge -= (watts * 10).ceil_div(18)
    } else if watts > 0 {
      fuel -= (generator.idle_burn * 1000 + generator.load_burn * watts).ceil_div(2000)
      if slot.charging is not none { charge = min(battery.capacity, charge + charger * 45 / 100) }
    }

    expect fuel >= 0 and charge >= 0
  }
}

test "in each whole day, every load's hours are run or reported, whatever the equipment" (
  sample: Sample,
  equipment: Supply,
) {
  var estate = each(sample.estate(), sample.estate_with_charger())
  estate.supply = each(estate.supply, equipment)
  plan = plan_for(estate)
  for load in estate.loads.filter(load => load.priority is not :off) {
    for day in 0..estate.outage.length / 48 {
      ran = plan.schedule.slots[day * 48..day * 48 + 48].count(slot => slot.has(load.id))
      missed = plan.misses.count(miss => miss.load.id == load.id and miss.at / 48 == day)
      expect ran + missed == load.daily_slots
    }
  }
}

test "with room and energy to spare, nothing is missed" (sample: Sample) {
  var estate = sample.estate()
  estate.supply.generator.rating = 1_000_000
  estate.supply.generator.fuel = 100_000_000
  estate.supply.battery = supply.Battery { rating: 1_000_000, capacity: 100_000_000, charge: 100 }
  expect plan_for(estate).misses.is_empty()
}

test "a load with set hours never runs outside them" (sample: Sample) {
  estate = sample.estate()
  for at, slot in plan_for(estate).schedule.slots {
    for load in slot.running {
      if load.timing is :from(from) {
        expect (estate.outage.start + at + 48 - from) % 48 < load.daily_slots
      }
    }
  }
}

test "in every column, a load that can wait is never owed more than its round has left" (
  sample: Sample,
) {
  estate = sample.estate()
  plan = plan_for(estate)
  for load in estate.loads.filter(load => load.timing is :can_wait and load.priority is not :off) {
    var owed = 0
    for at, slot in plan.schedule.slots {
      if at % 48 == 0 { owed = load.daily_slots - load.daily_slots / 2 }
      if at % 48 == 24 { owed = load.daily_slots / 2 }
      owed -= Int(slot.has(load.id))
        + plan.misses.count(miss => miss.load == load and miss.at == at)
      expect 0 <= owed < 24 - at % 24
    }
  }
}

test "in every column, a load with set hours is run or reported once in each" (sample: Sample) {
  estate = sample.estate()
  plan = plan_for(estate)
  for load in estate.loads.filter(load => load.priority is not :off) {
    :from(from) = load.timing else continue
    for at, slot in plan.schedule.slots {
      is_due = (estate.outage.start + at + 48 - from) % 48 < load.daily_slots
      missed = plan.misses.count(miss => miss.load == load and miss.at == at)
      expect Int(slot.has(load.id)) + missed == Int(is_due)
    }
  }
}

test "only an essential has the generator running in quiet hours" (sample: Sample) {
  estate = each(sample.estate(), sample.estate_with_charger())
  alone = plan_for(Estate { ..estate, loads: estate.column(:essential) })
  for at, slot in plan_for(estate).schedule.slots {
    is_quiet = estate.supply.generator.is_quiet_at((estate.outage.start + at) % 48)
    if is_quiet and slot.live_source() == :generator {
      expect alone.schedule.slots[at].live_source() == :generator
    }
  }
}

// The form refuses such a generator, but a board's file can have one.
test "a lower load that's kept off is reported, even if the generator burns nothing" {
  var supply = a_supply(rating: 500, litres: 0, inverter: 2000)
  supply.generator.load_burn = 0
  plan = plan_for(an_estate([a_load(1, 1000), a_load(2, 10, priority: :important)], supply, 2))
  expect runs(plan, 2) == ".." and plan.misses.count(miss => miss.load.id == 2) == 2
}

test "with no generator, a pump doesn't wait for its quiet hours to end" {
  var supply = a_supply(rating: 0, inverter: 2000, watt_hours: 9000)
  supply.generator.quiet_until = 10
  pump = a_load(1, 900, priority: :important, daily_slots: 4, timing: :can_wait)
  expect runs(plan_for(an_estate([pump], supply, 4)), 1) == "##.."
}

test "the settings of a source that the estate doesn't have change nothing" (sample: Sample) {
  var estate = sample.estate(), blank = sample.estate()
  nothing = a_supply(rating: 0, litres: 0)
  match each(supply.Source.generator, :battery) {
    :generator => (estate.supply.generator.rating, blank.supply.generator) = (0, nothing.generator)
    :battery => (estate.supply.battery.rating, blank.supply.battery) = (0, nothing.battery)
  }

  (plan, expected) = (plan_for(estate), plan_for(blank))
  expect (plan.schedule.slots, plan.misses) == (expected.schedule.slots, expected.misses)
}

test "the example's ACs don't run while its freezers are off for low energy" {
  var estate = example_estate()
  (estate.supply.generator.fuel, estate.outage.length) = (55_000, 96)
  plan = plan_for(estate)
  for miss in plan.misses.filter(
    it => it.load.name == "Shop freezers" and it.reason is :no_energy
  ) {
    expect not plan.schedule.slots[miss.at].running.any(load => load.name.ends_with("ACs"))
  }
}
