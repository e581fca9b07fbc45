import ../../../example { example_estate }
import ../../estate/clock { OutageLength, TimeOfDay }
import ../../estate/estate { Estate }
import ../../estate/load { Load, Priority }
import ../../estate/supply { Supply }
import ../../reports/endurance { demotions_from, endurance }
import ../../reports/levels { levels }
import ../../reports/noise { noisy_slots }
import ../../schedule/starting { can_start }
import ../../testing/drawn { Sample }
import ../../testing/readings { sources }
import ../../testing/samples { a_battery, a_diesel, a_load, an_estate, flat_with_a_charger }
import ../plan { Plan, plan_for }

// Unless it's told otherwise, the grid fails at 22:00, an hour before quiet hours.
fn planned(
  loads: [Load],
  length: OutageLength,
  supply: Supply = flat_with_a_charger,
  start: TimeOfDay = 44,
) -> Plan {
  plan_for(an_estate(loads, supply, length, start: start))
}

test "the essentials charge ahead to keep their night quiet, and that's held for them" {
  plan = planned([a_load(1, 500)], 14)
  expect sources(plan) == "CCBBBBBBBBBBBB" and plan.misses.is_empty()
  expect levels(plan)[..3].map(it => (it.fuel.reserved, it.charge.reserved))
    == [(2026, 0), (1013, 1536), (0, 3336)]
}

test "a lower column gets just the room that the essentials' charging leaves" {
  (watts, reasons) = each((3500, 0), (3501, 2))
  acs = a_load(2, watts, priority: :comfort, daily_slots: 2, timing: :from(44))
  plan = planned([a_load(1, 500), acs], 14)
  expect sources(plan) == "CCBBBBBBBBBBBB"
  expect plan.misses.map(miss => miss.reason) == List.filled(reasons, :no_room)
}

test "the generator is started just to charge" {
  plan = planned([a_load(1, 500, daily_slots: 12, timing: :from(46))], 14)
  expect sources(plan) == "CCBBBBBBBBBBBB" and plan.schedule.spare_fuel == 98_100
}

test "but not in quiet hours, where it waits for an essential to start it" {
  lights = a_load(1, 500, daily_slots: 8, timing: :from(2))
  expect sources(planned([lights], 12, start: 46)) == "----CCBBBBBB"
}

test "the generator isn't kept on into quiet hours while the battery could take over" {
  expect sources(planned([a_load(1, 500)], 13, start: 45)) == "CBBBBBBCBBBBB"
}

test "once an essential has it running in quiet hours, it charges in one run" {
  expect sources(planned([a_load(1, 2700)], 12, start: 46)) == "CCCCCCBBBBBB"
}

test "the night isn't chopped up for a battery that couldn't carry an hour of it" {
  var supply = flat_with_a_charger
  supply.battery.capacity = 2000
  expect sources(planned([a_load(1, 2700)], 8, supply: supply)) == "GCBGGGGG"
}

test "the charger never takes an essential's room" {
  heater = a_load(2, 3501, daily_slots: 1, timing: :from(45))
  plan = planned([a_load(1, 500), heater], 15, start: 43)
  expect sources(plan) == "CCGBBBBBBBBBBBB" and plan.misses.is_empty()
}

test "the battery is charged for a motor that only the inverter can start" {
  supply = a_diesel(8000, 100, battery: a_battery(9000, 10_000, percent: 0), charger: 4000)
  pump = a_load(1, 2000, surge: 9000, daily_slots: 2, timing: :from(0))
  expect sources(planned([pump], 7, supply: supply)) == "--CCBB-"
}

// Lights of 500 W for a day from noon, with no quiet hours.
fn lamps(litres: Int) -> Estate {
  supply = a_diesel(8000, litres, battery: a_battery(3000, 10_000, percent: 0), charger: 4000)
  an_estate([a_load(1, 500)], supply, 48, start: 24)
}

test "when fuel is scarce, the generator is run hard and then stopped" {
  expect plan_for(lamps(10).without_charger()).first_essential_miss(:no_energy)?.at == 19
  plan = plan_for(lamps(10))
  expect plan.misses.is_empty() and sources(plan) == "C".repeat(6) + "B".repeat(35) + "CBBBBBB"
}

test "when it's only a little short, one changeover is enough" {
  expect sources(plan_for(lamps(24))) == "G".repeat(20) + "CCCC" + "B".repeat(24)
}

test "with fuel to spare, the charger stays off" {
  expect sources(plan_for(lamps(100))) == "G".repeat(48)
}

test "it stays off too if the generator burns nothing idling" {
  var board = lamps(2)
  board.supply.generator.idle_burn = 0
  expect sources(plan_for(board)) == "G".repeat(31) + "-".repeat(17)
  expect endurance(board, :essential).slots == 31
}

test "a charger that doesn't fit beside the lights saves fuel while they're off" {
  var board = lamps(10)
  (board.loads[0].timing, board.loads[0].daily_slots) = (:from(36), 24)
  board.supply.generator.rating = 4000
  expect plan_for(board).misses.is_empty()
}

fn the_example(litres: Int, percent: supply.Percent, hours: Int) -> Estate {
  var board = example_estate()
  (board.supply.generator.fuel, board.supply.battery.charge) = (litres * 1000, percent)
  (board.supply.charger, board.outage.length) = (4000, hours * 2)
  board
}

test "the example keeps its nights quiet, and the flats lit if there's the fuel" {
  (litres, percent, hours, through) = each(
    (200, 40, 24, Priority.important),
    (200, 100, 72, Priority.important),
    (35, 90, 66, Priority.essential),
  )
  board = the_example(litres, percent, hours)
  plan = plan_for(board)
  expect plan.misses.all(miss => Int(miss.load.priority) > Int(through))
  expect noisy_slots(plan).is_empty()

  // If Important is short of fuel, it takes two more changeovers to save some for it.
  expect plan.schedule.changeovers() <= hours / 6 + if through is :essential { 2 } else { 0 }
  expect plan_for(Estate { ..board, loads: board.column(:essential) }).schedule.changeovers()
    <= hours / 6
}

test "the example's essentials last longer, and what each demotion buys counts the charging" {
  board = the_example(35, 90, 66)
  expect endurance(board.without_charger(), :essential).slots == 108
  expect endurance(board, :essential).slots >= 132
  expect demotions_from(board, :essential).all(it => it.before.slots >= 132 and it.gain() > 0)
}

const flats = a_load(1, 900, priority: :important)

test "a lower column charges while it can, and then goes short for quiet hours" {
  plan = planned([flats], 24)
  expect sources(plan) == "CCBBBBBBB-----GGGGGGGGGG"
  expect plan.misses.all(miss => miss.reason is :quiet_hours)
}

test "it stops charging once the battery is full" {
  var supply = flat_with_a_charger
  supply.battery.capacity = 2000
  plan = planned([flats], 48, supply: supply, start: 24)
  expect sources(plan) == "G".repeat(20) + "CCBBBB--------" + "G".repeat(14)
  expect plan.schedule.bank.levels.max() == 2000
}

test "no column to its right takes its charge, or its charger's room" {
  comfort = a_load(2, each(900, 3101), priority: :comfort)
  plan = planned([flats, comfort], 24)
  expect plan.schedule.slots.count(slot => slot.has(1)) == 19
  expect plan.schedule.slots[..2].all(slot => slot.charging == :important)
}

test "a lower column never starts the generator in quiet hours, even to charge" {
  expect sources(planned([flats], 14, start: 46)) == "------------GG"
}

test "but it charges while an essential has the generator running" {
  pump = a_load(2, 1000, surge: 7000, daily_slots: 1, timing: :from(46))
  expect sources(planned([flats, pump], 6, start: 46)) == "CBBB--"
}

test "a lower column with little fuel runs the generator hard and stops it" {
  var board = lamps(10)
  board.loads[0].priority = :important
  plan = plan_for(board)
  expect plan.misses.is_empty() and plan.schedule.changeovers() <= 4
}

test "it can do that in the essentials' hours too, even if they've spared almost nothing" {
  var board = lamps(23)
  board.loads = [a_load(1, 200), a_load(2, 300, priority: :important)]
  plan = plan_for(board)
  expect plan.misses.is_empty() and plan.schedule.changeovers() <= 4
}

// The battery is full, and holds two nights for the essential. The flats want the first of them.
fn borrowing(heater: Load) -> Plan {
  var supply = flat_with_a_charger
  (supply.battery.capacity, supply.battery.charge) = (12_000, 100)
  lit = a_load(2, 900, priority: :important, daily_slots: 12, timing: :from(46))
  planned([a_load(1, 900), lit, heater], 58, supply: supply, start: 46)
}

test "a lower column may borrow the essentials' charge, if it's paid back around its own loads" {
  plan = borrowing(a_load(3, 3200, priority: :important, daily_slots: 20, timing: :can_wait))
  expect plan.misses.is_empty() and noisy_slots(plan).is_empty()
  expect plan.schedule.slots.all(slot => not slot.has(3) or slot.charging is none)
}

test "but not if its own loads leave no room to pay it back" {
  plan = borrowing(a_load(3, 3200, priority: :important, daily_slots: 36, timing: :from(10)))
  expect plan.misses.all(miss => miss.load.id == 2) and not plan.misses.is_empty()
  expect noisy_slots(plan).is_empty() and plan.schedule.slots.all(slot => slot.charging is none)
}

// This is allowed because quiet hours must never cost the essentials.
test "the generator only runs just to charge in quiet hours if an essential would stop otherwise" {
  var supply = flat_with_a_charger
  supply.battery.rating = 9000
  (priority, expected) = each((Priority.essential, "-CB"), (Priority.important, "---"))
  pump = a_load(1, 2000, surge: 9000, priority: priority, daily_slots: 1, timing: :from(0))
  expect sources(planned([pump], 3, supply: supply, start: 46)) == expected
}

test "no load is kept out by charging for its own column, or one to its right" (sample: Sample) {
  board = sample.estate_with_charger()
  plan = plan_for(board)
  for miss in plan.misses.filter(miss => miss.reason is :no_room) {
    (slot, column) = (plan.schedule.slots[miss.at], miss.load.priority)
    if Int(slot.charging else continue) < Int(column) { continue }
    left = slot.running.filter(load => Int(load.priority) < Int(column))
    own = (slot.column(column) + [miss.load]).sorted_by(load => load.watts - load.surge)
    expect not can_start(0, left + own, board.supply.generator.rating)
  }
}

test "no column changes what those to its left get, and Comfort moves none of their charging" (
  sample: Sample,
) {
  board = sample.estate_with_charger()
  through = each(Priority.essential, Priority.important)
  fewer = Estate { ..board, loads: board.loads.filter(load => Int(load.priority) <= Int(through)) }
  (plan, alone) = (plan_for(board), plan_for(fewer))
  expect plan.misses.filter(miss => Int(miss.load.priority) <= Int(through)) == alone.misses

  // Important may rearrange the essentials' charging, but Comfort changes nobody's.
  with_comfort = plan_for(Estate { ..board, loads: fewer.loads + board.column(:comfort) })
  for at, slot in alone.schedule.slots {
    if Int(slot.charging else continue) > Int(through) { continue }
    expect with_comfort.schedule.slots[at].charging == slot.charging
  }
}

test "the charger stays off if nothing needs it, and never leaves the essentials worse off" (
  sample: Sample,
) {
  board = sample.estate_with_charger()
  (plan, plain) = (plan_for(board), plan_for(board.without_charger()))
  if plain.misses.is_empty() and noisy_slots(plain).is_empty() {
    expect plan.schedule.slots == plain.schedule.slots
  }

  [with_it, without] = [plan, plain].map(it => {
    crowded = it.essential_misses().count(miss => miss.reason is :no_room)
    (it.first_essential_miss(:no_energy)?.at else 999, -crowded, -noisy_slots(it).size)
  }) else panic("there are two plans")

  expect with_it >= without
}

test "the largest equipment is planned for a week" {
  generator = supply.Generator {
    ..flat_with_a_charger.generator,
    rating: 1_000_000,
    fuel: 100_000_000,
    idle_burn: 100_000,
    load_burn: 100_000,
  }

  battery = supply.Battery { rating: 1_000_000, capacity: 100_000_000, charge: 0 }
  loads = [a_load(1, 1000), a_load(2, 20_000, priority: :important)]
  plan =
    planned(loads, 336, supply: Supply { generator, battery, charger: each(1, 979_000, 1_000_000) })
  expect plan.essential_misses().is_empty()
}

test "an essential that can wait, and that only the inverter can start, waits for its charge" {
  supply = a_diesel(8000, each(100, 0), battery: a_battery(9000, 10_000, percent: 0), charger: 4000)
  pump = a_load(1, 1500, surge: 9000, daily_slots: 4, timing: :can_wait)
  plan = planned([pump], 4, supply: supply)
  expect (sources(plan), plan.misses.map(miss => miss.at))
    == if supply.generator.fuel > 0 { ("CBB-", []) } else { ("----", [0, 1]) }
}
