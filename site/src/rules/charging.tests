import ./clock { OutageLength, TimeOfDay }
import ./endurance { endurance }
import ./estate { Estate }
import ./levels { levels }
import ./plan { Plan, plan_for }
import ./samples { ChargingSample, a_charging_supply, a_load, an_estate }
import ./supply { Supply }

// Unless it's told otherwise, the grid fails at 22:00, an hour before quiet hours.
fn planned(
  loads: [Load],
  length: OutageLength,
  supply: Supply = a_charging_supply(),
  start: TimeOfDay = 44,
) -> Plan {
  plan_for(an_estate(loads, supply, length, start: start))
}

// Each slot is on the generator, charging, on the battery, or has nothing on.
fn sources(plan: Plan) -> Text {
  plan.schedule.slots
    .map(slot => {
      if slot.charging is not none { return "C" }
      slot.live_source()?.label.first_bytes(1) else "-"
    })
    .join("")
}

test "the essentials charge ahead to keep their night quiet, and that's held for them" {
  plan = planned([a_load(1, 500)], 14)
  expect sources(plan) == "CCBBBBBBBBBBBB" and plan.misses.is_empty()
  expect levels(plan)[..3].map(it => (it.fuel.reserved, it.charge.reserved))
    == [(2026, 0), (1013, 1536), (0, 3336)]
}

test "a lower column gets just the room that the essentials' charging leaves" {
  (watts, reasons) = each((3500, 0), (3501, 2))
  acs = a_load(2, watts, priority: :comfort, daily_slots: 2, timing: :from(44))
  plan = planned([a_load(1, 500), acs], 14)
  expect sources(plan) == "CCBBBBBBBBBBBB"
  expect plan.misses.map(miss => miss.reason) == List.filled(reasons, :no_room)
}

test "the generator is started just to charge" {
  plan = planned([a_load(1, 500, daily_slots: 12, timing: :from(46))], 14)
  expect sources(plan) == "CCBBBBBBBBBBBB" and plan.schedule.spare_fuel == 98_100
}

test "but not in quiet hours, where it waits for an essential to start it" {
  lights = a_load(1, 500, daily_slots: 8, timing: :from(2))
  expect sources(planned([lights], 12, start: 46)) == "----CCBBBBBB"
}

test "the generator isn't kept on into quiet hours while the battery could take over" {
  expect sources(planned([a_load(1, 500)], 13, start: 45)) == "CBBBBBBCBBBBB"
}

test "once an essential has it running in quiet hours, it charges in one run" {
  expect sources(planned([a_load(1, 2700)], 12, start: 46)) == "CCCCCCBBBBBB"
}

test "the night isn't chopped up for a battery that couldn't carry an hour of it" {
  var supply = a_charging_supply()
  supply.battery.capacity = 2000
  expect sources(planned([a_load(1, 2700)], 8, supply: supply)) == "GCBGGGGG"
}

test "the charger never takes an essential's room" {
  heater = a_load(2, 3501, daily_slots: 1, timing: :from(45))
  plan = planned([a_load(1, 500), heater], 15, start: 43)
  expect sources(plan) == "CCGBBBBBBBBBBBB" and plan.misses.is_empty()
}

test "the battery is charged for a motor that only the inverter can start" {
  var supply = a_charging_supply(has_quiet_hours: false)
  supply.battery.rating = 9000
  pump = a_load(1, 2000, surge: 9000, daily_slots: 2, timing: :from(0))
  expect sources(planned([pump], 7, supply: supply)) == "--CCBB-"
}

// Lights of 500 W for a day from noon, with no quiet hours.
fn lamps(litres: Int) -> Estate {
  an_estate(
    [a_load(1, 500)],
    a_charging_supply(litres: litres, has_quiet_hours: false),
    48,
    start: 24,
  )
}

test "when fuel is scarce, the generator is run hard and then stopped" {
  expect plan_for(lamps(10).without_charger()).first_essential_miss(:no_energy)?.at == 19
  plan = plan_for(lamps(10))
  expect plan.misses.is_empty() and sources(plan) == "C".repeat(6) + "B".repeat(35) + "CBBBBBB"
}

test "when it's only a little short, one changeover is enough" {
  expect sources(plan_for(lamps(24))) == "G".repeat(20) + "CCCC" + "B".repeat(24)
}

test "with fuel to spare, the charger stays off" {
  expect sources(plan_for(lamps(100))) == "G".repeat(48)
}

test "it stays off too if the generator burns nothing idling" {
  var board = lamps(2)
  board.supply.generator.idle_burn = 0
  expect sources(plan_for(board)) == "G".repeat(31) + "-".repeat(17)
  expect endurance(board, :essential).slots == 31
}

test "a charger that doesn't fit beside the lights saves fuel while they're off" {
  var board = lamps(10)
  (board.loads[0].timing, board.loads[0].daily_slots) = (:from(36), 24)
  board.supply.generator.rating = 4000
  expect plan_for(board).misses.is_empty()
}

test "with a charger too, the essentials' endurance is when the plan has them run out" (
  sample: ChargingSample,
) {
  board = sample.estate()
  lasts = endurance(board, :essential).slots
  stop = plan_for(board).first_essential_miss(:no_energy)?.at
  expect stop == if lasts < board.outage.length { some(lasts) } else { none }
}
