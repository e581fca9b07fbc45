import ../../estate/supply { Supply }
import ../../testing/samples { a_load, a_supply }

fn take_step(edit rota: Rota, edit schedule: Schedule, tick: Tick) {
  rota.step(edit schedule, tick, turns.queue(rota.demands, tick))
}

// Plans a column from midnight. Each slot is shown as its source's initial and the loads that run,
// and each miss as its load, its slot and its reason.
fn play(
  loads: [Load],
  supply: Supply,
  length: Size,
  priority: Priority = :essential,
) -> (Text, List<(Int, Size, Reason)>) {
  if priority is :off { panic("what's Off is never planned") }
  var schedule = Schedule(supply, length), rota = Rota(loads, priority)
  for at in 0..length {
    take_step(edit rota, edit schedule, Tick(at, 0, supply.generator))
  }

  slots = schedule.slots.map(slot => {
    running = slot.running.map(load => "{load.id}").join("")
    if running.is_empty() { "-" } else { slot.source.label.first_bytes(1) + running }
  })

  (slots.join(" "), rota.misses.map(miss => (miss.load.id, miss.at, miss.reason)))
}

fn quiet_at_first(take supply: Supply) -> Supply {
  supply.generator.quiet_until = 2
  supply
}

const both = a_supply(inverter: 2000, watt_hours: 50_000)

test "the battery takes over when the fuel is gone, and then the load is missed" {
  supply = a_supply(litres: 2, inverter: 2000, watt_hours: 600)
  expect play([a_load(1, 1000)], supply, 4) == ("G1 G1 B1 -", [(1, 3, :no_energy)])
}

test "the top of the column wins when there isn't room for both" {
  expect play([a_load(1, 6000), a_load(2, 3000), a_load(3, 3000)], a_supply(), 1)
    == ("G12", [(3, 0, :no_room)])
}

test "a motor is started before the loads that would leave it no room" {
  expect play([a_load(1, 6000), a_load(2, 2000, surge: 9000)], a_supply(), 1) == ("G21", [])
}

test "the battery carries quiet hours" {
  expect play([a_load(1, 1000)], quiet_at_first(both), 3) == ("B1 B1 G1", [])
}

test "only an essential starts the generator in quiet hours" {
  expect play([a_load(1, 3000)], quiet_at_first(both), 3) == ("G1 G1 G1", [])

  (slots, misses) =
    play([a_load(1, 3000, priority: :important)], quiet_at_first(both), 3, :important)
  expect slots == "- - G1"
  expect misses.map(miss => miss.2) == [:quiet_hours, :quiet_hours]
}

test "a motor that the inverter can't start is short of fuel, and not of room" {
  supply = a_supply(litres: 1, inverter: 2000, watt_hours: 50_000)
  expect play([a_load(1, 900, surge: 4000), a_load(2, 100)], supply, 2)
    == ("G12 B2", [(1, 1, :no_energy)])
}

test "waiting for a turn isn't a miss" {
  pumps = [1, 2].map(id => a_load(id, 6000, daily_slots: 4, timing: :can_wait))
  expect play(pumps, a_supply(), 5) == ("G1 G1 G2 G2 -", [])
}

test "a load that can wait is missed at once if no turn could ever come" {
  pump = a_load(1, 1000, daily_slots: 4, timing: :can_wait)
  expect play([pump], a_supply(litres: 1), 4) == ("G1 - - -", [(1, 1, :no_energy)])
  expect play([pump], a_supply(rating: 999), 4).1.map(miss => miss.2) == [:no_room, :no_room]
}

test "a load that's crowded out misses the end of its round" {
  pump = a_load(2, 6000, daily_slots: 4, timing: :can_wait)
  expect play([a_load(1, 6000), pump], a_supply(), 24).1.map(miss => miss.1) == [22, 23]
}

test "an essential that has time to wait doesn't break quiet hours" {
  pump = a_load(1, 3000, daily_slots: 46, timing: :can_wait)
  expect play([pump], quiet_at_first(both), 3) == ("- G1 G1", [])
}

test "a load that's happy to wait doesn't keep the generator from one that can't" {
  patient = a_load(1, 6000, daily_slots: 46, timing: :can_wait)
  pressed = a_load(2, 6000, timing: :can_wait)
  expect play([patient, pressed], quiet_at_first(a_supply()), 1) == ("G2", [])
}

test "an essential that the generator has no fuel for isn't put down to quiet hours" {
  dry = a_supply(litres: 0, inverter: 2000, watt_hours: 10_000)
  expect play([a_load(1, 1000, surge: 4000)], quiet_at_first(dry), 1) == ("-", [(1, 0, :no_energy)])
}

test "quiet hours aren't blamed if the generator couldn't have run a load anyway" {
  load = a_load(1, 3000, priority: :important)
  (supply, reason) =
    each((a_supply(litres: 2), Reason.no_energy), (a_supply(rating: 2999), Reason.no_room))
  expect play([load], quiet_at_first(supply), 1, :important) == ("-", [(1, 0, reason)])
}

test "a load that can wait is missed as soon as the others take the last of the fuel" {
  loads = [a_load(1, 1000), a_load(2, 1000, daily_slots: 8, timing: :can_wait)]
  expect play(loads, a_supply(litres: 5), 3) == ("G12 G12 G1", [(2, 2, :no_energy)])
}

test "a load that's waiting for room isn't missed because the last turn empties the tank" {
  pumps = [1, 2].map(id => a_load(id, 6000, daily_slots: 4, timing: :can_wait))
  expect play(pumps, a_supply(litres: 12), 2) == ("G1 G1", [])
}

test "a load that the generator can't fuel waits for a turn on the battery" {
  loads = [a_load(1, 2000, daily_slots: 1), a_load(2, 900, daily_slots: 2, timing: :can_wait)]
  expect play(loads, a_supply(litres: 2, inverter: 1000, watt_hours: 500), 2) == ("G1 B2", [])
}

test "a motor that can wait is missed at once if there's no energy for it" {
  pump = a_load(1, 1000, surge: 4000, daily_slots: 8, timing: :can_wait)
  expect play([pump], a_supply(litres: 0), 1) == ("-", [(1, 0, :no_energy)])
}

test "a load that's kept from a full tank by quiet hours isn't put down to low energy" {
  supply = quiet_at_first(a_supply(inverter: 2000, watt_hours: 600))
  expect play([a_load(1, 1000, priority: :important)], supply, 3, :important)
    == ("B1 - G1", [(1, 1, :quiet_hours)])
}

// Plans Comfort for two slots, in the first of which an Important load is off for low energy.
fn beside_a_starved_load(load: Load) -> (List<Bool>, List<(Size, Reason)>) {
  supply = a_supply()
  var schedule = Schedule(supply, 2), rota = Rota([Load { ..load, priority: :comfort }], :comfort)
  starved = [a_load(9, 1000, surge: 3000, priority: :important)]
  take_step(edit rota, edit schedule, Tick { ..Tick(0, 0, supply.generator), starved })
  take_step(edit rota, edit schedule, Tick(1, 0, supply.generator))
  (schedule.slots.map(slot => slot.has(load.id)), rota.misses.map(miss => (miss.at, miss.reason)))
}

test "Comfort stays off where its power would have done for a starved Important load" {
  expect beside_a_starved_load(a_load(1, 1000, surge: 3000)) == ([false, true], [(0, :no_energy)])
  expect beside_a_starved_load(a_load(1, 11_000))
    == ([false, false], [(0, :no_room), (1, :no_room)])
}

test "but not if it takes less to run, or less to start" {
  load = each(a_load(1, 999, surge: 3000), a_load(1, 1000, surge: 2999))
  expect beside_a_starved_load(load) == ([true, true], [])
}

test "and if it can wait, it takes its turn later" {
  pump = a_load(1, 1000, surge: 3000, daily_slots: 2, timing: :can_wait)
  expect beside_a_starved_load(pump) == ([false, true], [])
}
