// Charges the battery for a slot that's about to be planned. Charging is only ever added because
// some slot lacks it.
import ../../estate/load { Priority }
import ../../estate/supply { Source, Supply }
import ../../schedule/schedule { Schedule }
import ../slot/offer { Bid, Means, bid_from, usual_source }
import ../slot/turns { Demand, Tick }
import ../tactic { Tactic }
import ./chances { Purpose, Want, is_light, survey }

// What a source would carry of a queue, as in a bid.
data Hope { watts: Int, is_empty: Bool, meets: List<Bool> }

// Whether a schedule has the same loads as before, and any charging that it has gained is for this
// column. The essentials only gain it in the slots that they've planned.
pub spec fn only_charges(
  before: Schedule,
  after: Schedule,
  priority: Priority,
  planned: Int,
) -> Bool {
  after.supply == before.supply
    and after.slots.size == before.slots.size
    and every at in 0..before.slots.size {
      (earlier, later) = (before.slots[at], after.slots[at])
      later.running == earlier.running
        and (later.charging == earlier.charging
          or (earlier.charging is none
            and later.charging == priority
            and (priority is not :essential or at < planned)))
    }
}

// Charges for a column's loads, if the battery should carry them and hasn't the charge.
pub fn charge_ahead(edit schedule: Schedule, edit tactic: Tactic, tick: Tick, demands: [Demand]) {
  require tick.at < schedule.slots.size
  claim only_charges(old schedule, schedule, tactic.priority, tick.at)
  claim tactic.priority == old tactic.priority and tactic.starved == old tactic.starved

  if not tactic.may_charge or schedule.supply.stored_per_slot() == 0 { return }
  if tick.at < tactic.settled_until { return }
  (at, queue) = (tick.at, turns.queue(demands, tick))
  if queue.is_empty() { return }
  if tactic.priority is not :essential and needs_the_room(schedule, tick, queue) {
    tactic.is_busy[at] = true
  }

  if schedule.slots[at].charging is not none { return }
  is_resting = tick.is_quiet and usual_source(schedule, tick) is :battery
  may_run = tactic.priority is :essential or not is_resting
  fuel = if may_run { schedule.available(at, :generator) } else { -1 }
  rival = hope_from(:generator, fuel, schedule, tick, queue)
  if battery_wanted(schedule, tactic, tick, queue, rival) is some(want)
      and not (want.purpose is :thrift and is_too_brief(schedule, tactic, want)) {
    charge_for(edit schedule, tactic, want)
  } else if at > 0 and not tick.is_quiet and not rival.is_empty {
    // Otherwise the estate would flick back whenever a little charge had been saved.
    if schedule.slots[at - 1].live_source() == :generator { schedule.try_source(at, :generator) }
  }
}

// Whether the charger would keep out a load that the generator or the inverter has room for.
fn needs_the_room(schedule: Schedule, tick: Tick, queue: [Demand]) -> Bool {
  hope = hope_from(:generator, Int.max_value(), schedule, tick, queue)
  hope.watts + schedule.supply.charger > schedule.supply.generator.rating
    or (hope.meets.has(false)
      and hope_from(:battery, Int.max_value(), schedule, tick, queue).meets > hope.meets)
}

// Frees fuel for a lower column, by putting the light hours of those to its left on the battery.
pub fn spare_the_generator(edit schedule: Schedule, tactic: Tactic) {
  claim only_charges(old schedule, schedule, tactic.priority, schedule.slots.size)

  // The first charging comes before any saving, so the tank is taken to be full until it's all
  // done.
  var trial = schedule.with_fuel(100_000_000) else return
  spec lent = trial
  for at in tactic.thrift_from..trial.slots.size {
    invariant only_charges(lent, trial, tactic.priority, trial.slots.size)

    is_idling =
      trial.slots[at].live_source() == :generator and is_light(trial.supply, trial.watts[at])
    if is_idling and not tactic.is_busy[at] and trial.has_room(at, :battery, []) {
      want = Want { at, watts: trial.watts[at], purpose: :thrift }
      if not is_too_brief(trial, tactic, want) { charge_for(edit trial, tactic, want) }
    }
  }

  spared = trial.with_fuel(schedule.supply.generator.fuel) else return
  if spared.spare_fuel > schedule.spare_fuel { schedule = spared }
}

// What the battery should carry. It has to serve the queue better than the generator would, or else
// as well, in hours that are quiet or light.
fn battery_wanted(
  schedule: Schedule,
  tactic: Tactic,
  tick: Tick,
  queue: [Demand],
  rival: Hope,
) -> Want? {
  claim if result is some(want) { want.at == tick.at }

  is_on_battery = usual_source(schedule, tick) is :battery
  is_resting = tick.is_quiet and is_on_battery
  is_thrifty = not tick.is_quiet and (is_on_battery or tick.at >= tactic.thrift_from)
  is_spared = is_resting or (is_thrifty and is_light(schedule.supply, rival.watts))

  // An inverter can't outdo a larger generator that has the fuel for all that it could carry.
  Supply { generator, battery, .. } = schedule.supply
  is_unbeatable = not rival.meets.has(false)
    or (not is_resting
      and battery.rating <= generator.rating
      and schedule.supply.cost(:generator, generator.rating) <= schedule.spare_fuel)
  if is_unbeatable and not (is_spared and (is_resting or rival.watts <= battery.rating)) {
    return none
  }

  // If there's no charging enough for all that the inverter could start, there may be for some.
  var charge: Int = schedule.bank.capacity
  for _ in 0..2 {
    hope = hope_from(:battery, charge, schedule, tick, queue)
    is_better = hope.meets > rival.meets
    if hope.is_empty or not (is_better or (is_spared and hope.meets == rival.meets)) { return none }

    purpose: Purpose = if is_better { :shortfall } else if is_resting { :quiet } else { :thrift }
    want = Want { at: tick.at, watts: hope.watts, purpose }
    if has_charge_for(schedule, want) { return want }
    charge = survey(schedule, tactic, want).most
    if schedule.supply.cost(:battery, want.watts) <= charge { return want }
  }

  none
}

fn has_charge_for(schedule: Schedule, want: Want) -> Bool {
  schedule.supply.cost(:battery, want.watts) <= schedule.bank.available(want.at)
}

// What a source would bid if it had this much energy for the slot, and the charger were off.
fn hope_from(source: Source, energy: Int, schedule: Schedule, tick: Tick, queue: [Demand]) -> Hope {
  var watts: Int = schedule.watts[tick.at], kick = 0
  for load in schedule.slots[tick.at].running { kick = max(kick, load.kick()) }
  for demand in queue {
    (watts, kick) = (watts + demand.load.watts, max(kick, demand.load.kick()))
  }

  // If they'd all start in any order, it's much quicker not to work one out.
  if watts + kick <= schedule.supply.rating(source)
      and schedule.supply.cost(source, watts) <= energy {
    return Hope { watts, is_empty: queue.is_empty(), meets: List.filled(queue.size, true) }
  }

  Bid { offer, watts: bid, meets } =
    bid_from(Means { source, energy, charger: 0 }, schedule, tick, queue)
  Hope { watts: bid, is_empty: offer.added.is_empty(), meets }
}

// Takes the best chances one by one, until the battery has enough or the fuel gives out.
fn charge_for(edit schedule: Schedule, tactic: Tactic, want: Want) {
  require want.at < schedule.slots.size
  claim only_charges(old schedule, schedule, tactic.priority, want.at)

  draw = schedule.supply.cost(:battery, want.watts)
  for _ in 0..schedule.slots.size {
    if has_charge_for(schedule, want) { break }
    found = survey(schedule, tactic, want)
    at = found.best else return
    if found.most < draw or not schedule.charge(at, tactic.priority) { return }
  }

  if want.purpose is :thrift { schedule.try_source(want.at, :battery) }
}

// Whether the generator would have to be started again too soon for stopping it to be worthwhile.
fn is_too_brief(schedule: Schedule, tactic: Tactic, want: Want) -> Bool {
  if want.at == 0 or schedule.slots[want.at - 1].live_source() != :generator { return false }
  rest = tactic.shortest_rest()
  for at in want.at + 1..min(want.at + rest, schedule.slots.size) {
    if not schedule.has_room(at, :battery, []) { return true }
  }

  needed = rest * schedule.supply.cost(:battery, want.watts)
  needed > schedule.bank.available(want.at) and needed > survey(schedule, tactic, want).most
}
