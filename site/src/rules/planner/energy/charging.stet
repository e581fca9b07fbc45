// Charges the battery for a slot that's about to be planned. Charging is only ever added because
// some slot lacks it.
import ../../estate/load { Priority }
import ../../estate/supply { Source, Supply, largest_tank }
import ../../schedule/schedule { Schedule }
import ../slot/leeway { Leeway }
import ../slot/offer { Bid, Means, bid_from, unlimited_energy, usual_source }
import ../slot/turns { Demand, Tick }
import ./chances { BatteryRequest, Bounds, Purpose, is_light, survey }

// What a source would carry of a queue. It's a bid with no starting order, which is often quicker.
data BidSummary { watts: Int, is_empty: Bool, meets: List<Bool> }

// Whether a schedule has the same loads as before, and any charging that it has gained is for this
// column. The essentials only gain it in the slots that they've planned.
pub spec fn only_charges(
  before: Schedule,
  after: Schedule,
  priority: Priority,
  planned: Int,
) -> Bool {
  after.supply == before.supply
    and after.slots.size == before.slots.size
    and every at in 0..before.slots.size {
      (earlier, later) = (before.slots[at], after.slots[at])
      later.running == earlier.running
        and (later.charging == earlier.charging
          or (earlier.charging is none
            and later.charging == priority
            and (priority is not :essential or at < planned)))
    }
}

// Charges for a column's loads, if the battery should carry them and hasn't the charge.
pub fn charge_ahead(
  edit schedule: Schedule,
  bounds: Bounds,
  leeway: Leeway,
  tick: Tick,
  queue: [Demand],
) {
  require tick.at < schedule.slots.size
  claim only_charges(old schedule, schedule, bounds.priority, tick.at)

  at = tick.at
  if queue.is_empty() or schedule.slots[at].charging is not none { return }
  may_run = schedule.slots[at].may_use_generator(bounds.priority, tick.is_quiet)
  fuel = if may_run { schedule.available(at, :generator) } else { -1 }
  rival = summary_from(:generator, fuel, schedule, tick, queue)
  if battery_request(schedule, bounds, leeway, tick, queue, rival) is some(request)
      and not (request.purpose is :thrift and is_too_brief(schedule, bounds, request)) {
    charge_for(edit schedule, bounds, request)
  } else if at > 0 and not tick.is_quiet and not rival.is_empty {
    // Otherwise the estate would flick back whenever a little charge had been saved.
    if schedule.slots[at - 1].live_source() == :generator { schedule.try_source(at, :generator) }
  }
}

// Whether the charger would keep out a load that the generator or the inverter has room for.
pub fn needs_the_room(schedule: Schedule, tick: Tick, queue: [Demand]) -> Bool {
  if queue.is_empty() { return false }
  summary = summary_from(:generator, unlimited_energy, schedule, tick, queue)
  summary.watts + schedule.supply.charger > schedule.supply.generator.rating
    or (summary.meets.has(false)
      and summary_from(:battery, unlimited_energy, schedule, tick, queue).meets > summary.meets)
}

// Frees fuel for a lower column, by putting the light hours of those to its left on the battery,
// from this slot on.
pub fn spare_the_generator(edit schedule: Schedule, bounds: Bounds, from: Size) {
  claim only_charges(old schedule, schedule, bounds.priority, schedule.slots.size)

  // Charging burns fuel before it saves any. So this is tried on the largest tank, and only kept if
  // it then leaves more to spare in the real one.
  var trial = schedule.with_fuel(largest_tank) else return
  spec lent = trial
  for at in from..trial.slots.size {
    invariant only_charges(lent, trial, bounds.priority, trial.slots.size)

    is_idling =
      trial.slots[at].live_source() == :generator and is_light(trial.supply, trial.watts[at])
    if is_idling and not bounds.is_busy[at] and trial.has_room(at, :battery, []) {
      request = BatteryRequest { at, watts: trial.watts[at], purpose: :thrift }
      if not is_too_brief(trial, bounds, request) { charge_for(edit trial, bounds, request) }
    }
  }

  spared = trial.with_fuel(schedule.supply.generator.fuel) else return
  if spared.spare_fuel > schedule.spare_fuel { schedule = spared }
}

// What the battery should carry. It has to serve the queue better than the generator would, or else
// as well, in hours that are quiet or light.
fn battery_request(
  schedule: Schedule,
  bounds: Bounds,
  leeway: Leeway,
  tick: Tick,
  queue: [Demand],
  rival: BidSummary,
) -> BatteryRequest? {
  claim if result is some(request) { request.at == tick.at }

  is_on_battery = usual_source(schedule, tick) is :battery
  is_resting = schedule.slots[tick.at].is_resting(tick.is_quiet)
  is_thrifty = not tick.is_quiet and (is_on_battery or leeway is :thrift)
  is_spared = is_resting or (is_thrifty and is_light(schedule.supply, rival.watts))

  // An inverter can't outdo a larger generator that has the fuel for all that it could carry.
  Supply { generator, battery, .. } = schedule.supply
  is_unbeatable = not rival.meets.has(false)
    or (not is_resting
      and battery.rating <= generator.rating
      and schedule.supply.cost(:generator, generator.rating) <= schedule.spare_fuel)
  if is_unbeatable and not (is_spared and (is_resting or rival.watts <= battery.rating)) {
    return none
  }

  // If there's no charging enough for all that the inverter could start, there may be for some.
  var charge: Int = schedule.bank.capacity
  for _ in 0..2 {
    summary = summary_from(:battery, charge, schedule, tick, queue)
    is_better = summary.meets > rival.meets
    if summary.is_empty or not (is_better or (is_spared and summary.meets == rival.meets)) {
      return none
    }

    purpose: Purpose = if is_better { :shortfall } else if is_resting { :quiet } else { :thrift }
    request = BatteryRequest { at: tick.at, watts: summary.watts, purpose }
    if has_charge_for(schedule, request) { return request }
    charge = survey(schedule, bounds, request).most
    if schedule.supply.cost(:battery, request.watts) <= charge { return request }
  }

  none
}

fn has_charge_for(schedule: Schedule, request: BatteryRequest) -> Bool {
  schedule.supply.cost(:battery, request.watts) <= schedule.bank.available(request.at)
}

// What a source would bid if it had this much energy for the slot, and the charger were off.
fn summary_from(
  source: Source,
  energy: Int,
  schedule: Schedule,
  tick: Tick,
  queue: [Demand],
) -> BidSummary {
  var watts: Int = schedule.watts[tick.at], kick = 0
  for load in schedule.slots[tick.at].running { kick = max(kick, load.kick()) }
  for demand in queue {
    (watts, kick) = (watts + demand.load.watts, max(kick, demand.load.kick()))
  }

  // If they'd all start in any order, it's much quicker not to work one out.
  if watts + kick <= schedule.supply.rating(source)
      and schedule.supply.cost(source, watts) <= energy {
    return BidSummary { watts, is_empty: queue.is_empty(), meets: List.filled(queue.size, true) }
  }

  Bid { offer, watts: bid, meets } =
    bid_from(Means { source, energy, charger: 0 }, schedule, tick, queue)
  BidSummary { watts: bid, is_empty: offer.added.is_empty(), meets }
}

// Takes the best chances one by one, until the battery has enough or the fuel gives out.
fn charge_for(edit schedule: Schedule, bounds: Bounds, request: BatteryRequest) {
  require request.at < schedule.slots.size
  claim only_charges(old schedule, schedule, bounds.priority, request.at)

  draw = schedule.supply.cost(:battery, request.watts)
  for _ in 0..schedule.slots.size {
    if has_charge_for(schedule, request) { break }
    found = survey(schedule, bounds, request)
    at = found.best else return
    if found.most < draw or not schedule.charge(at, bounds.priority) { return }
  }

  if request.purpose is :thrift { schedule.try_source(request.at, :battery) }
}

// Whether the generator would have to be started again too soon for stopping it to be worthwhile.
fn is_too_brief(schedule: Schedule, bounds: Bounds, request: BatteryRequest) -> Bool {
  if request.at == 0 or schedule.slots[request.at - 1].live_source() != :generator { return false }
  rest = shortest_rest(bounds.priority)
  for at in request.at + 1..min(request.at + rest, schedule.slots.size) {
    if not schedule.has_room(at, :battery, []) { return true }
  }

  needed = rest * schedule.supply.cost(:battery, request.watts)
  needed > schedule.bank.available(request.at) and needed > survey(schedule, bounds, request).most
}

// The fewest slots for which the generator is stopped to save fuel.
fn shortest_rest(priority: Priority) -> Int {
  if priority is :essential { 2 } else { 4 }
}
