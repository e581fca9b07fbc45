// How each of a column's loads fares once a slot's offer has been chosen, and why.
import ../../estate/load { Load }
import ../../estate/supply { Source }
import ../../schedule/schedule { Schedule }
import ../../schedule/starting { is_in_starting_order }
import ../../specs/hours { share }
import ../../specs/prospect { Prospect, relies_on_charger }
import ./offer { Lack, Offer }
import ./rota { Miss, Reason }
import ./turns { Demand, Outcome, Tick }

// Whether a load was dealt with fairly in a slot. It's `counted` if it ran or was reported short.
pub spec fn is_fair(
  before: Demand,
  after: Demand,
  is_counted: Bool,
  prospect: Prospect,
  tick: Tick,
) -> Bool {
  load = before.load
  owed = share(load, tick.at) - before.settled
  may_sit_out = owed <= 0
    or (tick.is_quiet and owed <= tick.loud_slots_left)
    or (owed < tick.slots_left
      and (tick.bars(load) or prospect.promises_a_turn(load, tick.is_quiet)))
  after.load == load
    and after.settled == (if tick.slots_left == 1 { 0 } else { before.settled + Int(is_counted) })
    and match load.timing {
      :from(_) => is_counted == load.is_set_for(tick.time)
      :can_wait => if is_counted { owed > 0 } else { may_sit_out }
    }
}

// A load that's barred counts as having no energy, unless it has no room either.
pub spec fn is_true_reason(reason: Reason, load: Load, prospect: Prospect, tick: Tick) -> Bool {
  if not tick.bars(load) { return prospect.bears_out(reason, load, tick.is_quiet) }
  has_room = prospect.has_room(:generator, load) or prospect.has_room(:battery, load)
  reason == if has_room { Reason.no_energy } else { :no_room }
}

// Whether an offer leaves a load out only if it isn't due, is barred, is happy to wait, or can't be
// carried.
pub spec fn does_right_by(demand: Demand, offer: Offer, schedule: Schedule, tick: Tick) -> Bool {
  require tick.at < schedule.slots.size

  (load, prospect) = (demand.load, offer.prospect(schedule, tick.at))
  if offer.has(load.id) { return demand.may_run(tick) }
  fits = prospect.has_room(offer.source, load) and prospect.has_energy(offer.source, load)
  not demand.may_run(tick)
    or (tick.is_quiet and may_wait(demand, offer, schedule, tick))
    or (prospect.is_closed_to(load, tick.is_quiet) and not fits)
}

pub spec fn is_well_formed(offer: Offer, schedule: Schedule, tick: Tick) -> Bool {
  require tick.at < schedule.slots.size

  connected = offer.prospect(schedule, tick.at).connected
  is_in_starting_order(offer.added)
    and (connected is none or connected == offer.source)
    and tick.loud_slots_left >= 0
}

// Tells each load how it fares if the offer is taken, and returns the misses.
pub fn record_outcomes(
  edit demands: List<Demand>,
  offer: Offer,
  schedule: Schedule,
  tick: Tick,
) -> List<Miss> {
  require tick.at < schedule.slots.size
  spec prospect = offer.prospect(schedule, tick.at)
  proved require is_well_formed(offer, schedule, tick)
  proved require demands.all_distinct(demand => demand.load.id)
  proved require every demand in demands { does_right_by(demand, offer, schedule, tick) }
  claim demands.size == old demands.size
  claim every index, demand in old demands {
    is_counted = offer.has(demand.load.id) or result.any(miss => miss.load == demand.load)
    is_fair(demand, demands[index], is_counted, prospect, tick)
  }

  claim every miss in result {
    miss.at == tick.at
      and (old demands).any(demand => demand.load == miss.load)
      and not offer.has(miss.load.id)
      and is_true_reason(miss.reason, miss.load, prospect, tick)
  }

  var misses = List<Miss>()
  for index, edit demand in demands {
    invariant every miss in misses {
      miss.at == tick.at
        and (old demands)[..index].any(done => done.load == miss.load)
        and not offer.has(miss.load.id)
        and is_true_reason(miss.reason, miss.load, prospect, tick)
    }

    if record_outcome(edit demand, offer, schedule, tick) is some(reason) {
      misses.push(Miss { load: demand.load, at: tick.at, reason })
    }
  }

  misses
}

// Returns the reason if the load goes short.
fn record_outcome(edit demand: Demand, offer: Offer, schedule: Schedule, tick: Tick) -> Reason? {
  require tick.at < schedule.slots.size
  spec prospect = offer.prospect(schedule, tick.at)
  spec load = old demand.load
  proved require is_well_formed(offer, schedule, tick)
  proved require does_right_by(demand, offer, schedule, tick)
  claim is_fair(old demand, demand, offer.has(load.id) or result is not none, prospect, tick)
  claim if result is some(reason) {
    not offer.has(load.id) and is_true_reason(reason, load, prospect, tick)
  }

  outcome = outcome_for(demand, offer, schedule, tick)
  demand.record(tick, outcome)
  if outcome is not :missed { return none }
  reason_for(
    tick.bars(demand.load),
    offer.lack(demand.load, offer.source, schedule, tick.at),
    offer.lack(demand.load, offer.source.other(), schedule, tick.at),
  )
}

fn outcome_for(demand: Demand, offer: Offer, schedule: Schedule, tick: Tick) -> Outcome {
  if not demand.is_due(tick) { return :rested }
  if offer.has(demand.load.id) { return :ran }
  if tick.bars(demand.load) and demand.has_time_to_wait(tick) { return :rested }
  if may_wait(demand, offer, schedule, tick) { :rested } else { :missed }
}

// Whether any of a queue would go short for want of energy, if the offer were taken.
pub fn lacks_energy(offer: Offer, schedule: Schedule, tick: Tick, queue: [Demand]) -> Bool {
  require tick.at < schedule.slots.size

  offer.added.size < queue.size and queue.any(demand => {
    outcome_for(demand, offer, schedule, tick) is :missed
      and Source.all.any(source => offer.lack(demand.load, source, schedule, tick.at) is :energy)
  })
}

// Whether a load that isn't in the offer could still get its hours.
pub fn may_wait(demand: Demand, offer: Offer, schedule: Schedule, tick: Tick) -> Bool {
  require tick.at < schedule.slots.size

  demand.has_time_to_wait(tick)
    and (is_worth_waiting(demand.load, offer, schedule, tick.at)
      or can_be_charged_for(demand.load, schedule, tick.at))
}

// An essential that only the inverter can start waits for its charge, if the charger could run now.
fn can_be_charged_for(load: Load, schedule: Schedule, at: Size) -> Bool {
  require at < schedule.slots.size
  claim if result { relies_on_charger(load, schedule.supply) }

  supply = schedule.supply
  load.priority is :essential
    and supply.generator.rating < load.surge <= supply.battery.rating
    and supply.cost(:battery, load.watts) <= supply.battery.capacity
    and schedule.fuel_to_charge(at) is some(fuel)
    and fuel <= schedule.spare_fuel
}

// There's no point in waiting for a turn that neither source could give. If the offer's source has
// room for the load and can't spare the energy, it will have even less once the offer is taken.
fn is_worth_waiting(load: Load, offer: Offer, schedule: Schedule, at: Size) -> Bool {
  require at < schedule.slots.size

  Source.all.any(source => {
    load.surge <= schedule.supply.rating(source)
      and schedule.supply.cost(source, load.watts) <= schedule.spare(at, source)
      and not (source == offer.source and offer.lack(load, source, schedule, at) is :energy)
  })
}

// Unless the load is barred, the other source can only lack nothing if quiet hours forbade the
// changeover.
table reason_for(is_barred: Bool, on_offered_source: Lack, on_other_source: Lack) -> Reason {
  _     | :room | :room    => :no_room
  false | _     | :nothing => :quiet_hours
  _     | _     | _        => :no_energy
}
