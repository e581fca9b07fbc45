// Plans one column of the board, a slot at a time, from whatever the schedule has to spare.
import ./load { Load, Priority, has_distinct_ids }
import ./offer { Offer, best_offer, is_sound, usual_source }
import ./schedule { Schedule, Slot }
import ./starting { with_load }
import ./supply { Source }
import ./turns { Demand, Outcome, Tick }

pub type Reason = no_energy | no_room | quiet_hours

// A slot in which a load should have run, and didn't.
pub data Miss { load: Load, at: Size, reason: Reason }

pub type Rota {
  pub readonly priority: Priority,
  pub readonly demands: List<Demand>,
  pub readonly misses: List<Miss> = [],
}
  claim every demand in @demands { demand.load.priority == @priority }
  claim @demands.all_distinct(demand => demand.load.id)

// A rota for those of the loads that are in this column.
pub fn Rota.new(loads: [Load], priority: Priority) -> Rota {
  proved require has_distinct_ids(loads)
  claim result.priority == priority and result.misses.is_empty()
  claim result.loads() == loads.filter(load => load.priority == priority)

  column = loads.filter(load => load.priority == priority)
  Rota { priority, demands: column.map(load => Demand(load)) }
}

pub spec fn Rota.loads(self) -> [Load] { @demands.map(demand => demand.load) }

// Whether a load either runs in a slot, or is reported as missing it.
pub spec fn is_accounted_for(load: Load, at: Int, schedule: Schedule, misses: [Miss]) -> Bool {
  schedule.slots[at].has(load.id) or any miss in misses { miss.load == load and miss.at == at }
}

// Whether a schedule has kept all of its loads, and gained none but those of these in this column.
pub spec fn only_adds(
  before: Schedule,
  after: Schedule,
  loads: [Load],
  priority: Priority,
) -> Bool {
  after.supply == before.supply
    and after.slots.size == before.slots.size
    and every at in 0..before.slots.size {
      (earlier, later) = (before.slots[at].running, after.slots[at].running)
      later.size >= earlier.size
        and later[..earlier.size] == earlier
        and every load in later[earlier.size..] { loads.has(load) and load.priority == priority }
    }
}

// Whether all that's in a slot is from the columns to the left of this one.
pub spec fn is_ready_for(slot: Slot, priority: Priority) -> Bool {
  every load in slot.running { Int(load.priority) < Int(priority) }
}

// Whether a miss is of one of these loads, in a slot where it doesn't run.
pub spec fn is_real(miss: Miss, loads: [Load], schedule: Schedule) -> Bool {
  loads.has(miss.load)
    and miss.at < schedule.slots.size
    and not schedule.slots[miss.at].running.has(miss.load)
}

// Plans one slot. Call it for each slot in order.
pub fn Rota.step(edit self, edit schedule: Schedule, tick: Tick) {
  require tick.at < schedule.slots.size
  proved require is_ready_for(schedule.slots[tick.at], @priority)
  claim @priority == old @priority and @loads() == old @loads()
  claim only_adds(old schedule, schedule, @loads(), @priority)
  claim every at, slot in old schedule.slots {
    at == tick.at or schedule.slots[at].running == slot.running
  }

  claim every miss in old @misses { @misses.has(miss) }
  claim every miss in @misses {
    (old @misses).has(miss) or (miss.at == tick.at and is_real(miss, @loads(), schedule))
  }

  claim every load in @loads() {
    if load.is_set_for(tick.time) { is_accounted_for(load, tick.at, schedule, @misses) }
  }

  // Only the essentials may start the generator in quiet hours.
  is_resting = tick.is_quiet and usual_source(schedule, tick) is :battery
  may_change_over = @priority is :essential or not is_resting
  queue = turns.queue(@demands, tick)
  if may_change_over { find_fuel(edit schedule, tick.at, queue) }
  offer = full_offer(schedule, tick, queue, may_change_over)

  for index, edit demand in @demands {
    invariant every miss in @misses {
      (old @misses).has(miss)
        or (miss.at == tick.at and (old @loads()).has(miss.load) and not offer.has(miss.load.id))
    }

    invariant every load in @loads()[..index] {
      if load.is_set_for(tick.time) and not offer.has(load.id) {
        any miss in @misses { miss.load == load and miss.at == tick.at }
      }
    }

    outcome = outcome_for(demand, offer, schedule, tick)
    if outcome is :missed {
      reason = reason_for(demand.load, offer, schedule, tick, may_change_over)
      @misses.push(Miss { load: demand.load, at: tick.at, reason })
    }

    demand.record(tick, outcome)
  }

  prove every load in offer.added { load.priority == @priority }
  if not offer.added.is_empty() { schedule.add(tick.at, offer.source, offer.added) }
}

// When the spare fuel won't cover a queue, the battery relieves the generator in other slots. It
// takes over the end of the outage first. It only takes earlier slots for loads that it couldn't
// simply carry now.
fn find_fuel(edit schedule: Schedule, at: Size, queue: [Demand]) {
  require at < schedule.slots.size
  claim schedule.supply == old schedule.supply and schedule.slots.size == old schedule.slots.size
  claim every index, slot in old schedule.slots { schedule.slots[index].running == slot.running }

  wanted = schedule.supply.cost(:generator, queue.sum(demand => demand.load.watts))
  if schedule.spare(:generator) >= wanted { return }
  schedule.free_fuel(at + 1, schedule.slots.size, wanted)

  in_order = queue.map(demand => demand.load).sorted_by(load => -load.kick())
  if not schedule.has_room(at, :battery, in_order) { schedule.free_fuel(0, at, wanted) }
}

// In quiet hours, a load that's happy to wait can crowd a more pressing one out of the generator's
// bid, and the bid then loses. So the best offer is topped up until no such load can be carried.
fn full_offer(schedule: Schedule, tick: Tick, queue: [Demand], may_change_over: Bool) -> Offer {
  require tick.at < schedule.slots.size
  proved require queue.all_distinct(demand => demand.load.id)
  claim is_sound(result, schedule, tick.at, queue)

  var offer = best_offer(schedule, tick, queue, may_change_over)
  while topped_up(offer, schedule, tick, queue, may_change_over) is some(fuller) {
    invariant is_sound(offer, schedule, tick.at, queue)

    offer = fuller
  }

  offer
}

// The offer with one more of the queue's loads, if there's any that could be carried too.
fn topped_up(
  offer: Offer,
  schedule: Schedule,
  tick: Tick,
  queue: [Demand],
  may_change_over: Bool,
) -> Offer? {
  require tick.at < schedule.slots.size
  proved require is_sound(offer, schedule, tick.at, queue)
  claim if result is some(fuller) { is_sound(fuller, schedule, tick.at, queue) }

  for demand in queue {
    if offer.has(demand.load.id) { continue }
    if tick.is_quiet and may_wait(demand, offer, schedule, tick) { continue }
    (added, other) = (with_load(offer.added, demand.load), offer.source.other())
    if schedule.can_carry(tick.at, offer.source, added) { return Offer { ..offer, added } }
    if may_change_over and schedule.can_carry(tick.at, other, added) {
      return Offer { source: other, added }
    }
  }

  none
}

fn outcome_for(demand: Demand, offer: Offer, schedule: Schedule, tick: Tick) -> Outcome {
  if offer.has(demand.load.id) { return :ran }
  if not demand.is_due(tick) or may_wait(demand, offer, schedule, tick) { :rested } else { :missed }
}

// Whether a load that isn't in the offer could still get its hours.
fn may_wait(demand: Demand, offer: Offer, schedule: Schedule, tick: Tick) -> Bool {
  require tick.at < schedule.slots.size

  demand.has_time_to_wait(tick) and is_worth_waiting(demand.load, offer, schedule, tick.at)
}

// There's no point in waiting for a turn that neither source could give. If the offer's source has
// room for the load and can't spare the energy, it will have even less once the offer is taken.
fn is_worth_waiting(load: Load, offer: Offer, schedule: Schedule, at: Size) -> Bool {
  require at < schedule.slots.size

  wanted = with_load(offer.added, load)
  is_running_dry = not schedule.has_energy(at, offer.source, wanted)
    and schedule.has_room(at, offer.source, wanted)
  Source.all.any(source => {
    load.surge <= schedule.supply.rating(source)
      and schedule.supply.cost(source, load.watts) <= schedule.spare(source)
      and not (source == offer.source and is_running_dry)
  })
}

fn reason_for(
  load: Load,
  offer: Offer,
  schedule: Schedule,
  tick: Tick,
  may_change_over: Bool,
) -> Reason {
  require tick.at < schedule.slots.size

  wanted = with_load(offer.added, load)
  other = offer.source.other()
  if schedule.has_room(tick.at, offer.source, wanted) { return :no_energy }
  if not schedule.has_room(tick.at, other, wanted) { return :no_room }
  is_only_quiet = not may_change_over and schedule.has_energy(tick.at, other, wanted)
  if is_only_quiet { :quiet_hours } else { :no_energy }
}
