// Plans one column of the board, a slot at a time, from whatever the schedule has to spare.
import ./load { Load, Priority, has_distinct_ids, has_no_repeats }
import ./offer { Lack, Offer, best_offer, is_sound, usual_source }
import ./prospect { prospect_of, unpromised }
import ./schedule { Schedule, Slot }
import ./starting { with_load }
import ./supply { Source }
import ./turns { Demand, Outcome, Tick }

pub type Reason = no_energy | no_room | quiet_hours

// A slot in which a load should have run, and didn't.
pub data Miss { load: Load, at: Size, reason: Reason }

pub type Rota {
  pub readonly priority: Priority,
  pub readonly demands: List<Demand>,
  pub readonly misses: List<Miss> = [],
}
  claim every demand in @demands { demand.load.priority == @priority }
  claim @demands.all_distinct(demand => demand.load.id)

// A rota for those of the loads that are in this column.
pub fn Rota.new(loads: [Load], priority: Priority) -> Rota {
  proved require has_distinct_ids(loads)
  claim result.priority == priority and result.misses.is_empty()
  claim result.loads() == loads.filter(load => load.priority == priority)

  column = loads.filter(load => load.priority == priority)
  Rota { priority, demands: column.map(load => Demand(load)) }
}

pub spec fn Rota.loads(self) -> [Load] { @demands.map(demand => demand.load) }

// Whether a load either runs in a slot, or is reported as missing it.
pub spec fn is_accounted_for(load: Load, at: Int, schedule: Schedule, misses: [Miss]) -> Bool {
  schedule.slots[at].has(load.id) or any miss in misses { miss.load == load and miss.at == at }
}

// Whether a schedule has kept all of its loads, and gained none but those of these in this column.
pub spec fn only_adds(
  before: Schedule,
  after: Schedule,
  loads: [Load],
  priority: Priority,
) -> Bool {
  after.supply == before.supply
    and after.slots.size == before.slots.size
    and every at in 0..before.slots.size {
      (earlier, later) = (before.slots[at].running, after.slots[at].running)
      later.size >= earlier.size
        and later[..earlier.size] == earlier
        and every load in later[earlier.size..] { loads.has(load) and load.priority == priority }
    }
}

// Whether all that's in a slot is from the columns to the left of this one.
pub spec fn is_ready_for(slot: Slot, priority: Priority) -> Bool {
  every load in slot.running { Int(load.priority) < Int(priority) }
}

// Whether a miss is of one of these loads, in a slot where it doesn't run.
pub spec fn is_real(miss: Miss, loads: [Load], schedule: Schedule) -> Bool {
  loads.has(miss.load)
    and miss.at < schedule.slots.size
    and not schedule.slots[miss.at].running.has(miss.load)
}

// Plans one slot. Call it for each slot in order.
pub fn Rota.step(edit self, edit schedule: Schedule, tick: Tick) {
  require tick.at < schedule.slots.size
  proved require is_ready_for(schedule.slots[tick.at], @priority)
  claim @priority == old @priority and @loads() == old @loads()
  claim only_adds(old schedule, schedule, @loads(), @priority)
  claim every at, slot in old schedule.slots {
    at == tick.at or schedule.slots[at].running == slot.running
  }

  claim every miss in old @misses { @misses.has(miss) }
  claim every miss in @misses {
    (old @misses).has(miss) or (miss.at == tick.at and is_real(miss, @loads(), schedule))
  }

  // A load is only reported short if no source could have carried it, and the reason is true.
  claim every miss in @misses {
    (old @misses).has(miss)
      or prospect_of(schedule, tick.at, @priority).bears_out(miss.reason, miss.load, tick.is_quiet)
  }

  claim every load in @loads() {
    if load.is_set_for(tick.time) { is_accounted_for(load, tick.at, schedule, @misses) }
  }

  // Only the essentials may start the generator in quiet hours.
  is_resting = tick.is_quiet and usual_source(schedule, tick) is :battery
  may_change_over = @priority is :essential or not is_resting
  queue = turns.queue(@demands, tick)
  if may_change_over { find_fuel(edit schedule, tick.at, queue) }
  offer = full_offer(schedule, tick, queue, may_change_over)
  spec prospect = offer.prospect(schedule, tick.at)

  for index, edit demand in @demands {
    invariant every miss in @misses {
      (old @misses).has(miss)
        or (miss.at == tick.at
          and (old @loads()).has(miss.load)
          and not offer.has(miss.load.id)
          and prospect.bears_out(miss.reason, miss.load, tick.is_quiet))
    }

    invariant every load in @loads()[..index] {
      if load.is_set_for(tick.time) and not offer.has(load.id) {
        any miss in @misses { miss.load == load and miss.at == tick.at }
      }
    }

    outcome = outcome_for(demand, offer, schedule, tick)
    if outcome is :missed {
      reason = reason_for(
        offer.lack(demand.load, offer.source, schedule, tick.at),
        offer.lack(demand.load, offer.source.other(), schedule, tick.at),
      )
      @misses.push(Miss { load: demand.load, at: tick.at, reason })
    }

    demand.record(tick, outcome)
  }

  take_offer(edit schedule, tick.at, offer, @priority)
}

fn take_offer(edit schedule: Schedule, at: Size, offer: Offer, priority: Priority) {
  proved require at < schedule.slots.size and is_ready_for(schedule.slots[at], priority)
  proved require offer.added.is_empty() or schedule.can_carry(at, offer.source, offer.added)
  proved require has_no_repeats(offer.added)
  proved require every load in offer.added { load.priority == priority }
  spec first = old schedule.slots[at].running
  claim schedule.supply == old schedule.supply and schedule.slots.size == old schedule.slots.size
  claim schedule.slots[at].running == first + offer.added
  claim every other, slot in old schedule.slots { other == at or schedule.slots[other] == slot }
  claim prospect_of(schedule, at, priority) == offer.prospect(old schedule, at)

  if not offer.added.is_empty() { schedule.add(at, offer.source, offer.added) }
  prove schedule.slots[at].running.filter(load => Int(load.priority) < Int(priority)) == first
  prove schedule.slots[at].running.filter(load => load.priority == priority) == offer.added
  prove unpromised(schedule, at, :generator) == unpromised(old schedule, at, :generator)
  prove unpromised(schedule, at, :battery) == unpromised(old schedule, at, :battery)
}

// When the spare fuel won't cover a queue, the battery relieves the generator in other slots. It
// takes over the end of the outage first. It only takes earlier slots for loads that it couldn't
// simply carry now.
fn find_fuel(edit schedule: Schedule, at: Size, queue: [Demand]) {
  require at < schedule.slots.size
  claim schedule.supply == old schedule.supply and schedule.slots.size == old schedule.slots.size
  claim every index, slot in old schedule.slots { schedule.slots[index].running == slot.running }
  claim schedule.slots[at] == (old schedule).slots[at]

  wanted = schedule.supply.cost(:generator, queue.sum(demand => demand.load.watts))
  if schedule.spare(:generator) >= wanted { return }
  schedule.free_fuel(at + 1, schedule.slots.size, wanted)

  in_order = queue.map(demand => demand.load).sorted_by(load => -load.kick())
  if not schedule.has_room(at, :battery, in_order) { schedule.free_fuel(0, at, wanted) }
}

// In quiet hours, a load that's happy to wait can crowd a more pressing one out of the generator's
// bid, and the bid then loses. So the best offer is topped up until no such load can be carried.
fn full_offer(schedule: Schedule, tick: Tick, queue: [Demand], may_change_over: Bool) -> Offer {
  require tick.at < schedule.slots.size
  proved require queue.all_distinct(demand => demand.load.id)
  claim is_sound(result, schedule, tick.at, queue)
  claim may_change_over or result.source == usual_source(schedule, tick)
  claim every demand in queue { is_settled(demand, result, schedule, tick, may_change_over) }

  var offer = best_offer(schedule, tick, queue, may_change_over)
  while topped_up(offer, schedule, tick, queue, may_change_over) is some(fuller) {
    invariant is_sound(offer, schedule, tick.at, queue)
    invariant may_change_over or offer.source == usual_source(schedule, tick)

    offer = fuller
  }

  offer
}

spec fn is_settled(
  demand: Demand,
  offer: Offer,
  schedule: Schedule,
  tick: Tick,
  may_change_over: Bool,
) -> Bool {
  require tick.at < schedule.slots.size

  (load, prospect) = (demand.load, offer.prospect(schedule, tick.at))
  offer.has(load.id)
    or (tick.is_quiet and may_wait(demand, offer, schedule, tick))
    or every source: Source {
      if may_change_over or source == offer.source {
        not (prospect.has_room(source, load) and prospect.has_energy(source, load))
      }
    }
}

// The offer with one more of the queue's loads, if there's any that could be carried too.
fn topped_up(
  offer: Offer,
  schedule: Schedule,
  tick: Tick,
  queue: [Demand],
  may_change_over: Bool,
) -> Offer? {
  require tick.at < schedule.slots.size
  proved require is_sound(offer, schedule, tick.at, queue)
  claim match result {
    some(fuller) => is_sound(fuller, schedule, tick.at, queue)
      and (may_change_over or fuller.source == offer.source)
    none => every demand in queue { is_settled(demand, offer, schedule, tick, may_change_over) }
  }

  for demand in queue {
    load = demand.load
    if offer.has(load.id) or (tick.is_quiet and may_wait(demand, offer, schedule, tick)) {
      continue
    }

    if offer.lack(load, offer.source, schedule, tick.at) is :nothing {
      return Offer { ..offer, added: with_load(offer.added, load) }
    }

    other = offer.source.other()
    if may_change_over and offer.lack(load, other, schedule, tick.at) is :nothing {
      return Offer { source: other, added: with_load(offer.added, load) }
    }
  }

  none
}

fn outcome_for(demand: Demand, offer: Offer, schedule: Schedule, tick: Tick) -> Outcome {
  if offer.has(demand.load.id) { return :ran }
  if not demand.is_due(tick) or may_wait(demand, offer, schedule, tick) { :rested } else { :missed }
}

// Whether a load that isn't in the offer could still get its hours.
fn may_wait(demand: Demand, offer: Offer, schedule: Schedule, tick: Tick) -> Bool {
  require tick.at < schedule.slots.size

  demand.has_time_to_wait(tick) and is_worth_waiting(demand.load, offer, schedule, tick.at)
}

// There's no point in waiting for a turn that neither source could give. If the offer's source has
// room for the load and can't spare the energy, it will have even less once the offer is taken.
fn is_worth_waiting(load: Load, offer: Offer, schedule: Schedule, at: Size) -> Bool {
  require at < schedule.slots.size

  Source.all.any(source => {
    load.surge <= schedule.supply.rating(source)
      and schedule.supply.cost(source, load.watts) <= schedule.spare(source)
      and not (source == offer.source and offer.lack(load, source, schedule, at) is :energy)
  })
}

// The other source can only lack nothing if quiet hours forbade the changeover.
table reason_for(on_offered_source: Lack, on_other_source: Lack) -> Reason {
  :room | :room    => :no_room
  :room | :nothing => :quiet_hours
  _     | _        => :no_energy
}
