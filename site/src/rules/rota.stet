// Plans one column of the board, a slot at a time, from whatever the schedule has to spare.
import ./load { Load, Priority }
import ./offer { Offer, best_offer, usual_source }
import ./schedule { Schedule }
import ./starting { with_load }
import ./supply { Source }
import ./turns { Demand, Outcome, Tick }

pub type Reason = no_energy | no_room | quiet_hours

// A slot in which a load should have run, and didn't.
pub data Miss { load: Load, at: Size, reason: Reason }

pub type Rota {
  pub readonly priority: Priority,
  pub readonly demands: List<Demand>,
  pub readonly misses: List<Miss> = [],
}
  claim every demand in @demands { demand.load.priority == @priority }
  claim every miss in @misses { miss.load.priority == @priority }

// A rota for those of the loads that are in this column.
pub fn Rota.new(loads: [Load], priority: Priority) -> Rota {
  claim result.priority == priority and result.misses.is_empty()
  claim result.loads() == loads.filter(load => load.priority == priority)

  column = loads.filter(load => load.priority == priority)
  Rota { priority, demands: column.map(load => Demand(load)) }
}

pub spec fn Rota.loads(self) -> [Load] { @demands.map(demand => demand.load) }

// Whether a load either runs in a slot, or is reported as missing it.
pub spec fn is_accounted_for(load: Load, at: Int, schedule: Schedule, misses: [Miss]) -> Bool {
  schedule.slots[at].has(load.id) or any miss in misses { miss.load == load and miss.at == at }
}

// Whether a schedule has kept all of its loads, and gained none but this column's.
pub spec fn only_adds(before: Schedule, after: Schedule, priority: Priority) -> Bool {
  after.supply == before.supply
    and after.slots.size == before.slots.size
    and every at in 0..before.slots.size {
      (earlier, later) = (before.slots[at], after.slots[at])
      (every load in earlier.running { later.running.has(load) }) and every other: Priority {
        other == priority or later.column(other) == earlier.column(other)
      }
    }
}

// Plans one slot. Call it for each slot in order.
pub fn Rota.step(edit self, edit schedule: Schedule, tick: Tick) {
  require tick.at < schedule.slots.size
  claim @priority == old @priority and @loads() == old @loads()
  claim only_adds(old schedule, schedule, @priority)
  claim every at, slot in old schedule.slots {
    at == tick.at or schedule.slots[at].running == slot.running
  }

  claim every miss in old @misses { @misses.has(miss) }
  claim every load in @loads() {
    if load.is_set_for(tick.time) { is_accounted_for(load, tick.at, schedule, @misses) }
  }

  // Only the essentials may start the generator in quiet hours.
  is_resting = tick.is_quiet and usual_source(schedule, tick) is :battery
  may_change_over = @priority is :essential or not is_resting
  queue = turns.queue(@demands, tick)
  if may_change_over { find_fuel(edit schedule, tick.at, queue) }
  offer = best_offer(schedule, tick, queue, may_change_over)

  for index, edit demand in @demands {
    invariant every load in @loads()[..index] {
      if load.is_set_for(tick.time) and not offer.added.any(added => added.id == load.id) {
        any miss in @misses { miss.load == load and miss.at == tick.at }
      }
    }

    outcome = outcome_for(demand, offer, schedule, tick)
    if outcome is :missed {
      reason = reason_for(demand.load, offer, schedule, tick, may_change_over)
      @misses.push(Miss { load: demand.load, at: tick.at, reason })
    }

    demand.record(tick, outcome)
  }

  prove every load in offer.added { load.priority == @priority }
  if not offer.added.is_empty() { schedule.add(tick.at, offer.source, offer.added) }
}

// When the spare fuel won't cover a queue, the battery relieves the generator in other slots. It
// takes over the end of the outage first. It only takes earlier slots for loads that it couldn't
// simply carry now.
fn find_fuel(edit schedule: Schedule, at: Size, queue: [Demand]) {
  require at < schedule.slots.size
  claim schedule.supply == old schedule.supply and schedule.slots.size == old schedule.slots.size
  claim every index, slot in old schedule.slots { schedule.slots[index].running == slot.running }

  wanted = schedule.supply.cost(:generator, queue.sum(demand => demand.load.watts))
  if schedule.spare(:generator) >= wanted { return }
  schedule.free_fuel(at + 1, schedule.slots.size, wanted)

  in_order = queue.map(demand => demand.load).sorted_by(load => -load.kick())
  if not schedule.has_room(at, :battery, in_order) { schedule.free_fuel(0, at, wanted) }
}

fn outcome_for(demand: Demand, offer: Offer, schedule: Schedule, tick: Tick) -> Outcome {
  if offer.added.any(load => load.id == demand.load.id) { return :ran }
  if not demand.is_due(tick) { return :rested }
  if demand.has_time_to_wait(tick) and is_worth_waiting(demand.load, schedule) { return :rested }
  :missed
}

// There's no point in waiting for a turn that neither source could give.
fn is_worth_waiting(load: Load, schedule: Schedule) -> Bool {
  Source.all.any(source => {
    load.surge <= schedule.supply.rating(source)
      and schedule.supply.cost(source, load.watts) <= schedule.spare(source)
  })
}

fn reason_for(
  load: Load,
  offer: Offer,
  schedule: Schedule,
  tick: Tick,
  may_change_over: Bool,
) -> Reason {
  require tick.at < schedule.slots.size

  wanted = with_load(offer.added, load)
  other = offer.source.other()
  if schedule.has_room(tick.at, offer.source, wanted) { return :no_energy }
  if not schedule.has_room(tick.at, other, wanted) { return :no_room }
  is_only_quiet = not may_change_over and schedule.has_energy(tick.at, other, wanted)
  if is_only_quiet { :quiet_hours } else { :no_energy }
}
