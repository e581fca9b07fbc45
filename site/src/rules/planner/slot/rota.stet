// Plans one column of the board, a slot at a time, from whatever the schedule has to spare.
import ../../estate/load { Load, Priority, has_distinct_ids, has_no_repeats }
import ../../schedule/schedule { Schedule, Slot, could_carry }
import ../../specs/prospect { prospect_of, unpromised }
import ./leeway { Leeway, offer_within }
import ./offer { Offer }
import ./outcome { is_fair, is_true_reason, record_outcomes }
import ./turns { Demand, Tick }

pub type Reason = no_energy | no_room | quiet_hours

// A slot in which a load should have run, and didn't.
pub data Miss { load: Load, at: Size, reason: Reason }

pub type Rota {
  pub readonly priority: Priority,
  pub readonly demands: List<Demand>,
  pub readonly misses: List<Miss> = [],
}
  claim every demand in @demands { demand.load.priority == @priority }
  claim @demands.all_distinct(demand => demand.load.id)
  claim @priority is not :off

// A rota for those of the loads that are in this column.
pub fn Rota.new(loads: [Load], priority: Priority) -> Rota {
  proved require has_distinct_ids(loads) and priority is not :off
  claim result.priority == priority and result.misses.is_empty()
  claim every demand in result.demands { demand.settled == 0 }
  claim result.loads() == loads.filter(load => load.priority == priority)

  column = loads.filter(load => load.priority == priority)
  Rota { priority, demands: column.map(load => Demand(load)) }
}

pub spec fn Rota.loads(self) -> [Load] { @demands.map(demand => demand.load) }

// Whether a load either runs in a slot, or is reported as missing it.
pub spec fn is_accounted_for(load: Load, at: Int, schedule: Schedule, misses: [Miss]) -> Bool {
  schedule.slots[at].running.has(load) or any miss in misses { miss.load == load and miss.at == at }
}

// Whether a schedule has kept all of its loads, and gained none but those of these in this column.
// No other column's charging has changed.
pub spec fn only_adds(
  before: Schedule,
  after: Schedule,
  loads: [Load],
  priority: Priority,
) -> Bool {
  after.supply == before.supply
    and after.slots.size == before.slots.size
    and every at in 0..before.slots.size {
      (earlier, later) = (before.slots[at].running, after.slots[at].running)
      later.size >= earlier.size
        and later[..earlier.size] == earlier
        and keeps_charging(before.slots[at], after.slots[at], priority)
        and every load in later[earlier.size..] { loads.has(load) and load.priority == priority }
    }
}

spec fn keeps_charging(before: Slot, after: Slot, priority: Priority) -> Bool {
  after.charging == before.charging
    or ((before.charging is none or before.charging == priority)
      and (after.charging is none or after.charging == priority))
}

// Whether all that's in a slot is from the columns to the left of this one.
pub spec fn is_ready_for(slot: Slot, priority: Priority) -> Bool {
  every load in slot.running { Int(load.priority) < Int(priority) }
}

// Whether a miss is of one of these loads, in a slot where it doesn't run.
pub spec fn is_real(miss: Miss, loads: [Load], schedule: Schedule) -> Bool {
  loads.has(miss.load)
    and miss.at < schedule.slots.size
    and not schedule.slots[miss.at].running.has(miss.load)
}

// Whether a rota has planned this slot truly, and left the others' loads as they were.
pub spec fn has_stepped(
  rota: Rota,
  schedule: Schedule,
  next_rota: Rota,
  next_schedule: Schedule,
  tick: Tick,
) -> Bool {
  require tick.at < schedule.slots.size

  if next_rota.priority != rota.priority or next_rota.loads() != rota.loads() { return false }
  if not only_adds(schedule, next_schedule, rota.loads(), rota.priority) { return false }
  keeps_the_rest = (every miss in rota.misses { next_rota.misses.has(miss) })
    and every at, slot in schedule.slots {
      next_schedule.slots[at].charging == slot.charging
        and (at == tick.at or next_schedule.slots[at].running == slot.running)
    }

  // A load is only reported short if no source could have carried it, and the reason is true.
  prospect = prospect_of(next_schedule, tick.at, rota.priority)
  reports_truly = every miss in next_rota.misses {
    rota.misses.has(miss)
      or (miss.at == tick.at
        and is_real(miss, rota.loads(), next_schedule)
        and is_true_reason(miss.reason, miss.load, prospect, tick))
  }

  // A load that wants the slot gets it or is reported short, unless it can wait for a later one.
  reports_fully = every index, demand in rota.demands {
    is_counted = is_accounted_for(demand.load, tick.at, next_schedule, next_rota.misses)
    is_fair(demand, next_rota.demands[index], is_counted, prospect, tick)
  }

  keeps_the_rest and reports_truly and reports_fully
}

// Plans one slot, for the loads that are queueing for it. Call it for each slot in order.
pub fn Rota.step(
  edit self,
  edit schedule: Schedule,
  tick: Tick,
  queue: [Demand],
  leeway: Leeway = :relieve,
) {
  require tick.at < schedule.slots.size
  proved require is_ready_for(schedule.slots[tick.at], @priority) and tick.loud_slots_left >= 0
  proved require every miss in @misses { miss.at < tick.at }
  proved require is_permutation(queue, @demands.filter(demand => demand.may_run(tick)))
  proved require leeway is not :rearrange or not schedule.supply.has_charger()
  claim has_stepped(old self, old schedule, self, schedule, tick)
  claim every load in schedule.slots[tick.at].running {
    (old schedule).slots[tick.at].running.has(load) or not tick.bars(load)
  }

  claim @misses.size >= old @misses.size and @misses[..old @misses.size] == old @misses

  may_change_over = schedule.slots[tick.at].may_use_generator(@priority, tick.is_quiet)
  offer = offer_within(leeway, edit schedule, tick, queue, may_change_over)
  prove every demand in @demands { offer.has(demand.load.id) == offer.added.has(demand.load) }
  prove every demand in @demands { demand.may_run(tick) == queue.has(demand) }
  prove every load in offer.added { @loads().has(load) and not tick.bars(load) }
  missed = record_outcomes(edit @demands, offer, schedule, tick)
  @misses.append(missed)
  take_offer(edit schedule, tick.at, offer, @priority)
}

fn take_offer(edit schedule: Schedule, at: Size, offer: Offer, priority: Priority) {
  proved require at < schedule.slots.size and is_ready_for(schedule.slots[at], priority)
  proved require offer.added.is_empty() or could_carry(schedule, at, offer.source, offer.added)
  proved require has_no_repeats(offer.added)
  proved require every load in offer.added { load.priority == priority and priority is not :off }
  spec first = old schedule.slots[at].running
  claim schedule.supply == old schedule.supply and schedule.slots.size == old schedule.slots.size
  claim schedule.slots[at].running == first + offer.added
  claim schedule.slots[at].charging == old schedule.slots[at].charging
  claim every other, slot in old schedule.slots { other == at or schedule.slots[other] == slot }
  claim prospect_of(schedule, at, priority) == offer.prospect(old schedule, at)

  if not offer.added.is_empty() { schedule.add(at, offer.source, offer.added) }
  prove schedule.slots[at].running.filter(load => Int(load.priority) < Int(priority)) == first
  prove schedule.slots[at].running.filter(load => load.priority == priority) == offer.added
  prove unpromised(schedule, at, :generator) == unpromised(old schedule, at, :generator)
  prove unpromised(schedule, at, :battery) == unpromised(old schedule, at, :battery)
}
