// Shows that what `Rota.step` claims of each slot adds up to a true story.
part of story

import ../../planner/energy/charging { only_charges }
import ../../planner/slot/outcome { is_fair }
import ../../planner/slot/rota { has_stepped, is_accounted_for }
import ../../planner/slot/turns { Demand, Tick }
import ../../schedule/schedule { energy_used }
import ../prospect { Prospect, prospect_of, unpromised }

pub proof fn stays_on_track(
  rota: Rota,
  schedule: Schedule,
  next_rota: Rota,
  next_schedule: Schedule,
  tick: Tick,
  start: TimeOfDay,
) {
  require tick.at < schedule.slots.size and tick.is_of(start, schedule.supply.generator)
  require is_on_track(rota, schedule, start, tick.at)
  require has_stepped(rota, schedule, next_rota, next_schedule, tick)
  claim is_on_track(next_rota, next_schedule, start, tick.at + 1)

  at = tick.at
  before = story_of(schedule, start, rota.misses)
  after = story_of(next_schedule, start, next_rota.misses)
  prove is_only_essential(next_schedule, at)
  prove begins_alike(before, after, at)
  prove every index, loads in after.running {
    every load in loads { before.running[index].has(load) or rota.loads().has(load) }
  }

  prove every miss in next_rota.misses { miss.at <= at and after.bears_out(miss) } by {
    if rota.misses.has(miss) {
      prove before.running[..miss.at] == after.running[..miss.at]
      prove before.charging_fuel[..miss.at] == after.charging_fuel[..miss.at]
    } else {
      reason_holds(next_schedule, start, next_rota.misses, miss, tick.is_quiet)
    }
  }

  prove every index, demand in rota.demands {
    share(demand.load, at + 1) - next_rota.demands[index].settled == after.owed(demand.load, at + 1)
      and every done in 0..at + 1 { after.is_true_to(demand.load, done) }
  } by {
    prove rota.loads()[index] == demand.load
    past_is_kept(before, after, demand.load, at)
    prove after.counts(demand.load, at)
      == is_accounted_for(demand.load, at, next_schedule, next_rota.misses)
    prospect = prospect_of(next_schedule, at, :essential)
    if prospect.promises_a_turn(demand.load, tick.is_quiet) {
      wait_holds(next_schedule, start, next_rota.misses, demand.load, at)
    }

    slot_is_true(after, demand, next_rota.demands[index], prospect, tick)
  }
}

// Whether a schedule has nothing but essentials, and nothing after this slot.
spec fn is_only_essential(schedule: Schedule, at: Int) -> Bool {
  0 <= at < schedule.slots.size
    and (every slot in schedule.slots {
      (slot.charging is none or slot.charging == :essential)
        and every load in slot.running { load.priority is :essential }
    })
    and schedule.slots[at].charging is none
    and every later in at + 1..schedule.slots.size { schedule.slots[later].live_source() is none }
}

spec fn begins_alike(before: Story, after: Story, until: Int) -> Bool {
  before.supply == after.supply
    and before.start == after.start
    and 0 <= until <= before.running.size
    and until <= after.running.size
    and (every at in 0..until { before.running[at] == after.running[at] })
    and (every miss in before.misses { after.misses.has(miss) })
    and every miss in after.misses { before.misses.has(miss) or miss.at >= until }
}

proof fn past_is_kept(before: Story, after: Story, load: Load, until: Int) {
  require begins_alike(before, after, until)
  claim after.owed(load, until) == before.owed(load, until)
  claim every at in 0..until {
    if before.is_true_to(load, at) { after.is_true_to(load, at) }
  }

  prove every at in 0..until { after.counts(load, at) == before.counts(load, at) }
}

proof fn slot_is_true(story: Story, demand: Demand, next: Demand, prospect: Prospect, tick: Tick) {
  spec load = demand.load

  require load.priority is :essential
  require tick.at < story.running.size and tick.is_of(story.start, story.supply.generator)
  require share(load, tick.at) - demand.settled == story.owed(load, tick.at)
  require tick.at == 0 or story.is_true_to(load, tick.at - 1)
  require is_fair(demand, next, story.counts(load, tick.at), prospect, tick)
  require if prospect.promises_a_turn(load, tick.is_quiet) { story.may_sit_out(load, tick.at) }

  claim story.is_true_to(load, tick.at)
  claim share(load, tick.at + 1) - next.settled == story.owed(load, tick.at + 1)

  if tick.at > 0 { owed_next(story, load, tick.at - 1) }
  if tick.is_quiet {
    prove loud_slots(story.supply.generator, story.start, tick.at) < round_end(tick.at) - tick.at
  }
}

proof fn owed_next(story: Story, load: Load, at: Int) {
  require at >= 0
  claim story.owed(load, at + 1)
    == if at + 1 == round_end(at) {
      share(load, at + 1)
    } else {
      story.owed(load, at) - Int(story.counts(load, at))
    }
}

proof fn reason_holds(
  schedule: Schedule,
  start: TimeOfDay,
  misses: [Miss],
  miss: Miss,
  is_quiet_now: Bool,
) {
  require is_only_essential(schedule, miss.at) and miss.load.priority is :essential
  require prospect_of(schedule, miss.at, :essential).bears_out(miss.reason, miss.load, is_quiet_now)
  claim story_of(schedule, start, misses).bears_out(miss)

  prospect = prospect_of(schedule, miss.at, :essential)
  story = story_of(schedule, start, misses)
  prove prospect.left.is_empty() and prospect.own == story.running[miss.at]
  earlier_slots_cover_it(schedule, start, misses, miss.at)
}

// No more has been promised to other slots than the earlier ones would take if all were on a
// source, with their charging.
proof fn earlier_slots_cover_it(schedule: Schedule, start: TimeOfDay, misses: [Miss], at: Int) {
  require is_only_essential(schedule, at)

  spec supply = schedule.supply
  spec story = story_of(schedule, start, misses)
  spec earlier = story.running[..at]
  claim unpromised(schedule, at, :generator)
    >= supply.stock(:generator)
      - earlier.sum(loads => energy_of(loads, supply, :generator))
      - story.charging_fuel[..at].sum()
  claim unpromised(schedule, at, :battery)
    >= supply.stock(:battery) - earlier.sum(loads => energy_of(loads, supply, :battery))

  prove energy_used(schedule.slots[at + 1..], supply, :generator) == 0
  spent_by(schedule, start, misses, at)
  nothing_is_needed(schedule, at + 1)
}

proof fn spent_by(schedule: Schedule, start: TimeOfDay, misses: [Miss], until: Int) {
  require 0 <= until <= schedule.slots.size
  require every slot in schedule.slots {
    (slot.charging is none or slot.charging == :essential)
      and every load in slot.running { load.priority is :essential }
  }

  spec supply = schedule.supply
  spec story = story_of(schedule, start, misses)
  claim energy_used(schedule.slots[..until], supply, :generator)
    <= story.running[..until].sum(loads => energy_of(loads, supply, :generator))
      + story.charging_fuel[..until].sum()
  claim schedule.bank.levels[until]
    >= supply.stock(:battery)
      - story.running[..until].sum(loads => energy_of(loads, supply, :battery))

  if until > 0 {
    spent_by(schedule, start, misses, until - 1)
    prove story.running[until - 1] == schedule.slots[until - 1].running
  }
}

proof fn nothing_is_needed(schedule: Schedule, from: Int) {
  require 0 <= from <= schedule.slots.size
  require every later in from..schedule.slots.size { schedule.slots[later].live_source() is none }
  claim schedule.bank.needs[from] == 0

  decreases schedule.slots.size - from

  if from < schedule.slots.size { nothing_is_needed(schedule, from + 1) }
}

proof fn wait_holds(schedule: Schedule, start: TimeOfDay, misses: [Miss], load: Load, at: Int) {
  require is_only_essential(schedule, at) and load.priority is :essential
  require prospect_of(schedule, at, :essential)
    .promises_a_turn(load, is_quiet(schedule.supply.generator, start, at))
  claim story_of(schedule, start, misses).may_sit_out(load, at)

  prospect = prospect_of(schedule, at, :essential)
  prove prospect.fuel <= schedule.supply.stock(:generator)
  never_above_the_start(schedule, at)
}

proof fn never_above_the_start(schedule: Schedule, at: Int) {
  require 0 <= at <= schedule.slots.size
  claim schedule.bank.levels[at] <= most_charge(schedule.supply)

  if at > 0 { never_above_the_start(schedule, at - 1) }
}

// Charging in the slots that have been planned leaves the story true.
pub proof fn charging_keeps_track(
  rota: Rota,
  before: Schedule,
  after: Schedule,
  start: TimeOfDay,
  at: Int,
) {
  require is_on_track(rota, before, start, at) and only_charges(before, after, :essential, at)
  claim is_on_track(rota, after, start, at)

  (earlier, story) = (story_of(before, start, rota.misses), story_of(after, start, rota.misses))
  prove story.running == earlier.running
  prove every miss in rota.misses { story.bears_out(miss) } by {
    more_is_burnt(earlier.charging_fuel, story.charging_fuel, miss.at)
  }

  prove every load in rota.loads() {
    story.owed(load, at) == earlier.owed(load, at)
      and every done in 0..at { story.is_true_to(load, done) }
  } by {
    past_is_kept(earlier, story, load, at)
  }
}

proof fn more_is_burnt(before: [Int], after: [Int], until: Int) {
  require 0 <= until <= before.size and before.size == after.size
  require every at in 0..until { before[at] <= after[at] }
  claim before[..until].sum() <= after[..until].sum()

  if until > 0 { more_is_burnt(before, after, until - 1) }
}

pub proof fn order_is_ignored(story: Story, essentials: [Load], reordered: [Load], until: Int) {
  require is_permutation(essentials, reordered) and story.is_true(essentials, until)
  claim story.is_true(reordered, until)
}

// A story that's true with no quiet hours, or with no charger, is still true with them.
pub proof fn other_equipment_excuses(simpler: Story, story: Story, essentials: [Load], until: Int) {
  require simpler == Story { ..story, supply: story.supply.without_quiet_hours() }
    or simpler == Story { ..story, supply: story.supply.without_charger() }
  require simpler.is_true(essentials, until)
  claim story.is_true(essentials, until)

  prove every miss in story.misses { story.bears_out(miss) } by { prove simpler.bears_out(miss) }

  prove every load in essentials {
    every at in 0..until { story.is_true_to(load, at) }
  } by {
    prove simpler.is_true_to(load, at) and story.owed(load, at) == simpler.owed(load, at)
  }
}

// If the essentials never lack energy, their story is true wherever their charging is.
pub proof fn charging_only_excuses_a_stop(
  alone: Story,
  story: Story,
  essentials: [Load],
  until: Int,
) {
  require alone.is_true(essentials, until)
  require story == Story { ..alone, charging_fuel: story.charging_fuel }
  require story.charging_fuel.size == alone.charging_fuel.size
  require story == alone or every miss in alone.misses { miss.reason is not :no_energy }
  claim story.is_true(essentials, until)
}
