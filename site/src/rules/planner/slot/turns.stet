// Which of a column's loads want power in a slot, and who goes first.
//
// A load that can wait is owed half of its daily hours in each twelve-hour round. Nothing here
// looks at how long the outage is, so a longer outage begins with the same turns as a shorter one.
import ../../estate/clock { TimeOfDay, time_after }
import ../../estate/load { Load }
import ../../estate/supply { Generator }
import ../../specs/hours { is_quiet, loud_slots, round_end, share }

const round_slots = 12 * clock.slots_per_hour
const turn_slots = 2 * clock.slots_per_hour

// One slot of the outage. Both counts are of what's left of the round, and include this slot.
// `starved` has the Important loads that are off in it for low energy.
pub data Tick {
  at: Size,
  time: TimeOfDay,
  is_quiet: Bool,
  slots_left: Int,
  loud_slots_left: Int,
  starved: List<Load> = [],
}

// Whether a load is kept off in this slot, since its power would have done for a starved one.
pub fn Tick.bars(self, load: Load) -> Bool { is_barred(load, @starved) }

pub fn is_barred(load: Load, starved: [Load]) -> Bool {
  load.priority is :comfort
    and starved.any(other => other.watts <= load.watts and other.surge <= load.surge)
}

// Whether a tick is right for an outage that began at `start`.
pub spec fn Tick.is_of(self, start: TimeOfDay, generator: Generator) -> Bool {
  @time == (start + @at) % 48
    and @is_quiet == is_quiet(generator, start, @at)
    and @slots_left == round_end(@at) - @at
    and @loud_slots_left == loud_slots(generator, start, @at)
}

pub fn Tick.new(at: Size, start: TimeOfDay, generator: Generator) -> Tick {
  claim result.at == at and result.is_of(start, generator)

  time = time_after(start, at)
  slots_left = round_slots - at % round_slots
  var loud_slots_left = 0
  for ahead in 0..slots_left {
    if not generator.is_quiet_at(time_after(time, ahead)) { loud_slots_left += 1 }
  }

  Tick { at, time, is_quiet: generator.is_quiet_at(time), slots_left, loud_slots_left }
}

// A tick for each slot of an outage.
pub fn ticks_for(length: Size, start: TimeOfDay, generator: Generator) -> List<Tick> {
  claim result.size == length
  claim every at, tick in result { tick.at == at and tick.is_of(start, generator) }

  // Every day has the same ticks, and it's quicker to copy one than to count its round again.
  day = List.filled_by(min(length, clock.slots_per_day), at => Tick(at, start, generator))
  List.filled_by(length, at => Tick { ..day[at % clock.slots_per_day], at })
}

// The time at which the grid failed.
pub fn Tick.start(self) -> TimeOfDay { (@time - @at).floor_mod(clock.slots_per_day) }

// A load, and how it has fared so far. `settled` counts the slots of this round that it has either
// had or lost for good, and `streak` those that it has run without a break.
pub type Demand {
  pub readonly load: Load,
  served: Int = 0,
  pub readonly settled: Int = 0,
  streak: Int = 0,
}

pub fn Demand.new(load: Load) -> Demand { Demand { load } }

// The first round of each day gets any odd half hour.
fn Demand.owed(self, tick: Tick) -> Int {
  claim result == share(@load, tick.at) - @settled

  is_first_round = tick.at % clock.slots_per_day < round_slots
  half = if is_first_round { @load.daily_slots.ceil_div(2) } else { @load.daily_slots / 2 }
  half - @settled
}

// In quiet hours, a load that can wait only asks for what the generator won't have time to give it.
pub fn Demand.is_due(self, tick: Tick) -> Bool {
  match @load.timing {
    :from(_) => @load.is_set_for(tick.time)
    :can_wait => @owed(tick) > if tick.is_quiet { tick.loud_slots_left } else { 0 }
  }
}

// Whether the load is in this slot's queue.
pub fn Demand.may_run(self, tick: Tick) -> Bool { @is_due(tick) and not tick.bars(@load) }

// Whether the load could sit this slot out, and still get all of its hours.
pub fn Demand.has_time_to_wait(self, tick: Tick) -> Bool {
  @load.timing is :can_wait and @owed(tick) < tick.slots_left
}

pub type Outcome = ran | missed | rested

pub fn Demand.record(edit self, tick: Tick, outcome: Outcome) {
  claim @load == old @load

  @streak = if outcome is :ran { @streak + 1 } else { 0 }
  if outcome is :ran { @served += 1 }
  if outcome is not :rested { @settled += 1 }
  if tick.slots_left == 1 { @settled = 0 }
}

// A turn lasts at least two hours. Turns all end on the same beat, or a large load could wait for
// ever behind small ones that overlap.
fn Demand.is_in_turn(self, tick: Tick) -> Bool {
  @streak > 0 and (@streak < turn_slots or tick.at % turn_slots != 0)
}

// Loads with set hours go first, then any that are partway through a turn, and then whichever has
// had the least of its hours.
fn Demand.place_in_queue(self, tick: Tick) -> Int {
  if @load.timing is :from(_) { return -2 }
  if @is_in_turn(tick) { return -1 }
  @served * 10_000 / @load.daily_slots
}

// The loads that want this slot, first served first. Ties keep the order that they have on the
// board.
pub fn queue(demands: [Demand], tick: Tick) -> List<Demand> {
  claim is_permutation(result, demands.filter(demand => demand.may_run(tick)))

  var due = demands.filter(demand => demand.may_run(tick))
  due.sort_by(demand => demand.place_in_queue(tick))
  due
}
