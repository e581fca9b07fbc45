// What runs in each slot of an outage. The claims on `Schedule` hold for every one that can be
// made, so however the planner chooses, it can't overload a source or spend energy twice.
import ./load { Load, Priority, has_no_repeats, total_watts }
import ./starting { can_start, starts_safely }
import ./supply { Source, Supply, energy_for }

// `running` is in the order that the loads would be started if they were all off.
pub data Slot { source: Source = :generator, running: List<Load> = [] }

pub spec fn drawn_by(slot: Slot, supply: Supply, source: Source) -> Int {
  watts = slot.running.sum(load => load.watts)
  if source == slot.source { energy_for(supply, source, watts) } else { 0 }
}

// What this slot takes from a source.
pub fn Slot.cost(self, supply: Supply, source: Source) -> Int {
  claim result == drawn_by(self, supply, source)

  if source == @source { supply.cost(source, total_watts(@running)) } else { 0 }
}

// The source that's connected, which is neither if nothing runs.
pub fn Slot.live_source(self) -> Source? {
  if @running.is_empty() { none } else { @source }
}

pub fn Slot.has(self, id: Int) -> Bool { @running.any(load => load.id == id) }

pub fn Slot.column(self, priority: Priority) -> List<Load> {
  @running.filter(load => load.priority == priority)
}

// What these slots take from a source.
pub spec fn energy_used(slots: [Slot], supply: Supply, source: Source) -> Int {
  slots.sum(slot => drawn_by(slot, supply, source))
}

// The spare energy is what no slot has been promised, whether early or late in the outage.
pub type Schedule {
  pub readonly supply: Supply,
  pub readonly slots: List<Slot>,
  spare_fuel: Int,
  spare_charge: Int,
}
  claim every slot in @slots { starts_safely(0, slot.running, @supply.rating(slot.source)) }
  claim every slot in @slots { has_no_repeats(slot.running) }
  claim @spare_fuel >= 0 and @spare_charge >= 0
  claim energy_used(@slots, @supply, :generator) + @spare_fuel == @supply.stock(:generator)
  claim energy_used(@slots, @supply, :battery) + @spare_charge == @supply.stock(:battery)

// A schedule in which nothing runs yet.
pub fn Schedule.new(supply: Supply, length: Size) -> Schedule {
  claim result.supply == supply and result.slots.size == length
  claim every slot in result.slots { slot.running.is_empty() }

  Schedule {
    supply,
    slots: List.filled(length, Slot {}),
    spare_fuel: supply.stock(:generator),
    spare_charge: supply.stock(:battery),
  }
}

// Gives the quiet hours back to a schedule that was made without them, for the columns to come.
pub fn Schedule.with_quiet_hours_of(self, supply: Supply) -> Schedule {
  proved require @supply == supply.without_quiet_hours()
  claim result.supply == supply and result.slots == @slots

  Schedule { ..self, supply }
}

pub fn Schedule.spare(self, source: Source) -> Int {
  match source {
    :generator => @spare_fuel
    :battery => @spare_charge
  }
}

// Whether a source could start all that's in a slot, and then these loads as well.
pub fn Schedule.has_room(self, at: Size, source: Source, added: [Load]) -> Bool {
  require at < @slots.size
  claim result == starts_safely(0, @slots[at].running + added, @supply.rating(source))

  rating = @supply.rating(source)
  running = @slots[at].running
  can_start(0, running, rating) and can_start(total_watts(running), added, rating)
}

// Whether a source could carry a slot with these loads added, from energy that no other slot has.
pub fn Schedule.has_energy(self, at: Size, source: Source, added: [Load]) -> Bool {
  require at < @slots.size

  slot = @slots[at]
  cost = @supply.cost(source, total_watts(slot.running) + total_watts(added))
  cost <= @spare(source) + slot.cost(@supply, source)
}

pub fn Schedule.can_carry(self, at: Size, source: Source, added: [Load]) -> Bool {
  require at < @slots.size

  @has_room(at, source, added) and @has_energy(at, source, added)
}

// Adds loads to a slot, and puts it on this source. Nothing that's been scheduled is ever taken
// out, which is what reserves energy for the columns that are planned first.
pub fn Schedule.add(edit self, at: Size, source: Source, added: [Load]) {
  proved require at < @slots.size
  proved require @has_room(at, source, added) and @has_energy(at, source, added)
  proved require has_no_repeats(@slots[at].running + added)
  claim @supply == old @supply and @slots.size == old @slots.size
  claim @slots[at].source == source and @slots[at].running == old @slots[at].running + added
  claim every other in 0..@slots.size { other == at or @slots[other] == old @slots[other] }

  before = @slots[at]
  after = Slot { source, running: before.running + added }
  @spare_fuel += before.cost(@supply, :generator) - after.cost(@supply, :generator)
  @spare_charge += before.cost(@supply, :battery) - after.cost(@supply, :battery)
  @slots[at] = after
}

// Moves slots in this range to the battery until this much fuel is spare, or the battery can take
// no more. It works back from the end without skipping any that it could start, to keep changeovers
// few.
pub fn Schedule.free_fuel(edit self, from: Size, until: Size, wanted: Int) {
  require until <= @slots.size
  claim @supply == old @supply and @slots.size == old @slots.size
  claim every at, slot in old @slots { @slots[at].running == slot.running }
  claim every at, slot in old @slots { from <= at < until or @slots[at] == slot }

  for at in reverse from..until {
    if @spare_fuel >= wanted { return }
    if @slots[at].live_source() != :generator or not @has_room(at, :battery, []) { continue }
    if not @has_energy(at, :battery, []) { return }
    @add(at, :battery, [])
  }
}
