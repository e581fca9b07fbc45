// What runs in each slot of an outage. The claims on `Schedule` hold for every one that can be
// made, so however the planner chooses, it can't overload a source or spend energy twice.
import ../estate/load { Load, Priority, has_no_repeats, total_watts }
import ../estate/supply { Generator, Millilitres, Rating, Source, Supply, energy_for }
import ../specs/prospect { unpromised }
import ./bank { Bank, Flow }
import ./starting { can_start, starts_safely }

// `running` is in the order that the loads would be started if they were all off. If the charger is
// on, `charging` is the column that it's on for.
pub data Slot { source: Source = :generator, running: List<Load> = [], charging: Priority? = none }

// How a slot is supplied, apart from what runs in it.
pub data Setting { source: Source = :generator, charging: Priority? = none }

pub spec fn Slot.set_to(self, setting: Setting) -> Slot {
  Slot { source: setting.source, running: @running, charging: setting.charging }
}

pub fn Slot.setting(self) -> Setting { Setting { source: @source, charging: @charging } }

pub fn Setting.charger_watts(self, supply: Supply) -> Rating {
  if @charging is none { 0 } else { supply.charger }
}

pub spec fn drawn_by(slot: Slot, supply: Supply, source: Source) -> Int {
  charger = if slot.charging is none { 0 } else { supply.charger }
  watts = slot.running.sum(load => load.watts) + charger
  if source == slot.source { energy_for(supply, source, watts) } else { 0 }
}

// Half an hour of the charger stores 90% of what it draws, rounded down.
pub spec fn stored_by(slot: Slot, supply: Supply) -> Int {
  if slot.charging is none { 0 } else { supply.charger * 9 / 20 }
}

// The fuel that half an hour burns, and what it puts into the battery, which is negative if it
// draws on it.
pub data Usage { fuel: Int, flow: Int }

// The usage of loads that draw this many watts, and of any charger.
pub fn Setting.usage(self, supply: Supply, watts: Int) -> Usage {
  cost = supply.cost(@source, watts + @charger_watts(supply))
  stored = if @charging is none { 0 } else { supply.stored_per_slot() }
  match @source {
    :generator => Usage { fuel: cost, flow: stored }
    :battery => Usage { fuel: 0, flow: stored - cost }
  }
}

pub fn Slot.usage(self, supply: Supply) -> Usage {
  claim result.fuel == drawn_by(self, supply, :generator)
  claim result.flow == stored_by(self, supply) - drawn_by(self, supply, :battery)

  @setting().usage(supply, total_watts(@running))
}

// The source that's connected, which is neither if nothing runs.
pub fn Slot.live_source(self) -> Source? {
  if @running.is_empty() and @charging is none { none } else { @source }
}

// Whether the generator is stopped for quiet hours.
pub fn Slot.is_resting(self, is_quiet: Bool) -> Bool { is_quiet and @live_source() != :generator }

// Only the essentials may start a generator that's resting.
pub fn Slot.may_use_generator(self, priority: Priority, is_quiet: Bool) -> Bool {
  priority is :essential or not @is_resting(is_quiet)
}

pub fn Slot.has(self, id: Int) -> Bool { @running.any(load => load.id == id) }

pub fn Slot.column(self, priority: Priority) -> List<Load> {
  @running.filter(load => load.priority == priority)
}

// Whether a slot's loads start safely, and then the charger, which only the generator can carry,
// and only if it stores something in a battery that's there.
pub spec fn is_safe(slot: Slot, supply: Supply) -> Bool {
  starts_safely(0, slot.running, supply.rating(slot.source))
    and has_no_repeats(slot.running)
    and (every load in slot.running { load.priority is not :off })
    and if slot.charging is not none {
      slot.source is :generator
        and stored_by(slot, supply) > 0
        and supply.battery.rating > 0
        and slot.running.sum(load => load.watts) + supply.charger <= supply.generator.rating
    }
}

// What these slots take from a source.
pub spec fn energy_used(slots: [Slot], supply: Supply, source: Source) -> Int {
  slots.sum(slot => drawn_by(slot, supply, source))
}

// The spare fuel is what no slot has been promised, whether early or late in the outage. `watts` is
// what each slot's loads draw.
pub type Schedule {
  pub readonly supply: Supply,
  pub readonly slots: List<Slot>,
  pub readonly watts: List<Rating>,
  pub readonly spare_fuel: Int,
  pub readonly bank: Bank,
}
  claim every slot in @slots { is_safe(slot, @supply) }
  claim @watts.size == @slots.size and @bank.flows.size == @slots.size
  claim every at, slot in @slots { @watts[at] == slot.running.sum(load => load.watts) }
  claim @spare_fuel >= 0
  claim energy_used(@slots, @supply, :generator) + @spare_fuel == @supply.stock(:generator)
  claim @bank.capacity == @supply.battery.capacity and @bank.levels[0] == @supply.stock(:battery)
  claim every at, slot in @slots {
    @bank.flows[at] == stored_by(slot, @supply) - drawn_by(slot, @supply, :battery)
  }

// A schedule in which nothing runs yet.
pub fn Schedule.new(supply: Supply, length: Size) -> Schedule {
  claim result.supply == supply and result.slots.size == length
  claim every slot in result.slots { slot.running.is_empty() and slot.charging is none }

  Schedule {
    supply,
    slots: List.filled(length, Slot {}),
    watts: List.filled(length, 0),
    spare_fuel: supply.stock(:generator),
    bank: Bank(supply.battery.capacity, supply.stock(:battery), length),
  }
}

// Gives the quiet hours back to a schedule that was made without them, for the columns to come.
pub fn Schedule.with_quiet_hours_of(self, supply: Supply) -> Schedule {
  proved require @supply == supply.without_quiet_hours()
  claim result.supply == supply and result.slots == @slots

  Schedule { ..self, supply }
}

// Gives the charger back to a schedule that was made without it.
pub fn Schedule.with_charger_of(self, supply: Supply) -> Schedule {
  proved require @supply == supply.without_charger()
  claim result.supply == supply and result.slots == @slots

  Schedule { ..self, supply }
}

// The same slots with another amount in the tank, if that's enough for them.
pub fn Schedule.with_fuel(self, fuel: Millilitres) -> Schedule? {
  claim if result is some(other) {
    other.slots == @slots
      and other.supply == Supply { ..@supply, generator: Generator { ..@supply.generator, fuel } }
  }

  var supply = @supply
  supply.generator.fuel = fuel
  spare_fuel = @spare_fuel + supply.stock(:generator) - @supply.stock(:generator)
  if spare_fuel < 0 { return none }
  Schedule { ..self, supply, spare_fuel }
}

// How often the connected source changes after the first slot.
pub fn Schedule.changeovers(self) -> Size {
  var count: Size = 0
  for at in 1..@slots.size {
    if @slots[at].live_source() != @slots[at - 1].live_source() { count += 1 }
  }

  count
}

fn Schedule.fuel_burnt(self, at: Size) -> Int {
  require at < @slots.size
  claim result == drawn_by(@slots[at], @supply, :generator)

  // Each search for charging asks this of every slot, and most of those are on the battery.
  if @slots[at].source is :battery { return 0 }
  @slots[at].setting().usage(@supply, @watts[at]).fuel
}

// The most that a slot could take from a source in all, from energy that no other slot has.
pub fn Schedule.available(self, at: Size, source: Source) -> Int {
  require at < @slots.size
  claim result == unpromised(self, at, source)

  match source {
    :generator => @spare_fuel + @fuel_burnt(at)
    :battery => @bank.available(at)
  }
}

// What a slot could take from a source on top of what it does.
pub fn Schedule.spare(self, at: Size, source: Source) -> Int {
  require at < @slots.size

  match source {
    :generator => @spare_fuel
    :battery => @bank.available(at) + min(0, @bank.flows[at])
  }
}

// Whether a source could start all that's in a slot, then these loads, and then any charger.
pub spec fn is_room_for(schedule: Schedule, at: Int, source: Source, added: [Load]) -> Bool {
  require 0 <= at < schedule.slots.size

  (slot, supply) = (schedule.slots[at], schedule.supply)
  watts = slot.running.sum(load => load.watts) + added.sum(load => load.watts)
  starts_safely(0, slot.running + added, supply.rating(source))
    and (slot.charging is none
      or (source is :generator and watts + supply.charger <= supply.generator.rating))
}

// Whether a source could carry a slot with these loads added, from energy that no other slot has.
pub spec fn is_energy_for(schedule: Schedule, at: Int, source: Source, added: [Load]) -> Bool {
  require 0 <= at < schedule.slots.size

  (slot, supply) = (schedule.slots[at], schedule.supply)
  watts = slot.running.sum(load => load.watts) + added.sum(load => load.watts)
  charger = if slot.charging is none { 0 } else { supply.charger }
  energy_for(supply, source, watts + charger) <= unpromised(schedule, at, source)
}

pub spec fn could_carry(schedule: Schedule, at: Int, source: Source, added: [Load]) -> Bool {
  require 0 <= at < schedule.slots.size

  is_room_for(schedule, at, source, added) and is_energy_for(schedule, at, source, added)
}

pub fn Schedule.has_room(self, at: Size, source: Source, added: [Load]) -> Bool {
  require at < @slots.size
  claim result == is_room_for(self, at, source, added)

  (slot, rating) = (@slots[at], @supply.rating(source))
  if slot.charging is not none {
    if source is :battery { return false }
    if Int(@watts[at]) + total_watts(added) + @supply.charger > rating { return false }
  }

  can_start(0, slot.running, rating) and can_start(@watts[at], added, rating)
}

pub fn Schedule.has_energy(self, at: Size, source: Source, added: [Load]) -> Bool {
  require at < @slots.size
  claim result == is_energy_for(self, at, source, added)

  watts = @watts[at] + total_watts(added) + @slots[at].setting().charger_watts(@supply)
  @supply.cost(source, watts) <= @available(at, source)
}

pub fn Schedule.can_carry(self, at: Size, source: Source, added: [Load]) -> Bool {
  require at < @slots.size

  @has_room(at, source, added) and @has_energy(at, source, added)
}

// Adds loads to a slot, and puts it on this source. No load that's been scheduled is ever taken
// out, which is what reserves energy for the columns that are planned first.
pub fn Schedule.add(edit self, at: Size, source: Source, added: [Load]) {
  proved require at < @slots.size
  proved require could_carry(self, at, source, added)
  proved require has_no_repeats(@slots[at].running + added)
  proved require every load in added { load.priority is not :off }
  claim @supply == old @supply and @slots.size == old @slots.size
  claim @slots[at].source == source and @slots[at].running == old @slots[at].running + added
  claim @slots[at].charging == old @slots[at].charging
  claim every other in 0..@slots.size { other == at or @slots[other] == old @slots[other] }
  claim @bank.available(at) == old @bank.available(at)

  @put(at, Slot { source, running: @slots[at].running + added, charging: @slots[at].charging })
}

// Puts a slot on a source, if that could carry what's in it.
pub fn Schedule.try_source(edit self, at: Size, source: Source) {
  require at < @slots.size
  claim @supply == old @supply and @slots.size == old @slots.size
  claim every index, slot in old @slots {
    @slots[index].running == slot.running and @slots[index].charging == slot.charging
  }

  if @can_carry(at, source, []) { @add(at, source, []) }
}

// Gives every slot a new setting at once, if there's the room and the energy for them all.
pub fn Schedule.rearrange(edit self, settings: [Setting]) -> Bool {
  require settings.size == @slots.size
  claim @supply == old @supply and @slots.size == old @slots.size
  claim every at, slot in old @slots {
    @slots[at] == if result { slot.set_to(settings[at]) } else { slot }
  }

  var spare_fuel = @supply.stock(:generator), flows = List<Flow>()
  spec arranged = range_list(0, @slots.size).map(at => @slots[at].set_to(settings[at]))
  for at, setting in settings {
    invariant spare_fuel + energy_used(arranged[..at], @supply, :generator)
      == @supply.stock(:generator)

    if not @has_room_on(at, setting) { return false }
    usage = setting.usage(@supply, @watts[at])
    spare_fuel -= usage.fuel
    flows.push(usage.flow)
  }

  if spare_fuel < 0 { return false }
  @bank = @bank.with_flows(flows) else return false
  @spare_fuel = spare_fuel
  for at, edit slot in @slots {
    (slot.source, slot.charging) = (settings[at].source, settings[at].charging)
  }

  true
}

fn Schedule.has_room_on(self, at: Size, setting: Setting) -> Bool {
  require at < @slots.size
  claim result == is_safe(@slots[at].set_to(setting), @supply)

  rating = @supply.rating(setting.source)
  (setting.source == @slots[at].source or can_start(0, @slots[at].running, rating))
    and (setting.charging is none or (setting.source is :generator and @has_room_to_charge(at)))
}

// Whether the generator could run the charger beside a slot's loads, and store something by it.
fn Schedule.has_room_to_charge(self, at: Size) -> Bool {
  require at < @slots.size

  @supply.can_charge() and Int(@watts[at]) + @supply.charger <= @supply.generator.rating
}

// The fuel that it would take to switch the charger on in a slot, and put that on the generator.
// It's none if the charger is on already, or can't be.
pub fn Schedule.fuel_to_charge(self, at: Size) -> Int? {
  require at < @slots.size

  if @slots[at].charging is not none or not @has_room_to_charge(at) { return none }
  @supply.cost(:generator, Int(@watts[at]) + @supply.charger) - @fuel_burnt(at)
}

// Switches the charger on in a slot for a column, if there's the room and the fuel.
pub fn Schedule.charge(edit self, at: Size, priority: Priority) -> Bool {
  require at < @slots.size
  claim @supply == old @supply and @slots.size == old @slots.size
  claim every other in 0..@slots.size { other == at or @slots[other] == old @slots[other] }
  claim @slots[at].running == old @slots[at].running
  claim if result {
    old @slots[at].charging is none and @slots[at].charging == priority
  } else {
    @slots[at] == old @slots[at]
  }

  fuel = @fuel_to_charge(at) else return false
  if fuel > @spare_fuel or not @has_room(at, :generator, []) { return false }
  @put(at, Slot { source: :generator, running: @slots[at].running, charging: priority })
  true
}

// Switches off any of a column's charging that nothing has turned out to need.
pub fn Schedule.drop_needless_charging(edit self, priority: Priority) {
  claim @supply == old @supply and @slots.size == old @slots.size
  claim every at, slot in old @slots {
    @slots[at] == slot
      or (slot.charging == priority and @slots[at] == Slot { ..slot, charging: none })
  }

  for at in reverse 0..@slots.size {
    if @slots[at].charging == priority and @bank.available(at) >= 0 {
      @put(at, Slot { ..@slots[at], charging: none })
    }
  }
}

fn Schedule.put(edit self, at: Size, take slot: Slot) {
  proved require at < @slots.size and is_safe(slot, @supply)
  proved require drawn_by(slot, @supply, :generator) <= unpromised(self, at, :generator)
  proved require drawn_by(slot, @supply, :battery) - stored_by(slot, @supply) <= @bank.available(at)
  claim @supply == old @supply and @slots.size == old @slots.size and @slots[at] == slot
  claim every other in 0..@slots.size { other == at or @slots[other] == old @slots[other] }
  claim @bank.available(at) == old @bank.available(at)

  (usage, freed) = (slot.usage(@supply), @fuel_burnt(at))
  @bank.set_flow(at, usage.flow)
  @spare_fuel += freed - usage.fuel
  @watts[at] = total_watts(slot.running)
  @slots[at] = slot
}

// Moves slots in this range to the battery until this much fuel is spare, or the battery can take
// no more. It works back from the end without skipping any that it could start, to keep changeovers
// few.
pub fn Schedule.free_fuel(edit self, from: Size, until: Size, wanted: Int) {
  require until <= @slots.size
  claim @supply == old @supply and @slots.size == old @slots.size
  claim every at, slot in old @slots {
    @slots[at].running == slot.running and @slots[at].charging == slot.charging
  }

  claim every at, slot in old @slots { from <= at < until or @slots[at] == slot }

  for at in reverse from..until {
    if @spare_fuel >= wanted { return }
    if @slots[at].live_source() != :generator or not @has_room(at, :battery, []) { continue }
    if not @has_energy(at, :battery, []) { return }
    @add(at, :battery, [])
  }
}
