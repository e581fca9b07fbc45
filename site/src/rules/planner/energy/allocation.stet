// Shares a whole outage out between the generator and the battery, once it's known what has to run.
// This only proposes. The schedule refuses any settings that there's no room or energy for.
import ../../estate/clock { TimeOfDay, time_after }
import ../../estate/load { Load }
import ../../estate/supply { Supply }
import ../../schedule/schedule { Schedule, Setting }

// What a slot draws, and which sources may carry it.
pub data Duty { watts: Int, may_use_generator: Bool, may_use_battery: Bool }

// The loads are in starting order.
pub fn duty_of(loads: [Load], supply: Supply) -> Duty {
  var watts = 0, peak = 0
  for load in loads {
    (watts, peak) = (watts + load.watts, max(peak, watts + load.surge))
  }

  Duty {
    watts,
    may_use_generator: peak <= supply.generator.rating,
    may_use_battery: peak <= supply.battery.rating,
  }
}

// A slot's duty with these loads in it. A generator that's resting goes on resting.
pub fn duty_in(schedule: Schedule, at: Size, is_quiet: Bool, loads: [Load]) -> Duty {
  var duty = duty_of(loads, schedule.supply)
  if schedule.slots[at].is_resting(is_quiet) { duty.may_use_generator = false }
  duty
}

// The duties of what runs in a schedule's first slots.
pub fn duties_of(schedule: Schedule, start: TimeOfDay, until: Size) -> List<Duty> {
  List.filled_by(until, at => {
    is_quiet = schedule.supply.generator.is_quiet_at(time_after(start, at))
    duty_in(schedule, at, is_quiet, schedule.slots[at].running)
  })
}

// A source for each slot. `spare_fuel` is negative if the tank wouldn't do for the generator's.
pub data Allocation { settings: List<Setting>, spare_fuel: Int }

// Which energy is left over, if there's more than enough.
pub type Leftover = fuel | charge

// The battery carries the slots that only it can, and then the lightest, since those waste the most
// fuel on idling. It goes on until its charge is spent, unless that's to be left over, when it
// stops as soon as the fuel will do for the rest. Among equals it takes the latest. It's none if
// some slot can have neither source.
pub fn lightest_on_battery(
  duties: [Duty],
  supply: Supply,
  leftover: Leftover = :charge,
) -> Allocation? {
  var spare_fuel = supply.stock(:generator), charge = supply.stock(:battery)
  var settings = List.filled(duties.size, Setting {}), either = List<Size>()
  for at in reverse 0..duties.size {
    duty = duties[at]
    if duty.watts == 0 { continue }
    if duty.may_use_generator {
      spare_fuel -= supply.cost(:generator, duty.watts)
      if duty.may_use_battery { either.push(at) }
    } else {
      charge -= supply.cost(:battery, duty.watts)
      if charge < 0 or not duty.may_use_battery { return none }
      settings[at].source = :battery
    }
  }

  either.sort_by(at => duties[at].watts)
  for at in either {
    charge -= supply.cost(:battery, duties[at].watts)
    if charge < 0 or (leftover is :charge and spare_fuel >= 0) { break }
    spare_fuel += supply.cost(:generator, duties[at].watts)
    settings[at].source = :battery
  }

  Allocation { settings, spare_fuel }
}

// Whether a schedule has the same loads as before in every slot.
pub spec fn runs_alike(before: Schedule, after: Schedule) -> Bool {
  after.supply == before.supply
    and after.slots.size == before.slots.size
    and every at, slot in before.slots { after.slots[at].running == slot.running }
}

// Shares the slots before this one out again, if it would then have the energy for these loads.
// Nothing may be planned from it on, and there must be no charger.
pub fn make_way(edit schedule: Schedule, at: Size, start: TimeOfDay, loads: [Load]) {
  require at < schedule.slots.size
  proved require not schedule.supply.has_charger()
  claim runs_alike(old schedule, schedule)

  var duties = duties_of(schedule, start, at)
  duties.push(duty_of(loads, schedule.supply))

  // The slots to come are quicker to plan from spare fuel than from spare charge.
  allocation = lightest_on_battery(duties, schedule.supply, leftover: :fuel) else return
  unplanned = List.filled(schedule.slots.size - at, Setting {})
  if allocation.spare_fuel >= 0 {
    _ = schedule.rearrange(allocation.settings[..at] + unplanned)
  }
}

// Shares a whole outage out again, so that what's spare is charge and not fuel, as the lower
// columns expect. Then it puts as many of these noisy slots on the battery as it can, the lightest
// first. It goes on past one that won't work, since a later one may leave less charge unused.
pub fn hush(edit schedule: Schedule, start: TimeOfDay, noisy: [Size]) {
  proved require not schedule.supply.has_charger()
  claim runs_alike(old schedule, schedule)

  var duties = duties_of(schedule, start, schedule.slots.size)
  allocate(edit schedule, duties)
  for at in noisy.filter(at => duties[at].may_use_battery).sorted_by(at => duties[at].watts) {
    duties[at].may_use_generator = false
    allocate(edit schedule, duties)
  }
}

fn allocate(edit schedule: Schedule, duties: [Duty]) {
  proved require not schedule.supply.has_charger()
  claim runs_alike(old schedule, schedule)

  allocation = lightest_on_battery(duties, schedule.supply) else return
  _ = schedule.rearrange(allocation.settings)
}
