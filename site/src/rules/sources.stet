// Shares a whole outage out between the generator and the battery, once it's known what has to run.
// This only proposes. The schedule refuses any settings that there's no room or energy for.
import ./clock { TimeOfDay, time_after }
import ./load { Load, total_watts }
import ./schedule { Schedule, Setting }
import ./starting { can_start }
import ./supply { Source, Supply }

// What a slot draws, and which sources may carry it.
pub data Need { watts: Int, may_use_generator: Bool, may_use_battery: Bool }

// The loads are in starting order.
pub fn need_of(loads: [Load], supply: Supply) -> Need {
  Need {
    watts: total_watts(loads),
    may_use_generator: can_start(0, loads, supply.generator.rating),
    may_use_battery: can_start(0, loads, supply.battery.rating),
  }
}

// Whether the generator is stopped in a slot for quiet hours.
pub fn is_resting(schedule: Schedule, at: Size, start: TimeOfDay) -> Bool {
  schedule.slots[at].live_source() != :generator
    and schedule.supply.generator.is_quiet_at(time_after(start, at))
}

// What a slot would need with these loads in it. A generator that's resting goes on resting.
pub fn need_in(schedule: Schedule, at: Size, start: TimeOfDay, loads: [Load]) -> Need {
  var need = need_of(loads, schedule.supply)
  if is_resting(schedule, at, start) { need.may_use_generator = false }
  need
}

// The needs of what runs in a schedule's first slots.
pub fn needs_of(schedule: Schedule, start: TimeOfDay, until: Size) -> List<Need> {
  List.filled_by(until, at => need_in(schedule, at, start, schedule.slots[at].running))
}

// The battery carries the slots that only it can, and then the lightest, since those waste the most
// fuel on idling, until the fuel will do for the rest. Among equals it takes the latest. It's none
// if the charge is spent first.
pub fn lightest_on_battery(needs: [Need], supply: Supply) -> List<Setting>? {
  claim if result is some(settings) {
    every setting in settings { setting.charging is none }
  }

  var fuel = supply.stock(:generator), charge = supply.stock(:battery)
  var settings = List.filled(needs.size, Setting {}), either = List<Size>()
  for at in reverse 0..needs.size {
    need = needs[at]
    if need.watts == 0 { continue }
    if need.may_use_generator {
      fuel -= supply.cost(:generator, need.watts)
      if need.may_use_battery { either.push(at) }
    } else {
      charge -= supply.cost(:battery, need.watts)
      if charge < 0 or not need.may_use_battery { return none }
      settings[at].source = :battery
    }
  }

  either.sort_by(at => needs[at].watts)
  for at in either {
    if fuel >= 0 { break }
    charge -= supply.cost(:battery, needs[at].watts)
    if charge < 0 { return none }
    fuel += supply.cost(:generator, needs[at].watts)
    settings[at].source = :battery
  }

  if fuel < 0 { none } else { settings }
}

// Whether a schedule has the same loads as before in every slot.
pub spec fn runs_alike(before: Schedule, after: Schedule) -> Bool {
  after.supply == before.supply
    and after.slots.size == before.slots.size
    and every at, slot in before.slots { after.slots[at].running == slot.running }
}

// Shares the slots before this one out again, so that it has the energy for these loads. Nothing
// may be planned from it on, and there must be no charger.
pub fn make_way(edit schedule: Schedule, at: Size, start: TimeOfDay, loads: [Load]) -> Bool {
  require at < schedule.slots.size
  proved require schedule.supply.charger == 0
  claim runs_alike(old schedule, schedule)

  var needs = needs_of(schedule, start, at)
  needs.push(need_of(loads, schedule.supply))
  var settings = lightest_on_battery(needs, schedule.supply) else return false
  settings.truncate(at)
  settings.grow_by(schedule.slots.size - at, Setting {})
  schedule.rearrange(settings)
}

// Puts as many of these noisy slots on the battery as it can, the lightest first, and the rest of
// the outage wherever that leaves energy for it.
pub fn hush(edit schedule: Schedule, start: TimeOfDay, noisy: [Size]) {
  proved require schedule.supply.charger == 0
  claim runs_alike(old schedule, schedule)

  var needs = needs_of(schedule, start, schedule.slots.size)
  for at in noisy.filter(at => needs[at].may_use_battery).sorted_by(at => needs[at].watts) {
    needs[at].may_use_generator = false
    settings = lightest_on_battery(needs, schedule.supply) else return
    _ = schedule.rearrange(settings)
  }
}
