// The slots in which the charger could store what another slot lacks, and which is best. This only
// proposes. The schedule refuses any charging that there's no room or fuel for.
import ./clock
import ./schedule { Schedule }
import ./supply { Supply }
import ./tactic { Tactic }

// Why the battery is wanted: a load would otherwise be short, it's quiet hours, or it would save fuel.
pub type Purpose = shortfall | quiet | thrift

// The battery is to carry this many watts in a slot.
pub data Want { at: Size, watts: Int, purpose: Purpose }

// `most` is all that the slot could draw, if every chance were taken.
pub data Survey { best: Size?, most: Int }

// What charging in a slot does to the generator's running. Only a new run adds changeovers.
type Upset = already_running | longer_run | new_run

// `gain` is the charge that the wanting slot would get. That includes any which this one would no
// longer draw, and the rest is `stored`.
data Chance { at: Size, fuel: Int, gain: Int, stored: Int, upset: Upset }

pub fn survey(schedule: Schedule, tactic: Tactic, want: Want) -> Survey {
  bank = schedule.bank
  lack = schedule.supply.cost(:battery, want.watts) - bank.available(want.at)
  var best: Chance? = none, most = bank.available(want.at)

  // Charge that's stored earlier has to fit in the battery at every moment from then on.
  var room: Int = bank.capacity, untaken: Int = bank.capacity
  for at in reverse 0..want.at {
    headroom = bank.capacity - bank.levels[at + 1]
    (room, untaken) = (min(room, headroom), min(untaken, headroom))
    if room == 0 { break }
    chance = chance_in(schedule, at, room) else continue
    if not chance.is_allowed(schedule, tactic, want) { continue }
    most += min(untaken, chance.gain)
    untaken -= min(untaken, chance.gain)
    if best is some(rival) and rival.rank(schedule, tactic, lack) <= chance.rank(schedule, tactic, lack) {
      continue
    }

    best = chance
  }

  Survey { best: best?.at, most }
}

fn chance_in(schedule: Schedule, at: Size, room: Int) -> Chance? {
  fuel = try schedule.fuel_to_charge(at)
  is_on = is_running(schedule, at)
  if fuel > schedule.spare_fuel or not (is_on or has_room_to_restart(schedule, at)) { return none }

  drawn = -schedule.bank.flows[at]
  gain = min(room, schedule.supply.stored_per_slot() + drawn)
  upset: Upset = if is_on {
    :already_running
  } else if is_running(schedule, at - 1) or is_running(schedule, at + 1) {
    :longer_run
  } else {
    :new_run
  }

  Chance { at, fuel, gain, stored: gain - drawn, upset }
}

fn is_running(schedule: Schedule, at: Int) -> Bool {
  0 <= at < schedule.slots.size and schedule.slots[at].live_source() == :generator
}

// The generator can start whatever a smaller inverter can.
fn has_room_to_restart(schedule: Schedule, at: Size) -> Bool {
  schedule.supply.battery.rating <= schedule.supply.generator.rating
    or schedule.has_room(at, :generator, [])
}

fn Chance.is_wasteful(self, schedule: Schedule) -> Bool {
  @stored * 2 < schedule.supply.stored_per_slot()
}

fn Chance.is_allowed(self, schedule: Schedule, tactic: Tactic, want: Want) -> Bool {
  if @stored <= 0 { return false }
  if want.purpose is :thrift and not @is_thrifty(schedule, want) { return false }
  if not tactic.is_quiet[@at] { return true }
  if want.purpose is :quiet and not is_worth_a_changeover(schedule.supply, want.watts) { return false }
  @upset is :already_running
    or (tactic.priority is :essential
      and not @is_wasteful(schedule)
      and would_be_running(schedule, tactic, @at))
}

// The charge has to take less fuel than running the generator would. A new run is better started
// now than earlier, unless the charger wouldn't fit beside these loads.
fn Chance.is_thrifty(self, schedule: Schedule, want: Want) -> Bool {
  supply = schedule.supply
  is_cheaper(supply, want.watts, @fuel, @gain) and match @upset {
    :already_running => true
    :longer_run => not @is_wasteful(schedule)
    :new_run => want.watts + supply.charger > supply.generator.rating
  }
}

// Whether these watts would take less fuel through the battery, if this much fuel buys this charge.
fn is_cheaper(supply: Supply, watts: Int, fuel: Int, charge: Int) -> Bool {
  fuel * supply.cost(:battery, watts) < supply.cost(:generator, watts) * charge
}

// It isn't, unless a full battery could carry the loads for an hour.
fn is_worth_a_changeover(supply: Supply, watts: Int) -> Bool {
  supply.cost(:battery, watts) * clock.slots_per_hour <= supply.battery.capacity
}

// Whether loads are light enough that running the generator hard and then stopping it saves fuel.
pub fn is_light(supply: Supply, watts: Int) -> Bool {
  fuel = supply.cost(:generator, watts + supply.charger)
  charge = min(supply.stored_per_slot(), supply.battery.capacity) + supply.cost(:battery, watts)
  is_worth_a_changeover(supply, watts) and is_cheaper(supply, watts, fuel, charge)
}

// Whether a quiet slot's essentials would have kept the generator running, but for the charge that
// it has stored in the quiet slots just before.
fn would_be_running(schedule: Schedule, tactic: Tactic, at: Size) -> Bool {
  var first = at
  while first > 0 and tactic.is_quiet[first - 1] and schedule.slots[first - 1].charging is not none {
    first -= 1
  }

  schedule.bank.levels[first] < -schedule.bank.flows[at]
}

// The lowest is best, and a tie goes to the nearest. A scrap that still leaves a lack is the last
// resort, and then comes more noise, wasted fuel and more changeovers.
fn Chance.rank(self, schedule: Schedule, tactic: Tactic, lack: Int) -> (Bool, Bool, Bool, Int) {
  is_wasteful = @is_wasteful(schedule)
  is_noisy = tactic.is_quiet[@at] and @upset is not :already_running
  (is_wasteful and @gain < lack, is_noisy, is_wasteful, Int(@upset))
}
