// The slots in which the charger could store what another slot lacks, and which is best. This only
// proposes. The schedule refuses any charging that there's no room or fuel for.
import ../../estate/clock
import ../../estate/load { Priority }
import ../../estate/supply { Supply }
import ../../schedule/schedule { Schedule }

// Why the battery is wanted: a load would otherwise be short, it's quiet hours, or it would save
// fuel.
pub type Purpose = shortfall | quiet | thrift

// The battery is to carry this many watts in a slot.
pub data BatteryRequest { at: Size, watts: Int, purpose: Purpose }

// Whose charging this is, and the slots that it has to avoid. A quiet one is only used if the
// generator would be running anyway, and a busy one never is.
pub data Bounds { priority: Priority, is_quiet: [Bool], is_busy: [Bool] }

// `most` is all that the slot could draw, if every chance were taken.
pub type Survey { pub readonly best: Size?, best_rank: Rank? = none, pub readonly most: Int }

// The least is best, and a tie goes to the first that's found. A scrap that still leaves a lack is
// the last resort, and then comes more noise, wasted fuel and more changeovers.
data Rank { is_a_scrap: Bool, is_noisy: Bool, is_wasteful: Bool, upset_order: Int }
Rank is Ordered

// What charging in a slot does to the generator's running. Closing a short gap between two runs
// saves changeovers, and a new run adds them.
type Upset = already_running | closes_gap | longer_run | new_run

const short_gap = 2 * clock.slots_per_hour

// `gain` is the charge that the requested slot would get. That includes any which this one would no
// longer draw, and the rest is `stored`.
data Chance { at: Size, fuel: Int, gain: Int, stored: Int, upset: Upset }

pub fn survey(schedule: Schedule, bounds: Bounds, request: BatteryRequest) -> Survey {
  claim if result.best is some(at) { at < request.at or bounds.priority is not :essential }

  var found = Survey { best: none, most: schedule.bank.available(request.at) }
  found.look(schedule, bounds, request, :earlier)

  // Nothing is planned after an essential's slot yet, so it has nothing to pay back.
  if bounds.priority is not :essential { found.look(schedule, bounds, request, :later) }
  found
}

type Side = earlier | later

// Works outward from the requested slot. Charge that's stored earlier has to fit in the battery at
// every moment from then on. Charge that's stored later only helps by paying back what the battery
// is holding for the slots after that.
fn Survey.look(edit self, schedule: Schedule, bounds: Bounds, request: BatteryRequest, side: Side) {
  claim side is :later or @best == old @best or (@best is some(at) and at < request.at)

  bank = schedule.bank
  lack = schedule.supply.cost(:battery, request.watts) - bank.available(request.at)
  var room: Int = bank.capacity, untaken: Int = bank.capacity
  for away in 1..=if side is :earlier { request.at } else { bank.flows.size - 1 - request.at } {
    at = if side is :earlier { request.at - away } else { request.at + away }
    limit = if side is :earlier { bank.capacity - bank.levels[at + 1] } else { bank.needs[at] }
    (room, untaken) = (min(room, limit), min(untaken, limit))
    if room == 0 { return }
    if bounds.is_busy[at] { continue }
    chance = chance_in(schedule, at, room, side) else continue
    if not chance.is_allowed(schedule, bounds, request) { continue }
    @most += min(untaken, chance.gain)
    untaken -= min(untaken, chance.gain)
    rank = chance.rank(schedule, bounds, lack)
    if @best_rank is not some(best) or rank < best { (@best, @best_rank) = (at, rank) }
  }
}

fn chance_in(schedule: Schedule, at: Size, room: Int, side: Side) -> Chance? {
  fuel = try schedule.fuel_to_charge(at)
  is_on = is_running(schedule, at)
  if fuel > schedule.spare_fuel or not (is_on or has_room_to_restart(schedule, at)) { return none }

  (drawn, stores) = (-schedule.bank.flows[at], schedule.supply.stored_per_slot())
  gain = min(room, stores + drawn)
  upset = if is_on { Upset.already_running } else { upset_of(schedule, at) }
  Chance { at, fuel, gain, stored: if side is :earlier { gain - drawn } else { stores }, upset }
}

fn upset_of(schedule: Schedule, at: Size) -> Upset {
  away = if is_running(schedule, at - 1) {
    1
  } else if is_running(schedule, at + 1) {
    -1
  } else {
    return :new_run
  }

  for steps in 1..=short_gap {
    if is_running(schedule, at + away * steps) { return :closes_gap }
  }

  :longer_run
}

fn is_running(schedule: Schedule, at: Int) -> Bool {
  0 <= at < schedule.slots.size and schedule.slots[at].live_source() == :generator
}

// The generator can start whatever a smaller inverter can.
fn has_room_to_restart(schedule: Schedule, at: Size) -> Bool {
  schedule.supply.battery.rating <= schedule.supply.generator.rating
    or schedule.has_room(at, :generator, [])
}

fn Chance.is_wasteful(self, schedule: Schedule) -> Bool {
  @stored * 2 < schedule.supply.stored_per_slot()
}

fn Chance.is_allowed(self, schedule: Schedule, bounds: Bounds, request: BatteryRequest) -> Bool {
  if @stored <= 0 { return false }
  if request.purpose is :thrift and not @is_thrifty(schedule, request) { return false }
  if not bounds.is_quiet[@at] { return true }
  if request.purpose is :quiet and not is_worth_a_changeover(schedule.supply, request.watts) {
    return false
  }

  @upset is :already_running
    or (bounds.priority is :essential
      and not @is_wasteful(schedule)
      and would_be_running(schedule, bounds, @at))
}

// The charge has to take less fuel than running the generator would. A new run is better started
// now than earlier, unless the charger wouldn't fit beside these loads.
fn Chance.is_thrifty(self, schedule: Schedule, request: BatteryRequest) -> Bool {
  supply = schedule.supply
  is_cheaper(supply, request.watts, @fuel, @gain) and match @upset {
    :already_running => true
    :closes_gap | :longer_run => not @is_wasteful(schedule)
    :new_run => request.watts + supply.charger > supply.generator.rating
  }
}

// Whether these watts would take less fuel through the battery, if this much fuel buys this charge.
fn is_cheaper(supply: Supply, watts: Int, fuel: Int, charge: Int) -> Bool {
  fuel * supply.cost(:battery, watts) < supply.cost(:generator, watts) * charge
}

// It isn't, unless a full battery could carry the loads for an hour.
fn is_worth_a_changeover(supply: Supply, watts: Int) -> Bool {
  supply.cost(:battery, watts) * clock.slots_per_hour <= supply.battery.capacity
}

// Whether loads are light enough that running the generator hard and then stopping it saves fuel.
pub fn is_light(supply: Supply, watts: Int) -> Bool {
  fuel = supply.cost(:generator, watts + supply.charger)
  charge = min(supply.stored_per_slot(), supply.battery.capacity) + supply.cost(:battery, watts)
  is_worth_a_changeover(supply, watts) and is_cheaper(supply, watts, fuel, charge)
}

// Whether a quiet slot's essentials would have kept the generator running, but for the charge that
// it has stored in the quiet slots just before.
fn would_be_running(schedule: Schedule, bounds: Bounds, at: Size) -> Bool {
  var first = at
  while first > 0
      and bounds.is_quiet[first - 1]
      and schedule.slots[first - 1].charging is not none {
    first -= 1
  }

  schedule.bank.levels[first] < -schedule.bank.flows[at]
}

fn Chance.rank(self, schedule: Schedule, bounds: Bounds, lack: Int) -> Rank {
  is_wasteful = @is_wasteful(schedule)
  is_noisy = bounds.is_quiet[@at] and @upset is not :already_running
  Rank { is_a_scrap: is_wasteful and @gain < lack, is_noisy, is_wasteful, upset_order: Int(@upset) }
}
