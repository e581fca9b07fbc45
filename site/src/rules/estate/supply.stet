// The generator, the battery bank and its charger. A changeover switch connects one source at a
// time, so their ratings never add up.
import json { Json }
import ./clock { TimeOfDay }
import ./load { max_watts }

pub const inverter_efficiency_percent = 90
pub const charger_efficiency_percent = 90

pub table Source | label: Str {
  generator      | "Generator"
  battery        | "Battery"
}

// The most fuel that can be entered.
pub const largest_tank: Millilitres = 100_000_000

// A rating of zero means that the estate doesn't have that source.
pub type Rating = Int where 0 <= it <= max_watts
pub type Millilitres = Int where 0 <= it <= 100_000_000
pub type WattHours = Int where 0 <= it <= 100_000_000
pub type BurnRate = Int where 0 <= it <= 100_000
pub type Percent = Int where 0 <= it <= 100

// The generator burns `idle_burn` millilitres an hour just by running, and `load_burn` more for
// each kilowatt-hour. It rests from `quiet_from` until `quiet_until`, unless those are the same.
pub data Generator {
  rating: Rating,
  fuel: Millilitres,
  idle_burn: BurnRate,
  load_burn: BurnRate,
  quiet_from: TimeOfDay,
  quiet_until: TimeOfDay,
}

// `rating` is the inverter's, and `capacity` is what can be used of a full bank.
pub data Battery { rating: Rating, capacity: WattHours, charge: Percent }

// `charger` is the power that it draws from the generator. Boards from before it have none.
pub data Supply { generator: Generator, battery: Battery, charger: Rating = 0 }

pub Generator is Json
pub Battery is Json
pub Supply is Json

pub table Source.other(self) -> Source {
  :generator => :battery
  :battery   => :generator
}

pub fn Supply.rating(self, source: Source) -> Rating {
  match source {
    :generator => @generator.rating
    :battery => @battery.rating
  }
}

// What a source holds as the outage begins, which is nothing if the estate doesn't have it. Here
// and in `cost`, the generator's energy is in millilitres of fuel, and the battery's is in
// watt-hours.
pub fn Supply.stock(self, source: Source) -> Int {
  claim result >= 0

  if @rating(source) == 0 { return 0 }
  match source {
    :generator => @generator.fuel
    :battery => @battery.capacity * @battery.charge / 100
  }
}

// What it takes from a source to carry this many watts for half an hour, rounded up. With nothing
// to carry, the generator is stopped.
pub spec fn energy_for(supply: Supply, source: Source, watts: Int) -> Int {
  if watts <= 0 { return 0 }
  match source {
    :generator =>
      (supply.generator.idle_burn * 1000 + supply.generator.load_burn * watts + 1999) / 2000
    :battery => (watts * 5 + 8) / 9
  }
}

pub fn Supply.cost(self, source: Source, watts: Int) -> Int {
  claim result == energy_for(self, source, watts) and result >= 0

  if watts <= 0 { return 0 }
  match source {
    :generator => {
      microlitres_an_hour = @generator.idle_burn * 1000 + @generator.load_burn * watts
      microlitres_an_hour.ceil_div(1000 * clock.slots_per_hour)
    }
    :battery => (watts * 100).ceil_div(inverter_efficiency_percent * clock.slots_per_hour)
  }
}

// The watt-hours that half an hour's charging stores, if there's room for them.
pub fn Supply.stored_per_slot(self) -> Int {
  claim result == @charger * 9 / 20

  @charger * charger_efficiency_percent / (100 * clock.slots_per_hour)
}

// Whether there's a charger at all. The list has to switch it off and the planner drafts for it,
// even if it can't charge, since those drafts try other things as well.
pub fn Supply.has_charger(self) -> Bool { @charger > 0 }

// Whether the charger may ever be on. That takes a battery, and enough power to store something.
pub fn Supply.can_charge(self) -> Bool { @battery.rating > 0 and @stored_per_slot() > 0 }

pub fn Generator.is_quiet_at(self, time: TimeOfDay) -> Bool {
  length = (@quiet_until - @quiet_from).floor_mod(clock.slots_per_day)
  @rating > 0 and clock.is_within(time, @quiet_from, length)
}

// The same equipment, with a generator that may run at any hour.
pub fn Supply.without_quiet_hours(self) -> Supply {
  claim every time: TimeOfDay { not result.generator.is_quiet_at(time) }

  Supply { ..self, generator: Generator { ..@generator, quiet_from: 0, quiet_until: 0 } }
}

pub fn Supply.without_charger(self) -> Supply { Supply { ..self, charger: 0 } }

// The same equipment, with a dry tank and a flat battery. A generator that's said to burn nothing
// would run on that, so it's made to burn a drop.
pub fn Supply.emptied(self) -> Supply {
  claim every source: Source {
    result.rating(source) == @rating(source)
      and energy_for(result, source, 1) > result.stock(source)
  }

  Supply {
    ..self,
    generator: Generator { ..@generator, fuel: 0, idle_burn: max(@generator.idle_burn, 1) },
    battery: Battery { ..@battery, charge: 0 },
  }
}
