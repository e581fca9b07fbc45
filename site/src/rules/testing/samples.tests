// Short ways to write the values that the rules' tests need.
import random
import ../estate/clock { OutageLength, TimeOfDay }
import ../estate/estate { Estate, Outage }
import ../estate/load { DailySlots, Load, Priority, Timing, Watts }
import ../estate/supply { Battery, BurnRate, Generator, Percent, Rating, Supply, WattHours }

// Unless it's told otherwise, this is an essential with no surge that runs all day.
pub fn a_load(
  id: Int,
  watts: Watts,
  surge: Watts? = none,
  priority: Priority = :essential,
  daily_slots: DailySlots = 48,
  timing: Timing = :from(0),
) -> Load {
  Load {
    id,
    name: "Load {id}",
    kind: :other,
    priority,
    watts,
    surge: surge else watts,
    daily_slots,
    timing,
  }
}

pub fn ids(loads: [Load]) -> List<Int> { loads.map(load => load.id) }

// Use this for figures that are easy to work out by hand. A kilowatt for one slot takes exactly a
// litre, or 556 Wh. There are no quiet hours.
pub fn a_supply(
  rating: Rating = 10_000,
  litres: Int = 1000,
  idle_burn: BurnRate = 0,
  inverter: Rating = 0,
  watt_hours: WattHours = 0,
) -> Supply {
  Supply {
    generator: Generator {
      rating,
      fuel: litres * 1000,
      idle_burn,
      load_burn: 2000,
      quiet_from: 0,
      quiet_until: 0,
    },
    battery: a_battery(inverter, watt_hours),
  }
}

// Use this where it matters what a real generator burns, as it does for charging. It burns as the
// example's does, and any quiet hours are from 23:00 to 05:00.
pub fn a_diesel(
  rating: Rating,
  litres: Int,
  battery: Battery = a_battery(0, 0),
  charger: Rating = 0,
  has_quiet_hours: Bool = false,
) -> Supply {
  generator = Generator {
    rating,
    fuel: litres * 1000,
    idle_burn: 900,
    load_burn: 250,
    quiet_from: if has_quiet_hours { 46 } else { 0 },
    quiet_until: if has_quiet_hours { 10 } else { 0 },
  }

  Supply { generator, battery, charger }
}

pub fn a_battery(inverter: Rating, watt_hours: WattHours, percent: Percent = 100) -> Battery {
  Battery { rating: inverter, capacity: watt_hours, charge: percent }
}

// This has to charge before it can keep a night quiet. Half an hour of that stores 1.8 kWh.
pub const flat_with_a_charger = a_diesel(
  8000,
  100,
  battery: a_battery(3000, 10_000, percent: 0),
  charger: 4000,
  has_quiet_hours: true,
)

// Unless it's told otherwise, the outage begins at midnight.
pub fn an_estate(
  loads: [Load],
  supply: Supply,
  length: OutageLength,
  start: TimeOfDay = 0,
) -> Estate {
  Estate { name: "Test", supply, outage: Outage { start, length }, loads }
}

// Generated estates are in steps that make both room and energy run short often.
type Steps = Int where 0 <= it <= 20
data SampleLoad { size: Steps, kick: Steps, priority: Priority, slots: DailySlots, timing: Timing }

pub data Sample {
  loads: [SampleLoad; 7],
  rating: Steps,
  inverter: Steps,
  fuel: Steps,
  charge: Steps,
  quiet: (TimeOfDay, TimeOfDay),
  start: TimeOfDay,
  length: Steps,
}

pub fn Sample.estate(self) -> Estate {
  var supply = a_supply(
    rating: 10_000 - @rating * 500,
    litres: @fuel * 15,
    idle_burn: 600,
    inverter: @inverter * 300,
    watt_hours: @charge * 2000,
  )
  (supply.generator.quiet_from, supply.generator.quiet_until) = @quiet

  var loads = List<Load>()
  for id, it in @loads {
    watts = 300 + it.size * 150
    loads.push(
      a_load(
        id,
        watts,
        surge: watts + it.kick * 300,
        priority: it.priority,
        daily_slots: it.slots,
        timing: it.timing,
      )
    )
  }

  Estate {
    name: "Test",
    supply,
    outage: Outage { start: @start, length: 101 - @length * 5 },
    loads,
  }
}

// A generated estate with a charger. Its generator idles at any rate, and its battery may be low.
pub data ChargingSample {
  sample: Sample,
  charger: Steps,
  idle: Steps,
  percent: Steps,
  lighten: Steps,
}

pub fn ChargingSample.estate(self) -> Estate {
  var estate = @sample.estate()
  estate.supply.charger = 4000 - @charger * 190
  estate.supply.generator.idle_burn = 6000 - @idle * 300
  estate.supply.battery.rating = 6000 - @sample.inverter * 300
  estate.supply.battery.capacity = 20_500 - @sample.charge * 1000
  estate.supply.battery.charge = @percent * 5
  estate.supply.generator.fuel = (21 - @sample.fuel) * 20_000
  for edit load in estate.loads { load.watts = load.watts / (4 - @lighten % 4) }
  estate
}

// An estate like the ticket's, with two to six loads and about enough energy for some of them. Half
// have a charger, a third have quiet hours, and a quarter of the loads can wait.
pub fn drawn_estate(seed: Int) -> Estate {
  var rng = random.new(seed), loads = List<Load>()
  for id in 0..rng.between(2, 6) {
    watts = 100 * rng.between(1, if id == 0 or rng.chance(0.5) { 8 } else { 30 })
    loads.push(
      a_load(
        id,
        watts,
        surge: watts * if rng.chance(0.3) { rng.between(2, 4) } else { 1 },
        priority: if id == 0 { :essential } else { Priority.all[rng.below(5) / 2] },
        daily_slots: if rng.chance(0.3) { 48 } else { rng.between(2, 28) },
        timing: if rng.chance(0.25) { :can_wait } else { :from(rng.below(48)) },
      )
    )
  }

  length = rng.between(24, 144)
  litres = rng.between(length / 12, length * 2 / 3)
  supply = Supply {
    ..a_diesel(1000 * rng.between(3, 10), litres, has_quiet_hours: rng.below(3) == 0),
    battery: Battery {
      rating: 1000 * rng.between(1, 6),
      capacity: 1000 * rng.between(2, 20),
      charge: min(100, rng.below(200)),
    },
    charger: if rng.chance(0.5) { 1000 * rng.between(1, 4) } else { 0 },
  }

  an_estate(loads, supply, length, start: rng.below(48))
}
