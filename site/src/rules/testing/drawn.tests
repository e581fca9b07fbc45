// Estates that are made up, for testing a rule on many boards.
//
// Take a `Sample` for a rule that has to hold on any board. It goes to extremes, and one that fails
// is shrunk. Use `typical_estate` to judge how good the plans are, since its energy is realistic
// and only just short, and a seed always gives the same one.
import random
import ../estate/clock { TimeOfDay }
import ../estate/estate { Estate, Outage }
import ../estate/load { DailySlots, Load, Priority, Timing }
import ../estate/supply { Battery, Supply }
import ./samples { a_diesel, a_load, a_supply, an_estate }

// Samples are in steps that make both room and energy run short often.
type Steps = Int where 0 <= it <= 20
data SampleLoad { size: Steps, kick: Steps, priority: Priority, slots: DailySlots, timing: Timing }
data SampleCharging { charger: Steps, idle: Steps, percent: Steps, lighten: Steps }

pub data Sample {
  loads: [SampleLoad; 7],
  rating: Steps,
  inverter: Steps,
  fuel: Steps,
  charge: Steps,
  quiet: (TimeOfDay, TimeOfDay),
  start: TimeOfDay,
  length: Steps,
  charging: SampleCharging,
}

// This one has no charger, and its battery is full.
pub fn Sample.estate(self) -> Estate {
  var supply = a_supply(
    rating: 10_000 - @rating * 500,
    litres: @fuel * 15,
    idle_burn: 600,
    inverter: @inverter * 300,
    watt_hours: @charge * 2000,
  )
  (supply.generator.quiet_from, supply.generator.quiet_until) = @quiet

  var loads = List<Load>()
  for id, it in @loads {
    watts = 300 + it.size * 150
    loads.push(
      a_load(
        id,
        watts,
        surge: watts + it.kick * 300,
        priority: it.priority,
        daily_slots: it.slots,
        timing: it.timing,
      )
    )
  }

  Estate {
    name: "Test",
    supply,
    outage: Outage { start: @start, length: 101 - @length * 5 },
    loads,
  }
}

// This one has lighter loads too. Its generator idles at any rate, and its battery may be low.
pub fn Sample.estate_with_charger(self) -> Estate {
  SampleCharging { charger, idle, percent, lighten } = @charging
  var estate = @estate()
  estate.supply.charger = 4000 - charger * 190
  estate.supply.generator.idle_burn = 6000 - idle * 300
  estate.supply.battery.rating = 6000 - @inverter * 300
  estate.supply.battery.capacity = 20_500 - @charge * 1000
  estate.supply.battery.charge = percent * 5
  estate.supply.generator.fuel = (21 - @fuel) * 20_000
  for edit load in estate.loads { load.watts = load.watts / (4 - lighten % 4) }
  estate
}

// It has two to six loads, and about enough energy for some of them. Half have a charger, a third
// have quiet hours, and a quarter of the loads can wait.
pub fn typical_estate(seed: Int) -> Estate {
  var rng = random.new(seed), loads = List<Load>()
  for id in 0..rng.between(2, 6) {
    watts = 100 * rng.between(1, if id == 0 or rng.chance(0.5) { 8 } else { 30 })
    loads.push(
      a_load(
        id,
        watts,
        surge: watts * if rng.chance(0.3) { rng.between(2, 4) } else { 1 },
        priority: if id == 0 { :essential } else { Priority.all[rng.below(5) / 2] },
        daily_slots: if rng.chance(0.3) { 48 } else { rng.between(2, 28) },
        timing: if rng.chance(0.25) { :can_wait } else { :from(rng.below(48)) },
      )
    )
  }

  length = rng.between(24, 144)
  litres = rng.between(length / 12, length * 2 / 3)
  supply = Supply {
    ..a_diesel(1000 * rng.between(3, 10), litres, has_quiet_hours: rng.below(3) == 0),
    battery: Battery {
      rating: 1000 * rng.between(1, 6),
      capacity: 1000 * rng.between(2, 20),
      charge: min(100, rng.below(200)),
    },
    charger: if rng.chance(0.5) { 1000 * rng.between(1, 4) } else { 0 },
  }

  an_estate(loads, supply, length, start: rng.below(48))
}
