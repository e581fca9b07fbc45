// Short ways to write an estate by hand. drawn.tests makes them up.
import ../estate/clock { OutageLength, TimeOfDay }
import ../estate/estate { Estate, Outage }
import ../estate/load { DailySlots, Load, Priority, Timing, Watts }
import ../estate/supply { Battery, BurnRate, Generator, Percent, Rating, Supply, WattHours }

// Unless it's told otherwise, this is an essential with no surge that runs all day.
pub fn a_load(
  id: Int,
  watts: Watts,
  surge: Watts? = none,
  priority: Priority = :essential,
  daily_slots: DailySlots = 48,
  timing: Timing = :from(0),
) -> Load {
  Load {
    id,
    name: "Load {id}",
    kind: :other,
    priority,
    watts,
    surge: surge else watts,
    daily_slots,
    timing,
  }
}

pub fn ids(loads: [Load]) -> List<Int> { loads.map(load => load.id) }

// Use this for figures that are easy to work out by hand. A kilowatt for one slot takes exactly a
// litre, or 556 Wh. There are no quiet hours.
pub fn a_supply(
  rating: Rating = 10_000,
  litres: Int = 1000,
  idle_burn: BurnRate = 0,
  inverter: Rating = 0,
  watt_hours: WattHours = 0,
) -> Supply {
  Supply {
    generator: Generator {
      rating,
      fuel: litres * 1000,
      idle_burn,
      load_burn: 2000,
      quiet_from: 0,
      quiet_until: 0,
    },
    battery: a_battery(inverter, watt_hours),
  }
}

// Use this where it matters what a real generator burns, as it does for charging. It burns as the
// example's does, and any quiet hours are from 23:00 to 05:00.
pub fn a_diesel(
  rating: Rating,
  litres: Int,
  battery: Battery = a_battery(0, 0),
  charger: Rating = 0,
  has_quiet_hours: Bool = false,
) -> Supply {
  generator = Generator {
    rating,
    fuel: litres * 1000,
    idle_burn: 900,
    load_burn: 250,
    quiet_from: if has_quiet_hours { 46 } else { 0 },
    quiet_until: if has_quiet_hours { 10 } else { 0 },
  }

  Supply { generator, battery, charger }
}

pub fn a_battery(inverter: Rating, watt_hours: WattHours, percent: Percent = 100) -> Battery {
  Battery { rating: inverter, capacity: watt_hours, charge: percent }
}

// This has to charge before it can keep a night quiet. Half an hour of that stores 1.8 kWh.
pub const flat_with_a_charger = a_diesel(
  8000,
  100,
  battery: a_battery(3000, 10_000, percent: 0),
  charger: 4000,
  has_quiet_hours: true,
)

// Unless it's told otherwise, the outage begins at midnight.
pub fn an_estate(
  loads: [Load],
  supply: Supply,
  length: OutageLength,
  start: TimeOfDay = 0,
) -> Estate {
  Estate { name: "Test", supply, outage: Outage { start, length }, loads }
}
