// Short ways to write the values that the rules' tests need.
import ./load { DailySlots, Load, Priority, Timing, Watts }
import ./supply { Battery, BurnRate, Generator, Rating, Supply, WattHours }

// Unless it's told otherwise, this is an essential with no surge that runs all day.
pub fn a_load(
  id: Int,
  watts: Watts,
  surge: Watts? = none,
  priority: Priority = :essential,
  daily_slots: DailySlots = 48,
  timing: Timing = :from(0),
) -> Load {
  Load {
    id,
    name: "Load {id}",
    kind: :other,
    priority,
    watts,
    surge: surge else watts,
    daily_slots,
    timing,
  }
}

pub fn ids(loads: [Load]) -> List<Int> { loads.map(load => load.id) }

// A kilowatt for one slot takes exactly a litre, or 556 Wh. There are no quiet hours.
pub fn a_supply(
  rating: Rating = 10_000,
  litres: Int = 1000,
  idle_burn: BurnRate = 0,
  inverter: Rating = 0,
  watt_hours: WattHours = 0,
) -> Supply {
  Supply {
    generator: Generator {
      rating,
      fuel: litres * 1000,
      idle_burn,
      load_burn: 2000,
      quiet_from: 0,
      quiet_until: 0,
    },
    battery: Battery { rating: inverter, capacity: watt_hours, charge: 100 },
  }
}
