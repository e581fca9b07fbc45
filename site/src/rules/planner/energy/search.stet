// Finds when to run the generator and the charger for little fuel, once it's known what has to run.
// This only proposes. The schedule refuses any settings that there's no room or energy for.
import ../../estate/load { Priority }
import ../../estate/supply { Source, Supply }
import ../../schedule/schedule { Setting, Usage }
import ./allocation { Duty }

// Ways whose charge is in the same one of this many bands count as alike.
const bands = 24

// A flat battery is in the first band, and the bands are of equal width up to a full one.
fn band_of(charge: Int, capacity: Int) -> Int { charge * bands / (capacity + 1) }

// One way of supplying the outage up to the end of a slot. It follows on from the way at `earlier`
// in the slot before. `cost` is its fuel, with a toll for each changeover.
data Way { earlier: Size, setting: Setting, live: Source?, charge: Int, fuel: Int, cost: Int }

// Goes through the outage, and carries on every way that has been kept in every way that it can.
// `tolls` has the millilitres that a changeover counts as in each slot. The charging is marked as
// Important's. It's none if no way is found that the energy would stretch to.
pub fn cheapest_settings(duties: [Duty], supply: Supply, tolls: [Int]) -> List<Setting>? {
  start = Way {
    earlier: 0,
    setting: Setting {},
    live: none,
    charge: supply.stock(:battery),
    fuel: 0,
    cost: 0,
  }

  var history: List<List<Way>> = [[start]]
  for at, duty in duties {
    ways = ways_after(history[at], duty, supply, if at == 0 { 0 } else { tolls[at] })
    if ways.is_empty() { return none }
    history.push(ways)
  }

  var way = try history[duties.size].min_by(it => it.cost), settings = List<Setting>()
  for at in reverse 0..duties.size {
    settings.push(way.setting)
    way = history[at][way.earlier]
  }

  settings.reversed()
}

fn settings_for(duty: Duty, supply: Supply) -> List<Setting> {
  var settings = List<Setting>()
  if duty.watts == 0 or duty.may_use_generator { settings.push(Setting {}) }
  if duty.watts > 0 and duty.may_use_battery { settings.push(Setting { source: :battery }) }
  if duty.may_use_generator and duty.watts + supply.charger <= supply.generator.rating {
    settings.push(Setting { charging: Priority.important })
  }

  settings
}

// Of the ways that are alike, and alike in whether the generator is running, only the best is kept.
// So is the one with the most charge of all, since a night may need every watt-hour.
fn ways_after(earlier_ways: [Way], duty: Duty, supply: Supply, toll: Int) -> List<Way> {
  (capacity, tank) = (supply.battery.capacity, supply.stock(:generator))

  // Charge is worth the fuel that it takes to run the charger for it.
  (stored, price) = (supply.stored_per_slot(), supply.cost(:generator, supply.charger))
  var stopped = List<Way?>.filled(bands, none), running = List<Way?>.filled(bands, none)
  var fullest: Way? = none
  for setting in settings_for(duty, supply) {
    live = if duty.watts == 0 and setting.charging is none { none } else { some(setting.source) }
    Usage { fuel: burnt, flow } = setting.usage(supply, duty.watts)
    for earlier, it in earlier_ways {
      (charge, fuel) = (min(capacity, it.charge + flow), it.fuel + burnt)
      if charge < 0 or fuel > tank { continue }
      cost = it.cost + burnt + if it.live == live { 0 } else { toll }
      way = Way { earlier, setting, live, charge, fuel, cost }
      band = band_of(charge, capacity)
      edit best = if live == :generator { running[band] } else { stopped[band] }
      if best is not some(rival) or (cost - rival.cost) * stored < (charge - rival.charge) * price {
        best = way
      }

      if fullest is not some(rival) or (charge, -cost) > (rival.charge, -rival.cost) {
        fullest = way
      }
    }
  }

  // A tie in the next slot goes to the way that's listed first.
  var kept = List<Way>()
  for band in 0..bands {
    if stopped[band] is some(way) { kept.push(way) }
    if running[band] is some(way) { kept.push(way) }
  }

  if fullest is some(way) { kept.push(way) }
  kept
}
