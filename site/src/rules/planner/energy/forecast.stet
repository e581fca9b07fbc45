// Looks at all that Important will want before any of it is planned, and finds the sources that
// would carry it furthest. This only proposes. The column is then planned on them as usual.
import ../../estate/clock { TimeOfDay }
import ../../estate/load { Load }
import ../../estate/supply { Supply }
import ../../schedule/schedule { Schedule, Setting }
import ../slot/offer { fullest_offer }
import ../slot/turns { Demand, Tick }
import ./allocation { Duty, duties_of, duty_in, lightest_on_battery }
import ./search { cheapest_settings }

// With these settings, the column can have all that it wants before the slot `until`, and the
// essentials are carried to the end.
pub data Proposal { settings: List<Setting>, until: Size }

// Each slot's duty for the essentials alone, and with the column too.
pub type Forecast { left: List<Duty>, with_column: List<Duty> }

// The column takes its turns as it would if energy were no object.
pub fn Forecast.new(schedule: Schedule, column: [Load], start: TimeOfDay) -> Forecast {
  var demands = column.map(load => Demand(load)), with_column = List<Duty>()
  for at, slot in schedule.slots {
    tick = Tick(at, start, schedule.supply.generator)
    may_use_generator = not slot.is_resting(tick.is_quiet)
    offer = fullest_offer(
      schedule,
      tick,
      turns.queue(demands, tick),
      may_use_generator: may_use_generator,
    )
    with_column.push(duty_in(schedule, at, tick.is_quiet, slot.running + offer.added))
    for edit demand in demands {
      is_lost = demand.is_due(tick) and not demand.has_time_to_wait(tick)
      demand.record(
        tick,
        if offer.has(demand.load.id) { :ran } else if is_lost { :missed } else { :rested },
      )
    }
  }

  Forecast { left: duties_of(schedule, start, schedule.slots.size), with_column }
}

// The duties if the column is carried until a slot, and no further.
fn Forecast.granted(self, until: Size) -> List<Duty> { @with_column[..until] + @left[until..] }

// The furthest that the column gets with the lightest slots on the battery, and no charging.
pub fn Forecast.without_charging(self, supply: Supply) -> Proposal? {
  // Going further can take less fuel, if it uses up a scrap of charge that was left over. But that
  // never saves more than the heaviest slot burns, with every slot's rounding.
  length = @left.size
  heaviest = @with_column.map(duty => duty.watts).max() else 0
  scrap = supply.cost(:generator, heaviest + 2 * length) + length
  most = last_that(length, until => {
    lightest_on_battery(@granted(until), supply) is some(allocation)
      and allocation.spare_fuel >= -scrap
  })

  for until in reverse 0..=most {
    allocation = lightest_on_battery(@granted(until), supply) else continue
    if allocation.spare_fuel >= 0 { return Proposal { settings: allocation.settings, until } }
  }

  none
}

// The furthest that the column gets if the charger saves all the fuel that it can. It then takes
// the steadiest way that still gets that far.
pub fn Forecast.with_charging(self, supply: Supply) -> Proposal? {
  if not supply.can_charge() { return none }
  length = @left.size
  until = last_that(
    length,
    slot => cheapest_settings(@granted(slot), supply, tolls(supply, length, 0)) is not none,
  )
  duties = @granted(until)
  steadiness = last_that(
    (toll_steps.size - 1) * length,
    step => cheapest_settings(duties, supply, tolls(supply, length, step)) is not none,
  )

  // Once the column has been given up, the charging can only be for the essentials.
  var settings = try cheapest_settings(duties, supply, tolls(supply, length, steadiness))
  for edit setting in settings[until..] {
    if setting.charging is not none { setting.charging = :essential }
  }

  Proposal { settings, until }
}

// What a changeover may count as, in quarter hours of the generator's idling. Even at the first, a
// stop has to save more than half an hour of that to pay for its two changeovers.
const toll_steps = [1, 4, 16, 64]

// Each step of steadiness raises one more slot's toll, from the start of the outage. Once they've
// all been raised, it begins at the start again.
fn tolls(supply: Supply, length: Size, steadiness: Size) -> List<Int> {
  quarter_hour = supply.generator.idle_burn / 4 + 1
  (whole_passes, raised_again) = (steadiness / length, steadiness % length)
  List.filled_by(length, at => {
    raises = if at < raised_again { whole_passes + 1 } else { whole_passes }
    quarter_hour * toll_steps[raises]
  })
}

// Searches by halves for the last number up to `most` that works, or else gives 0. It may stop at a
// gap, but only at a number whose next one doesn't work.
fn last_that(most: Size, works: fn(Size) -> Bool) -> Size {
  if works(most) { return most }
  var low: Size = 0, high: Size = most
  while low + 1 < high {
    middle = (low + high) / 2
    if works(middle) { low = middle } else { high = middle }
  }

  low
}
