// Looks at all that Important will want before any of it is planned, and finds the sources that
// would carry it furthest. This only proposes. The column is then planned on them as usual.
import ./clock { TimeOfDay }
import ./load { Load }
import ./offer { fullest_offer }
import ./schedule { Schedule, Setting }
import ./sources { Need, is_resting, lightest_on_battery, need_in, needs_of }
import ./supply { Supply }
import ./turns { Demand, Tick }

// With these settings, the column can have all that it wants before the slot `until`, and the
// essentials are carried to the end.
pub data Foresight { settings: List<Setting>, until: Size }

// What each slot needs for the essentials alone, and with the column too.
pub type Wishes { left: List<Need>, with_column: List<Need> }

// The column takes its turns as it would if energy were no object.
pub fn Wishes.new(schedule: Schedule, column: [Load], start: TimeOfDay) -> Wishes {
  var demands = column.map(load => Demand(load)), with_column = List<Need>()
  for at, slot in schedule.slots {
    tick = Tick(at, start, schedule.supply.generator)
    may_use_generator = not is_resting(schedule, at, start)
    offer = fullest_offer(
      schedule,
      tick,
      turns.queue(demands, tick),
      may_use_generator: may_use_generator,
    )
    with_column.push(need_in(schedule, at, start, slot.running + offer.added))
    for edit demand in demands {
      is_lost = demand.is_due(tick) and not demand.has_time_to_wait(tick)
      demand.record(
        tick,
        if offer.has(demand.load.id) { :ran } else if is_lost { :missed } else { :rested },
      )
    }
  }

  Wishes { left: needs_of(schedule, start, schedule.slots.size), with_column }
}

// The needs if the column is carried until a slot, and no further.
fn Wishes.granted(self, until: Size) -> List<Need> { @with_column[..until] + @left[until..] }

// The furthest that the column gets with the lightest slots on the battery, and no charging. Every
// slot is tried, since a motor that keeps a light slot on the generator can free the battery for a
// heavier one, so that going further takes less fuel.
pub fn Wishes.without_charging(self, supply: Supply) -> Foresight? {
  for until in reverse 0..=@left.size {
    if until < @left.size and @with_column[until] == @left[until] { continue }
    settings = lightest_on_battery(@granted(until), supply) else continue
    return Foresight { settings, until }
  }

  none
}
