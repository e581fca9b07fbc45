// The yardstick, worked out slowly from README.md's words. The model calls nothing of the planner.
import ../estate/estate { Estate }
import ../estate/load { Priority }
import ../estate/supply { Supply }
import ../reports/endurance { endurance }
import ../testing/drawn { typical_estate }
import ../testing/samples { a_battery, a_diesel, a_load, an_estate }
import ./essentials { draft_essentials }
import ./plan { plan_for }

data HalfHour { watts: Int, fits_generator: Bool, fits_battery: Bool }

// What these columns have due in a slot. They start from the left, and the hardest kick first.
fn half_hour(estate: Estate, at: Int, columns: [Priority]) -> HalfHour {
  var watts = 0, peak = 0
  for column in columns {
    for load in estate.column(column).sorted_by(load => load.watts - load.surge) {
      :from(from) = load.timing else panic("the yardstick is for set hours")
      if (estate.outage.start + at + 48 - from) % 48 >= load.daily_slots { continue }
      (peak, watts) = (max(peak, watts + load.surge), watts + load.watts)
    }
  }

  Supply { generator, battery, .. } = estate.supply
  HalfHour { watts, fits_generator: peak <= generator.rating, fits_battery: peak <= battery.rating }
}

fn day_of(estate: Estate, columns: [Priority]) -> List<HalfHour> {
  List.filled_by(48, at => half_hour(estate, at, columns))
}

fn has_room(day: [HalfHour]) -> Bool { day.all(it => it.fits_generator or it.fits_battery) }

// The battery carries the half hours that only it can, and then the lightest of those that it can,
// until its charge is spent. The generator carries the rest.
fn is_carried(half_hours: [HalfHour], supply: Supply) -> Bool {
  Supply { generator, battery, .. } = supply
  var fuel: Int = generator.fuel, charge = battery.capacity * battery.charge / 100
  for it in half_hours.filter(it => it.watts > 0).sorted_by(it => (it.fits_generator, it.watts)) {
    draw = (it.watts * 10).ceil_div(18)
    if not it.fits_generator or (it.fits_battery and draw <= charge) {
      charge -= draw
    } else {
      fuel -= (generator.idle_burn * 1000 + generator.load_burn * it.watts).ceil_div(2000)
    }
  }

  fuel >= 0 and charge >= 0
}

// For how many slots the yardstick carries the essentials, up to a week.
fn essentials_last(estate: Estate) -> Int? {
  day = day_of(estate, [:essential])
  if has_room(day) { slots_carried(day, estate.supply) } else { none }
}

fn slots_carried(day: [HalfHour], supply: Supply) -> Int {
  week = List.filled_by(336, at => day[at % 48])
  var slots = 0
  while slots < 336 and is_carried(week[..slots + 1], supply) { slots += 1 }
  slots
}

// The longest that the yardstick carries Important for, with the essentials carried to the end.
fn important_lasts(estate: Estate) -> Int? {
  (alone, both) = (day_of(estate, [:essential]), day_of(estate, [:essential, :important]))
  if not has_room(both) or slots_carried(alone, estate.supply) < estate.outage.length {
    return none
  }

  for until in reverse 0..=estate.outage.length {
    half_hours = List.filled_by(estate.outage.length, at => if at < until {
      both[at % 48]
    } else {
      alone[at % 48]
    })

    if is_carried(half_hours, estate.supply) { return until }
  }

  none
}

fn with_set_hours(take estate: Estate) -> Estate {
  for edit load in estate.loads {
    if load.timing is :can_wait { load.timing = :from(load.daily_slots % 48) }
  }

  estate
}

test "the essentials last as long as by the yardstick, in the plan and in their heading" (
  seed: u32,
) {
  var estate = with_set_hours(typical_estate(seed))
  estate.loads = estate.column(:essential)
  lasts = essentials_last(estate) else return
  expect endurance(estate, :essential).slots >= lasts

  // The hardest outage is one that the yardstick only just gets through.
  estate.outage.length = each(estate.outage.length, max(lasts, 1))
  expect plan_for(estate).misses.all(miss => miss.at >= lasts)
}

test "essentials that are shared out again keep quiet hours, if the yardstick could" (seed: u32) {
  var estate = with_set_hours(typical_estate(seed)).without_charger()
  estate.loads = estate.column(:essential)
  (estate.supply.generator.quiet_from, estate.supply.generator.quiet_until) = (46, 10)
  var day = day_of(estate, [:essential])
  for at, edit it in day {
    if (estate.outage.start + at + 2) % 48 < 12 { it.fits_generator = false }
  }

  if not has_room(day.filter(it => it.watts > 0)) { return }
  promised = essentials_last(estate) else return
  estate.outage.length = max(1, min(promised, slots_carried(day, estate.supply)))
  if not is_carried(List.filled_by(estate.outage.length, at => day[at % 48]), estate.supply) {
    return
  }

  // A plan that lacks nothing as it is stays as it is, even if it's noisy.
  loud = draft_essentials(estate.supply, estate.outage, estate.loads, :plain, :given_up)
  expect loud.misses.is_empty() or plan_for(estate).is_untroubled()
}

test "they keep the whole night quiet, even if they couldn't keep just a part of it" {
  loads = [a_load(1, 500, surge: 1500), a_load(2, 1700, daily_slots: 15, timing: :from(33))]
  supply = a_diesel(8000, 10, battery: a_battery(5000, 5000), has_quiet_hours: true)
  expect plan_for(an_estate(loads, supply, 25, start: 27)).is_untroubled()
}

test "with no quiet hours, Important goes short no sooner than by the yardstick" (seed: u32) {
  estate = with_set_hours(typical_estate(seed)).without_quiet_hours()
  lasts = important_lasts(estate) else return
  expect plan_for(estate).misses.all(miss => miss.load.priority is :comfort or miss.at >= lasts)
}
