// How the page writes its figures.
import unicode
import ./rules/estate/clock { TimeOfDay }
import ./rules/estate/estate { Estate, Outage }
import ./rules/estate/load { Load, Priority }
import ./rules/estate/supply { Battery, Generator, Source }
import ./rules/planner/slot/rota { Reason }
import ./rules/reports/endurance { Demotion, Endurance }
import ./rules/reports/reach { Reach }
import ./rules/reports/track { Track }

// Writes a count of thousandths exactly, with no trailing zeros.
fn thousandths(count: Int) -> Text {
  var digits = (count % 1000).zero_pad(3)
  while digits.ends_with("0") { digits.truncate(digits.size - 1) }
  (count / 1000).with_commas() + if digits.is_empty() { "" } else { ".{digits}" }
}

// Power is never rounded, so that a start can be checked against a rating by eye.
pub fn power(watts: Int) -> Text {
  if watts < 1000 { "{watts} W" } else { "{thousandths(watts)} kW" }
}

pub fn fuel(millilitres: Int) -> Text { "{tenths(millilitres)} L" }
pub fn energy(watt_hours: Int) -> Text { "{tenths(watt_hours)} kWh" }

pub fn amount(source: Source, units: Int) -> Text {
  if source is :generator { fuel(units) } else { energy(units) }
}

// Fuel and charge are rounded down, so that the page never shows more than there is.
fn tenths(count: Int) -> Text { thousandths(count - count % 100) }

pub fn hours(slots: Int) -> Text {
  if slots == 1 { "½ h" } else if slots % 2 == 1 { "{slots / 2}½ h" } else { "{slots / 2} h" }
}

pub fn time_of_day(time: TimeOfDay) -> Text {
  "{(time / 2).zero_pad(2)}:{(time % 2 * 30).zero_pad(2)}"
}

// When a slot of the outage begins.
pub fn moment(outage: Outage, at: Size) -> Text {
  day = outage.day_of(at)
  time_of_day(clock.time_after(outage.start, at)) + if day == 1 { "" } else { " on day {day}" }
}

pub fn endurance(lasts: Endurance) -> Text {
  if lasts.is_crowded { "{time(lasts)}, but not all fit" } else { time(lasts) }
}

fn time(lasts: Endurance) -> Text {
  if lasts.slots == clock.longest_outage { "7 days+" } else { hours(lasts.slots) }
}

// What a column has enough for.
pub fn reach(reach: Reach, outage: Outage) -> Text {
  Reach { through, lasts, cover } = reach
  about = if through is :essential or lasts.slots == clock.longest_outage { "" } else { "about " }
  match cover {
    :enough | :too_little => "{about}{endurance(lasts)}"
    :short_from(miss) =>
      "{about}{time(lasts)}, but short from {moment(outage, miss.at)} ({shortage(miss.reason)})"
    :this_outage => "this outage"
  }
}

// The board looks only a week ahead, so a change across that line is known only in part.
pub fn gain(demotion: Demotion) -> Text {
  (gain, week) = (demotion.gain(), clock.longest_outage)
  if gain == 0 {
    if demotion.before.is_crowded and not demotion.after.is_crowded { return "makes room" }
    return if demotion.before.slots == week { "no change" } else { "under ½ h" }
  }

  amount = if gain > 0 { "+{hours(gain)}" } else { "−{hours(-gain)}" }
  if demotion.before.slots == week or demotion.after.slots == week {
    "{amount} or more"
  } else {
    amount
  }
}

// A column, with those to its left.
pub table carried(through: Priority) -> Str {
  :essential       => "Essential alone"
  :important       => "Essential and Important"
  :comfort or :off => "All three columns"
}

pub fn draw(load: Load) -> Text {
  power(load.watts) + if load.kick() > 0 { ", surge {power(load.surge)}" } else { "" }
}

// What the switching list calls each load, by its id. Loads that share a name are told apart, since
// starting the wrong one could overload the supply. So is one that's named like the charger.
pub fn load_names(estate: Estate) -> Map<Int, Text> {
  var uses = Map<Text, Int>(), names = Map<Int, Text>()
  for load in estate.loads { uses.get_or_insert(as_printed(load.name), 0) += 1 }
  if estate.supply.has_charger() {
    for name in ["charger", "the charger"] { uses.get_or_insert(as_printed(name), 0) += 1 }
  }

  for priority in Priority.all {
    for index, load in estate.column(priority) {
      is_shared = uses.get(as_printed(load.name)) != 1
      which = " (no. {index + 1} in {priority.label}: {draw(load)})"
      names[load.id] = load.name + if is_shared { which } else { "" }
    }
  }

  names
}

// Nobody would tell two loads apart by a space, a capital, or how an accent was typed.
fn as_printed(name: Str) -> Text {
  var ink = ""
  for char in name.chars {
    if not unicode.is_default_ignorable(char) { ink.add(unicode.trim("{char}")) }
  }

  unicode.name_key(ink)
}

pub fn timing(load: Load) -> Text {
  match load.timing {
    :can_wait => "{hours(load.daily_slots)} a day, can wait"
    :from(_) if load.daily_slots == clock.slots_per_day => "All day"
    :from(start) =>
      "{time_of_day(start)} to {time_of_day(clock.time_after(start, load.daily_slots))}"
  }
}

pub table shortage(reason: Reason) -> Str {
  :no_energy   => "low energy"
  :no_room     => "over the rating"
  :quiet_hours => "quiet hours"
}

pub fn fate(track: Track) -> Text {
  if track.main_reason() is some(reason) {
    return "{hours(track.ran())} of {hours(track.wanted())}: {shortage(reason)}"
  }

  match (track.load.timing, track.ran()) {
    (:can_wait, 0) => "Waits for the grid"
    (:can_wait, slots) => "Gets {hours(slots)} in turns"
    (:from(_), 0) => "Not due in this outage"
    (:from(_), slots) => "Gets all {hours(slots)}"
  }
}

pub fn generator(generator: Generator) -> Text {
  if generator.rating == 0 { return "No generator" }
  (from, until) = (time_of_day(generator.quiet_from), time_of_day(generator.quiet_until))
  "{power(generator.rating)} generator"
    + if from == until { "" } else { ", quiet {from} to {until}" }
}

pub fn battery(battery: Battery) -> Text {
  if battery.rating == 0 { return "No battery" }
  "{energy(battery.capacity)} battery, {power(battery.rating)} inverter"
}

pub fn charger(watts: Int) -> Text {
  if watts == 0 { "no charger" } else { "{power(watts)} charger" }
}

expect [0, 999, 1000, 1050, 12_801].map(power) == ["0 W", "999 W", "1 kW", "1.05 kW", "12.801 kW"]
expect fuel(12_699) == "12.6 L" and energy(2_000_050) == "2,000 kWh"
expect [0, 1, 2, 21].map(hours) == ["0 h", "½ h", "1 h", "10½ h"]
expect time_of_day(0) == "00:00" and time_of_day(47) == "23:30"
