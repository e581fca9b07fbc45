// What a load is owed. Only claims use this file, which says it apart from how the planner counts.
import ../estate/clock { TimeOfDay }
import ../estate/load { Load }
import ../estate/supply { Generator }

// A round is twelve hours, counted from when the grid fails.
pub spec fn round_start(at: Int) -> Int { at - at % 24 }
pub spec fn round_end(at: Int) -> Int { round_start(at) + 24 }

// A load that can wait is owed half of its daily hours in each round, and any odd half hour first.
pub spec fn share(load: Load, at: Int) -> Int {
  (load.daily_slots + if at % 48 < 24 { 1 } else { 0 }) / 2
}

pub spec fn is_quiet(generator: Generator, start: TimeOfDay, at: Int) -> Bool {
  if generator.rating == 0 { return false }
  (from, until, time) = (generator.quiet_from, generator.quiet_until, (start + at) % 48)
  if from <= until { from <= time < until } else { from <= time or time < until }
}

// The slots from this one to the end of its round that aren't in quiet hours.
pub spec fn loud_slots(generator: Generator, start: TimeOfDay, at: Int) -> Int {
  range_list(0, round_end(at) - at).count(ahead => not is_quiet(generator, start, at + ahead))
}
