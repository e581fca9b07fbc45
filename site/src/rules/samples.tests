// Short ways to write the values that the rules' tests need.
import ./load { DailySlots, Load, Priority, Timing, Watts }

// Unless it's told otherwise, this is an essential with no surge that runs all day.
pub fn a_load(
  id: Int,
  watts: Watts,
  surge: Watts? = none,
  priority: Priority = :essential,
  daily_slots: DailySlots = 48,
  timing: Timing = :from(0),
) -> Load {
  Load {
    id,
    name: "Load {id}",
    kind: :other,
    priority,
    watts,
    surge: surge else watts,
    daily_slots,
    timing,
  }
}

pub fn ids(loads: [Load]) -> List<Int> { loads.map(load => load.id) }
