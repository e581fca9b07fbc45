// How one draft of a column may use the charger and the two sources.
import ../estate/clock { time_after }
import ../estate/estate { Outage }
import ../estate/load { Load, Priority }
import ../estate/supply { Generator }
import ./slot/leeway { Leeway }
import ./slot/rota { Miss }

// `is_quiet` has an item for each slot. It stands even if the loads are planned with no quiet
// hours. So has `is_busy`, which marks where the column's own loads have been seen to need the
// charger's room, and so has `starved`, which lists the Important loads that are off for low
// energy. From the slot `thrift_from`, the battery carries light hours to save fuel. The slots
// before `settled_until` have been given their sources and charging already.
pub data Tactic {
  priority: Priority,
  is_quiet: List<Bool>,
  is_busy: List<Bool>,
  starved: List<List<Load>>,
  thrift_from: Size,
  may_charge: Bool = true,
  leeway: Leeway = :relieve,
  settled_until: Size = 0,
}

pub fn Tactic.new(
  priority: Priority,
  generator: Generator,
  outage: Outage,
  thrift_from: Size,
) -> Tactic {
  claim result.priority == priority

  is_quiet =
    List.filled_by(outage.length, at => generator.is_quiet_at(time_after(outage.start, at)))
  Tactic {
    priority,
    is_quiet,
    is_busy: List.filled(outage.length, false),
    starved: List.filled(outage.length, []),
    thrift_from,
  }
}

// Notes which of these misses are for low energy, slot by slot.
pub fn Tactic.starve(edit self, misses: [Miss]) {
  claim @priority == old @priority
  claim every miss in misses {
    miss.reason is not :no_energy or (miss.at < @starved.size and @starved[miss.at].has(miss.load))
  }

  for miss in misses {
    if miss.reason is :no_energy { @starved[miss.at].push(miss.load) }
  }
}

// Thrift costs changeovers, so it's tried for none of an outage, then for its last twelve hours,
// its last day and so on, and then for all of it.
pub fn thrift_starts(outage: Outage) -> List<Size> {
  spans = [0, 24, 48, 96, 192].filter(span => span < outage.length)
  spans.map(span => outage.length - span) + [0]
}

// Once the essentials have stopped, sharing out again would come too late.
pub fn Tactic.leeway_at(self, at: Size, has_lacked: Bool) -> Leeway {
  if at < @settled_until { :fixed } else if has_lacked { :relieve } else { @leeway }
}

// The fewest slots for which the generator is stopped to save fuel.
pub fn Tactic.shortest_rest(self) -> Int {
  if @priority is :essential { 2 } else { 4 }
}
