// How one draft of a column may use the charger.
import ./clock { time_after }
import ./estate { Outage }
import ./load { Priority }
import ./supply { Generator }

// `is_quiet` has an item for each slot. It stands even if the loads are planned with no quiet hours.
pub data Tactic { priority: Priority, is_quiet: List<Bool> }

pub fn Tactic.new(priority: Priority, generator: Generator, outage: Outage) -> Tactic {
  claim result.priority == priority

  is_quiet = List.filled_by(outage.length, at => generator.is_quiet_at(time_after(outage.start, at)))
  Tactic { priority, is_quiet }
}
