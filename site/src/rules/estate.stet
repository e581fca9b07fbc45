// All that the caretaker has entered.
import json { Json }
import ./clock { OutageLength, TimeOfDay }
import ./load { Load, Priority }
import ./supply { Supply }

pub data Outage { start: TimeOfDay, length: OutageLength }

// Within each column, `loads` is in order from the top.
pub data Estate { name: Text, supply: Supply, outage: Outage, loads: List<Load> }
  where has_unique_ids(loads)

pub Outage is Json
pub Estate is Json

fn has_unique_ids(loads: [Load]) -> Bool {
  loads.all(load => loads.count(other => other.id == load.id) == 1)
}

pub fn Estate.column(self, priority: Priority) -> List<Load> {
  @loads.filter(load => load.priority == priority)
}
