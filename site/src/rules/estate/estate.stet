// All that the caretaker has entered.
import json { Json }
import ./clock { OutageLength, TimeOfDay }
import ./load { Load, Priority, has_distinct_ids }
import ./supply { Supply }

pub data Outage { start: TimeOfDay, length: OutageLength }

// The day on which the grid fails is day 1.
pub fn Outage.day_of(self, at: Size) -> Int { (@start + at) / clock.slots_per_day + 1 }

// Within each column, `loads` is in order from the top.
pub data Estate { name: Text, supply: Supply, outage: Outage, loads: List<Load> }
  where has_unique_ids(loads)

pub Outage is Json
pub Estate is Json

fn has_unique_ids(loads: [Load]) -> Bool {
  loads.all(load => loads.count(other => other.id == load.id) == 1)
}

pub proof fn ids_are_distinct(estate: Estate) { claim has_distinct_ids(estate.loads) }

pub fn Estate.column(self, priority: Priority) -> List<Load> {
  @loads.filter(load => load.priority == priority)
}

pub fn Estate.without_quiet_hours(self) -> Estate {
  Estate { ..self, supply: @supply.without_quiet_hours() }
}

pub fn Estate.without_charger(self) -> Estate {
  Estate { ..self, supply: @supply.without_charger() }
}

pub fn Estate.find(self, id: Int) -> Load? { @loads.first_where(load => load.id == id) }

// Puts a load in a column, just above another load or else at the foot.
pub fn Estate.move(edit self, id: Int, to: Priority, before: Int?) {
  // Dragging a card changes its column, and no figure that was entered.
  claim identical(self, Estate { ..old self, loads: @loads })
  claim every load in old @loads {
    @loads.has(if load.id == id { Load { ..load, priority: to } } else { load })
  }

  claim every load in @loads { (old @loads).any(earlier => earlier.id == load.id) }

  moved = @find(id) else return
  var loads = @loads.filter(load => load.id != id)
  place = loads.find_where(load => load.id == before) else loads.size
  loads.insert(place, Load { ..moved, priority: to })
  @loads = loads
}

pub fn Estate.unused_id(self) -> Int {
  var id = 1
  while @find(id) is not none { id += 1 }
  id
}

// Replaces the load that has this id. A new one, or one that has changed column, goes at the foot.
pub fn Estate.save(edit self, load: Load) {
  claim @loads.has(load)
  claim every other in old @loads { other.id == load.id or @loads.has(other) }

  if @loads.find_where(it => it.id == load.id and it.priority == load.priority) is some(place) {
    @loads[place] = load
  } else {
    @remove(load.id)
    @loads.push(load)
  }
}

pub fn Estate.remove(edit self, id: Int) { @loads.retain(load => load.id != id) }
