// How long the fuel and the battery would last, and what each demotion would add.
import ./clock { longest_outage }
import ./estate { Estate, ids_are_distinct }
import ./load { Load, Priority, demoted }
import ./rota { Rota }
import ./schedule { Schedule }
import ./turns { Tick }

// For how many slots a column and those to its left could all run, with nothing held back. They're
// planned as if they were all essential, so for the essentials this is just when the plan has them
// run out. It looks no further than the longest outage.
pub fn endurance(estate: Estate, through: Priority) -> Size {
  proof ids_are_distinct(estate)
  carried = estate.loads.filter(load => Int(load.priority) <= Int(through))
  promoted =
    carried.sorted_by(load => Int(load.priority)).map(load => Load { ..load, priority: :essential })

  var schedule = Schedule(estate.supply, longest_outage), rota = Rota(promoted, :essential)
  for at in 0..longest_outage {
    invariant rota.priority is :essential and schedule.slots.size == longest_outage
    invariant every later in at..longest_outage { schedule.slots[later].running.is_empty() }

    invariant every miss in rota.misses { miss.at < at }

    known = rota.misses.size
    rota.step(edit schedule, Tick(at, estate.outage.start, estate.supply.generator))
    if rota.misses[known..].any(miss => miss.reason is :no_energy) { return at }
  }

  longest_outage
}

// `before` and `after` are the endurance of the column that the load would leave.
pub data Demotion { load: Load, to: Priority, before: Size, after: Size }

// It can be negative, if the load has been crowding out a hungrier one.
pub fn Demotion.gain(self) -> Int { @after - @before }

// What moving each of a column's loads one column to the right would do.
pub fn demotions_from(estate: Estate, priority: Priority) -> List<Demotion> {
  to = demoted(priority) else return []
  before = endurance(estate, priority)
  estate.column(priority).map(load => {
    var changed = estate
    changed.move(load.id, to, none)
    Demotion { load, to, before, after: endurance(changed, priority) }
  })
}
