// One thing on the estate that draws power.
import json { Json }
import ./clock { TimeOfDay }

// A megawatt is far beyond any estate's generator, and keeps every sum well inside an Int.
pub const max_watts = 1_000_000

pub type Watts = Int where 1 <= it <= max_watts
pub type DailySlots = Int where 1 <= it <= clock.slots_per_day

// The board's columns, from left to right.
pub table Priority | label: Str {
  essential        | "Essential"
  important        | "Important"
  comfort          | "Comfort"
  off              | "Off"
}

// The kind only chooses a load's picture, and has no effect on the plan.
pub type Kind = pump | lights | gate | homes | security | clinic | freezer | cooling | lift | other

// A load either runs for its daily hours from a set time, or takes them whenever there's room.
pub type Timing = from(TimeOfDay) | can_wait

// `surge` is all that the load draws as it starts, so it includes the running power.
pub data Load {
  key id: Int,
  name: Text,
  kind: Kind,
  priority: Priority,
  watts: Watts,
  surge: Watts,
  daily_slots: DailySlots,
  timing: Timing,
} where watts <= surge

pub Priority is Json
pub Kind is Json
pub Timing is Json
pub Load is Json

// The next column to the right.
pub table demoted(priority: Priority) -> Priority? {
  :essential => :important
  :important => :comfort
  :comfort   => :off
  :off       => none
}

// How far the load's start rises above its running power.
pub fn Load.kick(self) -> Int { @surge - @watts }

// Whether this time is in the load's set hours. A load that can wait has none.
pub fn Load.is_set_for(self, time: TimeOfDay) -> Bool {
  @timing is :from(start) and clock.is_within(time, start, @daily_slots)
}

pub fn total_watts(loads: [Load]) -> Int { loads.sum(load => load.watts) }
pub fn total_surge(loads: [Load]) -> Int { loads.sum(load => load.surge) }

pub spec fn has_no_repeats(loads: [Load]) -> Bool { loads.all_distinct(load => load) }
pub spec fn has_distinct_ids(loads: [Load]) -> Bool { loads.all_distinct(load => load.id) }
