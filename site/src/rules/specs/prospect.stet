// What a slot could still do for a load that isn't in it. Only claims use this file. It says when a
// load may be left off, without looking at how the planner decides that.
import ../estate/load { Load, Priority }
import ../estate/supply { Source, Supply, energy_for }
import ../planner/slot/rota { Reason }
import ../schedule/schedule { Schedule, drawn_by, energy_used }
import ../schedule/starting { could_start, starts_safely }

// One slot, as a column finds it. `left` is what runs from the columns to its left, and `own` is
// what runs from the column itself. `charger` is the power that's been set aside for charging.
// `fuel` and `charge` are what no other slot has been promised.
pub spec data Prospect {
  supply: Supply,
  connected: Source?,
  left: [Load],
  own: [Load],
  charger: Int,
  fuel: Int,
  charge: Int,
}

pub spec fn prospect_of(schedule: Schedule, at: Int, priority: Priority) -> Prospect {
  require 0 <= at < schedule.slots.size

  slot = schedule.slots[at]
  Prospect {
    supply: schedule.supply,
    connected: slot.live_source(),
    left: slot.running.filter(load => Int(load.priority) < Int(priority)),
    own: slot.running.filter(load => load.priority == priority),
    charger: if slot.charging is none { 0 } else { schedule.supply.charger },
    fuel: unpromised(schedule, at, :generator),
    charge: unpromised(schedule, at, :battery),
  }
}

pub spec fn unpromised(schedule: Schedule, at: Int, source: Source) -> Int {
  require 0 <= at < schedule.slots.size

  // The battery has what's been stored by then, less what it must keep for later.
  if source is :battery {
    return schedule.bank.levels[at] - schedule.bank.needs[at + 1]
  }

  supply = schedule.supply
  elsewhere =
    energy_used(schedule.slots, supply, source) - drawn_by(schedule.slots[at], supply, source)
  supply.stock(source) - elsewhere
}

pub spec fn Prospect.energy(self, source: Source) -> Int {
  if source is :generator { @fuel } else { @charge }
}

// Whether a source could start the columns to the left, then this one and the load in any order,
// and then any charger.
pub spec fn Prospect.has_room(self, source: Source, load: Load) -> Bool {
  rating = @supply.rating(source)
  starts_safely(0, @left, rating)
    and could_start(@left.sum(other => other.watts), @own + [load], rating)
    and (@charger == 0 or (source is :generator and @watts_with(load) <= rating))
}

pub spec fn Prospect.watts_with(self, load: Load) -> Int {
  @left.sum(other => other.watts) + @own.sum(other => other.watts) + load.watts + @charger
}

pub spec fn Prospect.has_energy(self, source: Source, load: Load) -> Bool {
  energy_for(@supply, source, @watts_with(load)) <= @energy(source)
}

// Only an essential may start the generator in quiet hours.
pub spec fn Prospect.may_use(self, source: Source, load: Load, is_quiet: Bool) -> Bool {
  source is :battery or not is_quiet or load.priority is :essential or @connected == :generator
}

// Whether there's no source that could carry the load too, and may.
pub spec fn Prospect.is_closed_to(self, load: Load, is_quiet: Bool) -> Bool {
  every source: Source {
    not (@has_room(source, load) and @has_energy(source, load) and @may_use(source, load, is_quiet))
  }
}

// Whether a load really can't run, and for this reason.
pub spec fn Prospect.bears_out(self, reason: Reason, load: Load, is_quiet: Bool) -> Bool {
  @is_closed_to(load, is_quiet) and match reason {
    :no_room => not @has_room(:generator, load) and not @has_room(:battery, load)
    :no_energy => (@has_room(:generator, load) or @has_room(:battery, load))
      and not (@has_room(:generator, load) and @has_energy(:generator, load))
      and not (@has_room(:battery, load) and @has_energy(:battery, load))
    :quiet_hours => @has_room(:generator, load) and @has_energy(:generator, load)
  }
}

// Whether a load that wants the slot may be left to wait, with nothing reported. Outside quiet
// hours there must be no way to run it now. And some source must be able to start it and pay for a
// turn, which can't be the connected one if that's keeping it off only for lack of energy. Or else
// it must be waiting for the charger.
pub spec fn Prospect.promises_a_turn(self, load: Load, is_quiet: Bool) -> Bool {
  (is_quiet or @is_closed_to(load, is_quiet))
    and (@could_give_a_turn(:generator, load)
      or @could_give_a_turn(:battery, load)
      or relies_on_charger(load, @supply))
}

// Whether only the inverter can start an essential, and the battery could be charged for a turn of
// it.
pub spec fn relies_on_charger(load: Load, supply: Supply) -> Bool {
  load.priority is :essential
    and 0 < supply.charger <= supply.generator.rating
    and supply.generator.rating < load.surge <= supply.battery.rating
    and energy_for(supply, :battery, load.watts) <= supply.battery.capacity
}

pub spec fn Prospect.could_give_a_turn(self, source: Source, load: Load) -> Bool {
  load.surge <= @supply.rating(source)
    and energy_for(@supply, source, load.watts) <= @energy(source)
    and not (@connected == source and @has_room(source, load) and not @has_energy(source, load))
}
