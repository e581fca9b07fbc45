// How the tank and the battery run down, and how much of each is being held for the essentials.
import ./load { total_watts }
import ./plan { Plan }
import ./schedule { Schedule, Slot, drawn_by, energy_used }
import ./supply { Source, Supply }

pub data Level { left: Int, reserved: Int }

spec fn is_true_level(level: Level, schedule: Schedule, source: Source, at: Int) -> Bool {
  used = energy_used(schedule.slots[..at], schedule.supply, source)
  level.left == schedule.supply.stock(source) - used and 0 <= level.reserved <= level.left
}

// A source's level as each slot begins, and then as the outage ends.
pub fn levels(plan: Plan, source: Source) -> List<Level> {
  spec schedule = plan.schedule
  claim result.size == schedule.slots.size + 1

  // The second rule of the board, as the gauges show it: the level never dips into the reserve.
  claim every at, level in result { is_true_level(level, schedule, source, at) }

  // This works back from the end, where only the spare energy is left and nothing is reserved.
  (supply, slots) = (plan.schedule.supply, plan.schedule.slots)
  is_all_reserved = plan.first_essential_miss(:no_energy) is not none
  var left = plan.schedule.spare(source)
  var reserved = if is_all_reserved { left } else { 0 }
  var list = List.filled(slots.size + 1, Level { left, reserved })
  for at in reverse 0..slots.size {
    invariant list.size == slots.size + 1 and list[at] == Level { left, reserved }
    invariant every done in at..list.size { is_true_level(list[done], schedule, source, done) }

    left += slots[at].cost(supply, source)
    reserved += essentials_cost(slots[at], supply, source)
    list[at] = Level { left, reserved }
  }

  list
}

// What a slot would take from a source if only its essentials ran.
fn essentials_cost(slot: Slot, supply: Supply, source: Source) -> Int {
  claim 0 <= result <= drawn_by(slot, supply, source)

  if source == slot.source { supply.cost(source, total_watts(slot.column(:essential))) } else { 0 }
}
