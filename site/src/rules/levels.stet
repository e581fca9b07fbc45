// How the tank and the battery run down, and how much of each is being held for the essentials.
import ./load { total_watts }
import ./plan { Plan }
import ./schedule { Slot, drawn_by, energy_used }
import ./supply { Source, Supply, energy_for }

pub data Level { left: Int, reserved: Int }

spec fn drawn_by_essentials(slot: Slot, supply: Supply, source: Source) -> Int {
  watts = slot.running.filter(load => load.priority == :essential).sum(load => load.watts)
  if source == slot.source { energy_for(supply, source, watts) } else { 0 }
}

spec fn runs_out(plan: Plan) -> Bool {
  plan.misses.any(miss => miss.load.priority is :essential and miss.reason is :no_energy)
}

// The reserve is what the essentials have still to draw. If they run out, it takes in the dregs
// too.
spec fn is_true_level(level: Level, plan: Plan, source: Source, at: Int) -> Bool {
  (supply, slots) = (plan.schedule.supply, plan.schedule.slots)
  needed = slots[at..].sum(slot => drawn_by_essentials(slot, supply, source))
  dregs = supply.stock(source) - energy_used(slots, supply, source)
  level.left == supply.stock(source) - energy_used(slots[..at], supply, source)
    and level.reserved == needed + (if runs_out(plan) { dregs } else { 0 })
    and 0 <= level.reserved <= level.left
}

// A source's level as each slot begins, and then as the outage ends.
pub fn levels(plan: Plan, source: Source) -> List<Level> {
  spec schedule = plan.schedule
  claim result.size == schedule.slots.size + 1
  claim every at, level in result { is_true_level(level, plan, source, at) }

  // The second rule of the board, as the gauges show it: what the lower columns draw in a slot
  // comes out of what isn't reserved.
  claim every at, slot in schedule.slots {
    drawn_by(slot, schedule.supply, source) - drawn_by_essentials(slot, schedule.supply, source)
      <= result[at].left - result[at].reserved
  }

  // This works back from the end, where only the spare energy is left and nothing is reserved.
  (supply, slots) = (plan.schedule.supply, plan.schedule.slots)
  is_all_reserved = plan.first_essential_miss(:no_energy) is not none
  prove is_all_reserved == runs_out(plan)
  var left = plan.schedule.spare(source)
  var reserved = if is_all_reserved { left } else { 0 }
  var list = List.filled(slots.size + 1, Level { left, reserved })
  for at in reverse 0..slots.size {
    invariant list.size == slots.size + 1 and list[at] == Level { left, reserved }
    invariant every done in at..list.size { is_true_level(list[done], plan, source, done) }

    left += slots[at].cost(supply, source)
    reserved += essentials_cost(slots[at], supply, source)
    list[at] = Level { left, reserved }
  }

  list
}

// What a slot would take from a source if only its essentials ran.
fn essentials_cost(slot: Slot, supply: Supply, source: Source) -> Int {
  claim result == drawn_by_essentials(slot, supply, source)
  claim 0 <= result <= drawn_by(slot, supply, source)

  if source == slot.source { supply.cost(source, total_watts(slot.column(:essential))) } else { 0 }
}
