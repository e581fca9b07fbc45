// How the tank and the battery run down, and how much of each is being held for the essentials.
import ../estate/supply { Source, Supply }
import ../planner/plan { Plan }
import ../schedule/schedule { Schedule, Slot, drawn_by, energy_used, stored_by }

pub data Level { left: Int, reserved: Int }

// The most that a source ever holds, which is the top of its chart and its gauge.
pub fn highest(levels: [Level]) -> Int { levels.map(level => level.left).max() else 0 }

// The fuel and the charge at one moment.
pub data Levels { fuel: Level, charge: Level }

// Whether a slot's charging is the essentials'. It is if it was planned for them, or if it puts
// back charge of theirs that a lower column has borrowed, so that they couldn't do without it.
spec fn charges_for_essentials(slot: Slot, now: Levels, next: Levels) -> Bool {
  slot.charging == :essential
    or (slot.charging is not none and now.charge.left < next.charge.reserved)
}

// A slot as it would be with only the essentials' loads, and only their charging.
spec fn essentials_in(slot: Slot, now: Levels, next: Levels) -> Slot {
  Slot {
    source: slot.source,
    running: slot.column(:essential),
    charging: if charges_for_essentials(slot, now, next) { slot.charging } else { none },
  }
}

spec fn runs_out(plan: Plan) -> Bool {
  plan.misses.any(miss => miss.load.priority is :essential and miss.reason is :no_energy)
}

// What's left follows all that a slot does. The reserves follow just the essentials' part, so that
// the battery's is the least that would do, given their own charging still to come.
spec fn follows(slot: Slot, supply: Supply, now: Levels, next: Levels) -> Bool {
  theirs = essentials_in(slot, now, next)
  flow = stored_by(slot, supply) - drawn_by(slot, supply, :battery)
  their_flow = stored_by(theirs, supply) - drawn_by(theirs, supply, :battery)
  next.fuel.left == now.fuel.left - drawn_by(slot, supply, :generator)
    and next.charge.left == min(supply.battery.capacity, now.charge.left + flow)
    and now.fuel.reserved == next.fuel.reserved + drawn_by(theirs, supply, :generator)
    and now.charge.reserved == max(0, next.charge.reserved - their_flow)
}

spec fn is_in_bounds(levels: Levels, supply: Supply) -> Bool {
  0 <= levels.fuel.reserved <= levels.fuel.left
    and 0 <= levels.charge.reserved <= levels.charge.left <= supply.battery.capacity
}

// The levels as each slot begins, and then as the outage ends.
pub fn levels(plan: Plan) -> List<Levels> {
  spec slots = plan.schedule.slots
  spec supply = plan.schedule.supply
  claim result.size == slots.size + 1
  claim result[0].fuel.left == supply.stock(:generator)
  claim result[0].charge.left == supply.stock(:battery)
  claim every at, slot in slots { follows(slot, supply, result[at], result[at + 1]) }

  // The harm: a source that the estate doesn't have is never shown to hold anything.
  claim every moment in result {
    (supply.generator.rating > 0 or moment.fuel == Level { left: 0, reserved: 0 })
      and (supply.battery.rating > 0 or moment.charge == Level { left: 0, reserved: 0 })
  }

  // Nothing is reserved at the end, unless the essentials run out, when even the dregs are.
  claim every level in [result[slots.size].fuel, result[slots.size].charge] {
    level.reserved == if runs_out(plan) { level.left } else { 0 }
  }

  // The battery is never below empty or above full, and nothing runs on charge that isn't stored
  // yet.
  claim every moment in result { is_in_bounds(moment, supply) }
  claim every at, slot in slots { drawn_by(slot, supply, :battery) <= result[at].charge.left }

  // The second rule of the board, as the gauges show it: what the lower columns draw in a slot
  // comes out of what isn't reserved.
  claim every at, slot in slots {
    (now, theirs) = (result[at], essentials_in(slot, result[at], result[at + 1]))
    every source: Source {
      level = if source is :generator { now.fuel } else { now.charge }
      drawn_by(slot, supply, source) - drawn_by(theirs, supply, source)
        <= level.left - level.reserved
    }
  }

  // This works back from the end, where only the spare energy is left.
  schedule = plan.schedule
  length = schedule.slots.size
  is_all_reserved = plan.first_essential_miss(:no_energy) is not none
  prove is_all_reserved == runs_out(plan)
  last = Levels {
    fuel: last_level(schedule.spare_fuel, is_all_reserved),
    charge: last_level(schedule.bank.levels[length], is_all_reserved),
  }

  var list = List.filled(length + 1, last)
  for at in reverse 0..length {
    invariant list.size == length + 1 and list[length] == last
    invariant list[at].fuel.left
      == schedule.spare_fuel + energy_used(slots[at..], supply, :generator)
    invariant every done in at..list.size {
      is_in_bounds(list[done], supply) and list[done].charge.left == schedule.bank.levels[done]
    }

    invariant every done in at..length { follows(slots[done], supply, list[done], list[done + 1]) }

    list[at] = levels_before(schedule, at, list[at + 1])
  }

  list
}

fn last_level(left: Int, is_all_reserved: Bool) -> Level {
  Level { left, reserved: if is_all_reserved { left } else { 0 } }
}

fn levels_before(schedule: Schedule, at: Size, next: Levels) -> Levels {
  proved require at < schedule.slots.size and is_in_bounds(next, schedule.supply)
  proved require next.charge.left == schedule.bank.levels[at + 1]
  claim follows(schedule.slots[at], schedule.supply, result, next)
  claim is_in_bounds(result, schedule.supply) and result.charge.left == schedule.bank.levels[at]

  (supply, slot, charge) = (schedule.supply, schedule.slots[at], schedule.bank.levels[at])
  is_theirs = slot.charging == :essential or charge < next.charge.reserved
  theirs = Slot {
    source: slot.source,
    running: slot.column(:essential),
    charging: if is_theirs { slot.charging } else { none },
  }

  (usage, their_usage) = (slot.usage(supply), theirs.usage(supply))
  Levels {
    fuel: Level {
      left: next.fuel.left + usage.fuel,
      reserved: next.fuel.reserved + their_usage.fuel,
    },
    charge: Level { left: charge, reserved: max(0, next.charge.reserved - their_usage.flow) },
  }
}
