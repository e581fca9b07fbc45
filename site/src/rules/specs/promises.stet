// What a whole plan promises, and how it compares with the plan for other equipment. Only claims
// use this file.
import ../estate/estate { Estate, ids_are_distinct }
import ../estate/load { Load }
import ../planner/essentials { plan_essentials, quiet_hours_never_cost }
import ../planner/plan { Plan, plan_for }
import ../planner/slot/rota { Miss, Reason, is_real }
import ../reports/noise { noisy_slots }
import ../schedule/schedule { Schedule }

// Whether what runs is the board's own loads, just as they were entered, and so is what's reported.
pub spec fn is_of(plan: Plan, estate: Estate) -> Bool {
  plan.outage == estate.outage
    and plan.schedule.supply == estate.supply
    and plan.schedule.slots.size == estate.outage.length
    and (every slot in plan.schedule.slots {
      slot.column(:off).is_empty() and every load in slot.running { estate.loads.has(load) }
    })
    and every miss in plan.misses { is_real(miss, estate.loads, plan.schedule) }
}

// Whether a plan gives the essentials just the loads, the charging and the shortfalls that one for
// them alone does, apart from charging that Important may have moved. If they run out, nothing else
// runs.
pub spec fn spares(plan: Plan, alone: Plan, estate: Estate) -> Bool {
  opaque

  plan.schedule.slots.size == alone.schedule.slots.size
    and (every at, slot in plan.schedule.slots {
      theirs = alone.schedule.slots[at]
      slot.column(:essential) == theirs.column(:essential)
        and (not estate.column(:important).is_empty()
          or (slot.charging == :essential) == (theirs.charging == :essential))
    })
    and plan.essential_misses() == alone.misses
    and (every reason: Reason {
      plan.first_essential_miss(reason) == alone.first_essential_miss(reason)
    })
    and (alone.first_essential_miss(:no_energy) is none
      or plan.schedule.slots == alone.schedule.slots)
}

// Whether no Comfort load runs while an Important one that takes no more is off for low energy.
pub spec fn puts_important_first(schedule: Schedule, misses: [Miss]) -> Bool {
  every miss in misses {
    if miss.load.priority is :important and miss.reason is :no_energy {
      miss.at < schedule.slots.size and every load in schedule.slots[miss.at].running {
        load.priority is not :comfort
          or load.watts < miss.load.watts
          or load.surge < miss.load.surge
      }
    }
  }
}

pub spec fn has_no_charging(plan: Plan) -> Bool {
  every slot in plan.schedule.slots { slot.charging is none }
}

// Quiet hours never cost the essentials anything.
pub proof fn quiet_hours_give_way(estate: Estate) {
  spec loud = estate.without_quiet_hours()
  claim if plan_for(estate) returns plan and plan_for(loud) returns other {
    is_no_worse_than(plan, other)
  }

  ids_are_distinct(estate)
  essentials = estate.column(:essential)
  prove loud.column(:essential) == essentials
  if plan_for(estate) returns plan and plan_for(loud) returns other {
    quiet_hours_never_cost(estate.supply, estate.outage, essentials)
    hardship_decides(plan, other, essentials)
  }
}

// Nor does a charger, and if it gains them nothing, it makes the quiet hours no noisier. It stays
// off unless something needs it.
pub proof fn charger_does_no_harm(estate: Estate) {
  spec bare = estate.without_charger()
  claim if plan_for(estate) returns plan and plan_for(bare) returns plain {
    is_no_worse_than(plan, plain)
      and (plan.hardship() < plain.hardship() or noisy_slots(plan).size <= noisy_slots(plain).size)
      and if plain.misses.is_empty() and noisy_slots(plain).is_empty() {
        plan.schedule.slots == plain.schedule.slots
          and plan.misses.is_empty()
          and has_no_charging(plan)
      }
  }

  ids_are_distinct(estate)
  essentials = estate.column(:essential)
  prove bare.column(:essential) == essentials
  if plan_for(estate) returns plan and plan_for(bare) returns plain {
    prove bare.supply.without_charger() == bare.supply
    prove plain.hardship() == plan_essentials(bare.supply, estate.outage, essentials).hardship()
    prove plan.hardship() <= plain.hardship()
    hardship_decides(plan, plain, essentials)
  }
}

// The essentials last at least as long, and if no longer, they're crowded out no more often.
spec fn is_no_worse_than(plan: Plan, other: Plan) -> Bool {
  (stop, other_stop) =
    (plan.first_essential_miss(:no_energy), other.first_essential_miss(:no_energy))
  crowded = plan.essential_misses().count(miss => miss.reason is :no_room)
  (if other.essential_misses().is_empty() { plan.essential_misses().is_empty() })
    and (if stop is some(mine) { other_stop is some(theirs) and theirs.at <= mine.at })
    and (stop?.at != other_stop?.at
      or crowded <= other.essential_misses().count(miss => miss.reason is :no_room))
}

proof fn hardship_decides(plan: Plan, other: Plan, essentials: [Load]) {
  require plan.outage == other.outage and plan.hardship() <= other.hardship()
  require plan.story().is_true(essentials, plan.outage.length)
  require other.story().is_true(essentials, plan.outage.length)
  claim is_no_worse_than(plan, other)
}
