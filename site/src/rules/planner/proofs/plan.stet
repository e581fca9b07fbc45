// Shows that adding the lower columns to the essentials' plan keeps its promises.
part of plan

import ../../specs/story { charging_only_excuses_a_stop }
import ../essentials { is_plan_of }
import ../slot/rota { is_real }

// Whether a plan keeps every promise, given the plan for the essentials alone on the same
// equipment.
spec fn builds_on(plan: Plan, alone: Plan, estate: Estate) -> Bool {
  is_of(plan, estate)
    and spares(plan, alone, estate)
    and plan.hardship() == alone.hardship()
    and puts_important_first(plan.schedule, plan.misses)
    and plan.story().is_true(estate.column(:essential), estate.outage.length)
}

// Whether a schedule has gained just Important and Comfort loads, which truly have these misses.
spec fn adds_lower_columns(
  before: Schedule,
  after: Schedule,
  misses: [Miss],
  estate: Estate,
) -> Bool {
  after.supply == before.supply
    and after.slots.size == before.slots.size
    and (every at, slot in before.slots {
      after.slots[at].column(:essential) == slot.column(:essential)
        and (not estate.column(:important).is_empty()
          or (after.slots[at].charging == :essential) == (slot.charging == :essential))
        and every load in after.slots[at].running {
          slot.running.has(load)
            or (estate.loads.has(load) and load.priority is :important | :comfort)
        }
    })
    and (every miss in misses {
      is_real(miss, estate.loads, after) and miss.load.priority is :important | :comfort
    })
    and puts_important_first(after, misses)
}

proof fn lower_columns_keep_promises(
  alone: Plan,
  plan: Plan,
  lower_misses: [Miss],
  estate: Estate,
) {
  require is_plan_of(alone, estate.supply, estate.outage, estate.column(:essential))
  require plan.outage == alone.outage and plan.misses == alone.misses + lower_misses
  require if alone.first_essential_miss(:no_energy) is none {
    adds_lower_columns(alone.schedule, plan.schedule, lower_misses, estate)
  } else {
    plan.schedule == alone.schedule and every miss in lower_misses {
      estate.loads.has(miss.load)
        and miss.at < estate.outage.length
        and miss.load.priority is :important | :comfort
    }
  }

  claim builds_on(plan, alone, estate)

  prove every miss in alone.misses { miss.load.priority is :essential }
  prove lower_misses.filter(miss => miss.load.priority is :essential).is_empty()
  prove plan.essential_misses() == alone.misses and alone.essential_misses() == alone.misses

  essentials_run_alike(alone, plan)

  // This only makes the proof that nothing runs from Off quicker and steadier.
  prove every slot in plan.schedule.slots {
    every load in slot.running { load.priority is not :off }
  }

  prove every slot in plan.schedule.slots {
    every load in slot.running { estate.loads.has(load) }
  }

  prove every slot in plan.schedule.slots { slot.column(:off).is_empty() }
  prove every miss in plan.misses { is_real(miss, estate.loads, plan.schedule) }
  charging_only_excuses_a_stop(
    alone.story(),
    plan.story(),
    estate.column(:essential),
    estate.outage.length,
  )
}

// This only makes the proof that the essentials' story is kept quicker and steadier.
proof fn essentials_run_alike(alone: Plan, plan: Plan) {
  require plan.schedule.slots.size == alone.schedule.slots.size
  require every at, slot in alone.schedule.slots {
    plan.schedule.slots[at].column(:essential) == slot.column(:essential)
  }

  claim plan.story().running == alone.story().running
}
