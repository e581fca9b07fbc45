// Plays out the chosen outage. Each column is planned for the whole of it before the next column
// gets anything, so the essentials have their last hour's energy before a fan has its first.
import ./clock { TimeOfDay, time_after }
import ./estate { Estate, Outage }
import ./load { Load, Priority }
import ./rota { Miss, Reason, Rota, is_accounted_for, only_adds }
import ./schedule { Schedule }
import ./supply { Supply }
import ./turns { Tick }

pub data Plan { outage: Outage, schedule: Schedule, misses: List<Miss> }

spec fn is_never_dropped_unsaid(load: Load, plan: Plan) -> Bool {
  every at in 0..plan.schedule.slots.size {
    if load.is_set_for(time_after(plan.outage.start, at)) {
      is_accounted_for(load, at, plan.schedule, plan.misses)
    }
  }
}

pub fn plan_for(estate: Estate) -> Plan {
  spec alone = plan_essentials(estate.supply, estate.outage, estate.column(:essential))
  claim result.outage == estate.outage and result.schedule.supply == estate.supply
  claim result.schedule.slots.size == estate.outage.length

  // The second rule of the board. Whatever is in the lower columns, the essentials run just as they
  // would if they were alone on the estate, and a schedule never spends more than there is.
  claim every at, slot in result.schedule.slots {
    slot.column(:essential) == alone.schedule.slots[at].column(:essential)
  }

  claim if alone.first_essential_miss(:no_energy) is not none { result.schedule == alone.schedule }
  claim every slot in result.schedule.slots { slot.column(:off).is_empty() }

  // The third rule. An essential never goes dark in its set hours without the plan saying so.
  claim every load in estate.column(:essential) { is_never_dropped_unsaid(load, result) }

  var plan = plan_essentials(estate.supply, estate.outage, estate.column(:essential))
  if plan.first_essential_miss(:no_energy) is none {
    plan_lower_columns(edit plan.schedule, edit plan.misses, estate)
  } else {
    // Even the dregs are the essentials' now, so the rest fare as if there were no energy at all.
    var nothing = Schedule(estate.supply.emptied(), estate.outage.length)
    plan_lower_columns(edit nothing, edit plan.misses, estate)
  }

  plan
}

fn plan_essentials(supply: Supply, outage: Outage, essentials: [Load]) -> Plan {
  claim result.outage == outage and result.schedule.supply == supply
  claim result.schedule.slots.size == outage.length
  claim every slot in result.schedule.slots {
    every priority: Priority { priority is :essential or slot.column(priority).is_empty() }
  }

  claim every load in essentials {
    if load.priority is :essential { is_never_dropped_unsaid(load, result) }
  }

  var schedule = Schedule(supply, outage.length)
  misses = plan_column(edit schedule, essentials, :essential, outage.start)
  Plan { outage, schedule, misses }
}

fn plan_lower_columns(edit schedule: Schedule, edit misses: List<Miss>, estate: Estate) {
  claim every miss in old misses { misses.has(miss) }
  claim every at, slot in old schedule.slots {
    every load in slot.running { schedule.slots[at].has(load.id) }
  }

  misses.append(plan_column(edit schedule, estate.loads, :important, estate.outage.start))
  misses.append(plan_column(edit schedule, estate.loads, :comfort, estate.outage.start))
}

fn plan_column(
  edit schedule: Schedule,
  loads: [Load],
  priority: Priority,
  start: TimeOfDay,
) -> List<Miss> {
  claim only_adds(old schedule, schedule, priority)
  claim every miss in result { miss.load.priority == priority }
  claim every load in loads {
    every at in 0..schedule.slots.size {
      if load.priority == priority and load.is_set_for(time_after(start, at)) {
        is_accounted_for(load, at, schedule, result)
      }
    }
  }

  var rota = Rota(loads, priority)
  for at in 0..schedule.slots.size {
    invariant rota.priority == priority and only_adds(old schedule, schedule, priority)

    invariant every load in rota.loads() {
      every done in 0..at {
        if load.is_set_for(time_after(start, done)) {
          is_accounted_for(load, done, schedule, rota.misses)
        }
      }
    }

    rota.step(edit schedule, Tick(at, start, schedule.supply.generator))
  }

  rota.misses
}

// The earliest time that an essential goes without power for this reason.
pub fn Plan.first_essential_miss(self, reason: Reason) -> Miss? {
  spec such = @misses.filter(miss => miss.load.priority is :essential and miss.reason == reason)
  claim (result is none) == such.is_empty()
  claim if result is some(first) {
    such.has(first) and every miss in such { first.at <= miss.at }
  }

  @misses
    .filter(miss => miss.load.priority is :essential and miss.reason == reason)
    .min_by(miss => miss.at)
}
