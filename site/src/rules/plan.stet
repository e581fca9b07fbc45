// Plays out the chosen outage. Each column is planned for the whole of it before the next column
// gets anything, so the essentials have their last hour's energy before a fan has its first.
import ./clock { TimeOfDay }
import ./estate { Estate, Outage }
import ./load { Load, Priority }
import ./rota { Miss, Reason, Rota, only_adds }
import ./schedule { Schedule }
import ./supply { Supply }
import ./turns { Tick }

pub data Plan { outage: Outage, schedule: Schedule, misses: List<Miss> }

pub fn plan_for(estate: Estate) -> Plan {
  spec alone = plan_essentials(estate.supply, estate.outage, estate.column(:essential))
  claim result.outage == estate.outage and result.schedule.supply == estate.supply
  claim result.schedule.slots.size == estate.outage.length

  // The second rule of the board. Whatever is in the lower columns, the essentials run just as they
  // would if they were alone on the estate, and a schedule never spends more than there is.
  claim every at, slot in result.schedule.slots {
    slot.column(:essential) == alone.schedule.slots[at].column(:essential)
  }

  claim if alone.first_essential_miss(:no_energy) is not none { result.schedule == alone.schedule }
  claim every slot in result.schedule.slots { slot.column(:off).is_empty() }

  var plan = plan_essentials(estate.supply, estate.outage, estate.column(:essential))
  if plan.first_essential_miss(:no_energy) is none {
    plan_lower_columns(edit plan.schedule, edit plan.misses, estate)
  } else {
    // Even the dregs are the essentials' now, so the rest fare as if there were no energy at all.
    var nothing = Schedule(estate.supply.emptied(), estate.outage.length)
    plan_lower_columns(edit nothing, edit plan.misses, estate)
  }

  plan
}

fn plan_essentials(supply: Supply, outage: Outage, essentials: [Load]) -> Plan {
  claim result.outage == outage and result.schedule.supply == supply
  claim result.schedule.slots.size == outage.length
  claim every slot in result.schedule.slots {
    every priority: Priority { priority is :essential or slot.column(priority).is_empty() }
  }

  var schedule = Schedule(supply, outage.length)
  misses = plan_column(edit schedule, essentials, :essential, outage.start)
  Plan { outage, schedule, misses }
}

fn plan_lower_columns(edit schedule: Schedule, edit misses: List<Miss>, estate: Estate) {
  misses.append(plan_column(edit schedule, estate.loads, :important, estate.outage.start))
  misses.append(plan_column(edit schedule, estate.loads, :comfort, estate.outage.start))
}

fn plan_column(
  edit schedule: Schedule,
  loads: [Load],
  priority: Priority,
  start: TimeOfDay,
) -> List<Miss> {
  claim only_adds(old schedule, schedule, priority)

  var rota = Rota(loads, priority)
  for at in 0..schedule.slots.size {
    invariant rota.priority == priority and only_adds(old schedule, schedule, priority)

    rota.step(edit schedule, Tick(at, start, schedule.supply.generator))
  }

  rota.misses
}

// The earliest time that an essential goes without power for this reason.
pub fn Plan.first_essential_miss(self, reason: Reason) -> Miss? {
  spec such = @misses.filter(miss => miss.load.priority is :essential and miss.reason == reason)
  claim (result is none) == such.is_empty()
  claim if result is some(first) {
    such.has(first) and every miss in such { first.at <= miss.at }
  }

  @misses
    .filter(miss => miss.load.priority is :essential and miss.reason == reason)
    .min_by(miss => miss.at)
}
