// Drafts one column, a slot at a time, from what the columns to its left have spared.
import ../estate/clock { TimeOfDay }
import ../estate/load { Load, Priority, has_distinct_ids }
import ../schedule/schedule { Schedule }
import ../specs/story { charging_keeps_track, is_on_track, stays_on_track, story_of }
import ./energy/charging { charge_ahead }
import ./slot/rota { Miss, Rota, is_ready_for, is_real, only_adds }
import ./slot/turns { Tick, is_barred }
import ./tactic { Tactic }

// Whether no load runs in a slot where a starved one bars it.
pub spec fn yields_to(starved: [List<Load>], schedule: Schedule) -> Bool {
  every at, slot in schedule.slots {
    at >= starved.size or every load in slot.running { not is_barred(load, starved[at]) }
  }
}

// How much of the outage is planned. The second ends with the first slot in which a load lacks
// energy.
pub type Extent = whole_outage | until_first_lack

// `first_lack` is the first slot in which one of the column's loads lacks energy.
pub data Draft { schedule: Schedule, misses: List<Miss>, first_lack: Size? }

// How many slots a draft has planned.
pub spec fn Draft.planned(self, extent: Extent) -> Int {
  if extent is :until_first_lack and @first_lack is some(at) {
    at + 1
  } else {
    @schedule.slots.size
  }
}

pub spec fn is_first_lack(first: Size?, misses: [Miss]) -> Bool {
  (every miss in misses {
    miss.reason is not :no_energy or (first is some(at) and at <= miss.at)
  })
    and if first is some(at) {
      any miss in misses { miss.reason is :no_energy and miss.at == at }
    }
}

pub fn plan_column(
  take schedule: Schedule,
  loads: [Load],
  priority: Priority,
  start: TimeOfDay,
  edit tactic: Tactic,
  extent: Extent = :whole_outage,
) -> Draft {
  proved require has_distinct_ids(loads) and priority is not :off and tactic.priority == priority
  proved require priority is not :essential
    or every slot in schedule.slots { slot.charging is none }
  proved require every slot in schedule.slots { is_ready_for(slot, priority) }
  claim only_adds(old schedule, result.schedule, loads, priority) and tactic.priority == priority
  claim tactic.starved == old tactic.starved and yields_to(tactic.starved, result.schedule)
  claim every at, slot in old schedule.slots {
    priority is :essential
      or result.schedule.slots[at].column(:essential) == slot.column(:essential)
  }

  claim every miss in result.misses {
    is_real(miss, loads, result.schedule) and miss.load.priority == priority
  }

  claim is_first_lack(result.first_lack, result.misses)
  claim if priority is :essential {
    essentials = loads.filter(load => load.priority == priority)
    story_of(result.schedule, start, result.misses).is_true(essentials, result.planned(extent))
  }

  var rota = Rota(loads, priority), first_lack: Size? = none
  for at in 0..schedule.slots.size {
    invariant rota.priority == priority and only_adds(old schedule, schedule, loads, priority)
    invariant tactic.priority == priority and tactic.starved == old tactic.starved
    invariant yields_to(tactic.starved, schedule)
    invariant rota.loads() == loads.filter(load => load.priority == priority)
    invariant every later in at..schedule.slots.size {
      schedule.slots[later].running == (old schedule).slots[later].running
    }

    invariant every miss in rota.misses { miss.at < at and is_real(miss, rota.loads(), schedule) }
    invariant if priority is :essential { is_on_track(rota, schedule, start, at) }
    invariant is_first_lack(first_lack, rota.misses)
    invariant extent is :whole_outage or first_lack is none

    tick = Tick { ..Tick(at, start, schedule.supply.generator), starved: tactic.starved[at] }
    spec uncharged = schedule
    charge_ahead(edit schedule, edit tactic, tick, rota.demands)
    prove if priority is :essential { is_on_track(rota, schedule, start, at) } by {
      charging_keeps_track(rota, uncharged, schedule, start, at)
    }

    spec earlier_rota = rota
    spec earlier_schedule = schedule
    known = rota.misses.size
    rota.step(edit schedule, tick, leeway: tactic.leeway_at(at, first_lack is not none))
    prove if priority is :essential { is_on_track(rota, schedule, start, at + 1) } by {
      stays_on_track(earlier_rota, earlier_schedule, rota, schedule, tick, start)
    }

    if first_lack is none and rota.misses[known..].any(miss => miss.reason is :no_energy) {
      first_lack = at
      if extent is :until_first_lack { break }
    }
  }

  Draft { schedule, misses: rota.misses, first_lack }
}
