// Plans one column for the whole outage, from what the columns to its left have spared.
import ../estate/clock { TimeOfDay }
import ../estate/estate { Estate, ids_are_distinct }
import ../estate/load { Load, Priority, has_distinct_ids }
import ../schedule/schedule { Schedule }
import ../specs/story { charging_keeps_track, is_on_track, stays_on_track, story_of }
import ./energy/charging { charge_ahead, spare_the_generator }
import ./slot/rota { Miss, Rota, is_ready_for, is_real, only_adds }
import ./slot/turns { Tick, is_barred }
import ./tactic { Tactic, thrift_starts }

// Whether no load runs in a slot where a starved one bars it.
pub spec fn yields_to(starved: [List<Load>], schedule: Schedule) -> Bool {
  every at, slot in schedule.slots {
    at >= starved.size or every load in slot.running { not is_barred(load, starved[at]) }
  }
}

// How much of the outage is planned. The second ends with the first slot in which a load lacks
// energy.
pub type Extent = whole_outage | until_first_lack

// `first_lack` is the first slot in which one of the column's loads lacks energy.
pub data Draft { schedule: Schedule, misses: List<Miss>, first_lack: Size? }

// How many slots a draft has planned.
pub spec fn Draft.planned(self, extent: Extent) -> Int {
  if extent is :until_first_lack and @first_lack is some(at) {
    at + 1
  } else {
    @schedule.slots.size
  }
}

pub spec fn is_first_lack(first: Size?, misses: [Miss]) -> Bool {
  (every miss in misses {
    miss.reason is not :no_energy or (first is some(at) and at <= miss.at)
  })
    and if first is some(at) {
      any miss in misses { miss.reason is :no_energy and miss.at == at }
    }
}

pub fn plan_column(
  take schedule: Schedule,
  loads: [Load],
  priority: Priority,
  start: TimeOfDay,
  edit tactic: Tactic,
  extent: Extent = :whole_outage,
) -> Draft {
  proved require has_distinct_ids(loads) and priority is not :off and tactic.priority == priority
  proved require priority is not :essential
    or every slot in schedule.slots { slot.charging is none }
  proved require every slot in schedule.slots { is_ready_for(slot, priority) }
  claim only_adds(old schedule, result.schedule, loads, priority) and tactic.priority == priority
  claim tactic.starved == old tactic.starved and yields_to(tactic.starved, result.schedule)
  claim every at, slot in old schedule.slots {
    priority is :essential
      or result.schedule.slots[at].column(:essential) == slot.column(:essential)
  }

  claim every miss in result.misses {
    is_real(miss, loads, result.schedule) and miss.load.priority == priority
  }

  claim is_first_lack(result.first_lack, result.misses)
  claim if priority is :essential {
    essentials = loads.filter(load => load.priority == priority)
    story_of(result.schedule, start, result.misses).is_true(essentials, result.planned(extent))
  }

  var rota = Rota(loads, priority), first_lack: Size? = none
  for at in 0..schedule.slots.size {
    invariant rota.priority == priority and only_adds(old schedule, schedule, loads, priority)
    invariant tactic.priority == priority and tactic.starved == old tactic.starved
    invariant yields_to(tactic.starved, schedule)
    invariant rota.loads() == loads.filter(load => load.priority == priority)
    invariant every later in at..schedule.slots.size {
      schedule.slots[later].running == (old schedule).slots[later].running
    }

    invariant every miss in rota.misses { miss.at < at and is_real(miss, rota.loads(), schedule) }
    invariant if priority is :essential { is_on_track(rota, schedule, start, at) }
    invariant is_first_lack(first_lack, rota.misses)
    invariant extent is :whole_outage or first_lack is none

    tick = Tick { ..Tick(at, start, schedule.supply.generator), starved: tactic.starved[at] }
    spec uncharged = schedule
    charge_ahead(edit schedule, edit tactic, tick, rota.demands)
    prove if priority is :essential { is_on_track(rota, schedule, start, at) } by {
      charging_keeps_track(rota, uncharged, schedule, start, at)
    }

    spec earlier_rota = rota
    spec earlier_schedule = schedule
    known = rota.misses.size
    rota.step(edit schedule, tick, leeway: tactic.leeway_at(at))
    prove if priority is :essential { is_on_track(rota, schedule, start, at + 1) } by {
      stays_on_track(earlier_rota, earlier_schedule, rota, schedule, tick, start)
    }

    if first_lack is none and rota.misses[known..].any(miss => miss.reason is :no_energy) {
      first_lack = at
      if extent is :until_first_lack { break }
    }
  }

  Draft { schedule, misses: rota.misses, first_lack }
}

pub spec fn is_next(priority: Priority, schedule: Schedule) -> Bool {
  priority is :important | :comfort
    and every slot in schedule.slots { is_ready_for(slot, priority) }
}

// Whether a lower column has been added to a schedule, and has truly missed these slots.
pub spec fn is_added(
  before: Schedule,
  after: Schedule,
  misses: [Miss],
  loads: [Load],
  priority: Priority,
) -> Bool {
  only_adds(before, after, loads, priority)
    and (every at, slot in before.slots {
      after.slots[at].column(:essential) == slot.column(:essential)
    })
    and every miss in misses {
      is_real(miss, loads, after) and miss.load.priority == priority
    }
}

// A lower column is drafted with no charging of its own, and then with more and more thrift. It
// takes the draft that leaves it least short, and of those, the one with the fewest changeovers.
// `higher` has the misses of Important, if that has been planned.
pub fn plan_lower_column(
  schedule: Schedule,
  estate: Estate,
  priority: Priority,
  higher: [Miss],
) -> Draft {
  proved require is_next(priority, schedule)
  claim is_added(schedule, result.schedule, result.misses, estate.loads, priority)
  claim every miss in higher {
    miss.reason is not :no_energy
      or miss.at >= schedule.slots.size
      or every load in result.schedule.slots[miss.at].running { not is_barred(load, [miss.load]) }
  }

  var tactic = Tactic(priority, schedule.supply.generator, estate.outage, 0)
  tactic.starve(higher)
  tactic.may_charge = false
  plain = draft_column(schedule, estate, edit tactic)
  var best = plain
  if schedule.supply.can_charge() {
    // If the estate is already going back and forth, charging may be what keeps that down.
    is_cycling = schedule.slots.any(slot => slot.charging is not none)
    for thrift_from in thrift_starts(estate.outage) {
      if best.misses.is_empty() and not is_cycling { break }
      (tactic.may_charge, tactic.thrift_from) = (true, thrift_from)
      draft = draft_with_charging(schedule, estate, edit tactic) else continue
      is_useful = is_cycling or draft.misses.size < plain.misses.size
      is_fair = draft.shortfalls(estate, priority) <= plain.shortfalls(estate, priority)
      if is_useful and is_fair and draft.faults(plain) < best.faults(plain) { best = draft }
    }
  }

  best
}

// Some of the charging is booked in slots that the column hasn't come to yet. If its own loads turn
// out to need that room, it's drafted again with those slots kept clear. Each try marks another.
pub fn draft_with_charging(schedule: Schedule, estate: Estate, edit tactic: Tactic) -> Draft? {
  proved require is_next(tactic.priority, schedule)
  claim tactic.priority == old tactic.priority and tactic.starved == old tactic.starved
  claim if result is some(draft) {
    is_added(schedule, draft.schedule, draft.misses, estate.loads, tactic.priority)
      and yields_to(tactic.starved, draft.schedule)
  }

  for _ in 0..=schedule.slots.size {
    draft = draft_column(schedule, estate, edit tactic)
    if not takes_own_room(draft.schedule, tactic) { return draft }
  }

  none
}

fn takes_own_room(schedule: Schedule, tactic: Tactic) -> Bool {
  for at, slot in schedule.slots {
    if slot.charging == tactic.priority and tactic.is_busy[at] { return true }
  }

  false
}

fn draft_column(left: Schedule, estate: Estate, edit tactic: Tactic) -> Draft {
  proved require is_next(tactic.priority, left)
  claim tactic.priority == old tactic.priority and tactic.starved == old tactic.starved
  claim is_added(left, result.schedule, result.misses, estate.loads, tactic.priority)
  claim yields_to(tactic.starved, result.schedule)

  priority = tactic.priority
  var schedule = left
  if tactic.may_charge { spare_the_generator(edit schedule, tactic) }
  var draft = plan_column(schedule, estate.loads, priority, estate.outage.start, edit tactic)
  draft.schedule.drop_needless_charging(priority)
  draft
}

// The slots that each load misses, from the top of the column. So the lesser of two lists is better
// for the highest card that they treat differently.
pub fn Draft.shortfalls(self, estate: Estate, priority: Priority) -> List<Size> {
  estate.column(priority).map(load => @misses.count(miss => miss.load.id == load.id))
}

// The lesser is better. Every changeover blacks out the estate, so beyond four a day more than the
// plain draft has, each counts as much as an hour that a load goes short.
fn Draft.faults(self, plain: Draft) -> (Int, Size) {
  days = @schedule.slots.size.ceil_div(clock.slots_per_day)
  excess = max(0, @schedule.changeovers() - plain.schedule.changeovers() - 4 * days)
  (@misses.size + excess * clock.slots_per_hour, @schedule.changeovers())
}
