// Drafts one column, a slot at a time, from what the columns to its left have spared.
import ../estate/clock { TimeOfDay, time_after }
import ../estate/estate { Estate }
import ../estate/load { Load, Priority, has_distinct_ids }
import ../estate/supply { Generator }
import ../schedule/schedule { Schedule }
import ../specs/story { charging_keeps_track, is_on_track, stays_on_track, story_of }
import ./energy/chances { Bounds }
import ./energy/charging { charge_ahead, needs_the_room }
import ./slot/rota { Miss, Rota, is_ready_for, is_real, only_adds }
import ./slot/turns { Tick, is_barred, ticks_for }
import ./tactic { Tactic }

// What all the drafts of a column have in common. Any of `loads` that are in another column are
// passed over. Both of the other lists have an item for each slot.
pub data Column {
  priority: Priority,
  loads: List<Load>,
  start: TimeOfDay,
  ticks: List<Tick>,
  is_quiet_for_charger: List<Bool>,
}

// Whether a column can be drafted on this schedule.
pub spec fn Column.fits(self, schedule: Schedule) -> Bool {
  has_distinct_ids(@loads)
    and @priority is not :off
    and (every slot in schedule.slots { is_ready_for(slot, @priority) })
    and (@priority is not :essential or every slot in schedule.slots { slot.charging is none })
    and @ticks.size == schedule.slots.size
    and every at, tick in @ticks {
      tick.at == at and tick.is_of(@start, schedule.supply.generator)
    }
}

// The loads keep the schedule's quiet hours, and the charger keeps those of `for_charger`.
pub fn essential_column(
  essentials: [Load],
  start: TimeOfDay,
  empty: Schedule,
  for_charger: Generator,
) -> Column {
  proved require has_distinct_ids(essentials)
  proved require every slot in empty.slots { slot.live_source() is none }
  claim result.priority is :essential and result.loads == essentials and result.start == start
  claim result.fits(empty)

  length = empty.slots.size
  Column {
    priority: :essential,
    loads: essentials,
    start,
    ticks: ticks_for(length, start, empty.supply.generator),
    is_quiet_for_charger: List.filled_by(
      length,
      at => for_charger.is_quiet_at(time_after(start, at)),
    ),
  }
}

// `higher` has the misses of Important, if that has been planned.
pub fn lower_column(estate: Estate, priority: Priority, left: Schedule, higher: [Miss]) -> Column {
  proved require priority is :important | :comfort
  proved require every slot in left.slots { is_ready_for(slot, priority) }
  claim result.priority == priority and result.loads == estate.loads and result.fits(left)
  claim every miss in higher {
    miss.reason is not :no_energy
      or (miss.at < result.ticks.size and result.ticks[miss.at].starved.has(miss.load))
  }

  start = estate.outage.start
  var ticks = ticks_for(left.slots.size, start, left.supply.generator)
  for miss in higher {
    if miss.reason is :no_energy { ticks[miss.at].starved.push(miss.load) }
  }

  is_quiet_for_charger = ticks.map(tick => tick.is_quiet)
  Column { priority, loads: estate.loads, start, ticks, is_quiet_for_charger }
}

// Before a column's first draft, no slot is known to be busy.
pub fn Column.none_busy(self) -> List<Bool> { List.filled(@ticks.size, false) }

pub fn Column.bounds(self, is_busy: [Bool]) -> Bounds {
  Bounds { priority: @priority, is_quiet: @is_quiet_for_charger, is_busy }
}

// Whether no load runs in a slot where a starved one bars it.
pub spec fn Column.yields_in(self, schedule: Schedule) -> Bool {
  every at, slot in schedule.slots {
    at >= @ticks.size or every load in slot.running { not is_barred(load, @ticks[at].starved) }
  }
}

// How much of the outage is planned. The second ends with the first slot in which a load lacks
// energy.
pub type Extent = whole_outage | until_first_lack

// `first_lack` is the first slot in which one of the column's loads lacks energy. `is_busy` marks
// the slots in which they've been seen to need the charger's room, in this draft or an earlier one.
pub data Draft { schedule: Schedule, misses: List<Miss>, first_lack: Size?, is_busy: List<Bool> }

// How many slots a draft has planned.
pub spec fn Draft.planned(self, extent: Extent) -> Int {
  if extent is :until_first_lack and @first_lack is some(at) {
    at + 1
  } else {
    @schedule.slots.size
  }
}

pub spec fn is_first_lack(first: Size?, misses: [Miss]) -> Bool {
  (every miss in misses {
    miss.reason is not :no_energy or (first is some(at) and at <= miss.at)
  })
    and if first is some(at) {
      any miss in misses { miss.reason is :no_energy and miss.at == at }
    }
}

// Plans each slot in turn: first any charging for it, and then its loads.
pub fn draft_column(
  take schedule: Schedule,
  column: Column,
  tactic: Tactic,
  known_busy: [Bool],
  extent: Extent = :whole_outage,
) -> Draft {
  proved require column.fits(schedule) and tactic.suits(schedule.supply)
  claim only_adds(old schedule, result.schedule, column.loads, column.priority)
  claim column.yields_in(result.schedule)
  claim every at, slot in old schedule.slots {
    column.priority is :essential
      or result.schedule.slots[at].column(:essential) == slot.column(:essential)
  }

  claim every miss in result.misses {
    is_real(miss, column.loads, result.schedule) and miss.load.priority == column.priority
  }

  claim is_first_lack(result.first_lack, result.misses)
  claim if column.priority is :essential {
    essentials = column.loads.filter(load => load.priority == column.priority)
    story_of(result.schedule, column.start, result.misses)
      .is_true(essentials, result.planned(extent))
  }

  Column { priority, loads, start, ticks, .. } = column
  var rota = Rota(loads, priority), first_lack: Size? = none, is_busy: List<Bool> = known_busy
  for at, tick in ticks {
    invariant rota.priority == priority and only_adds(old schedule, schedule, loads, priority)
    invariant column.yields_in(schedule)
    invariant rota.loads() == loads.filter(load => load.priority == priority)
    invariant every later in at..schedule.slots.size {
      schedule.slots[later].running == (old schedule).slots[later].running
    }

    invariant every miss in rota.misses { miss.at < at and is_real(miss, rota.loads(), schedule) }
    invariant if priority is :essential { is_on_track(rota, schedule, start, at) }
    invariant is_first_lack(first_lack, rota.misses)
    invariant extent is :whole_outage or first_lack is none

    leeway = tactic.leeway_at(at, first_lack is not none)
    queue = turns.queue(rota.demands, tick)
    spec uncharged = schedule
    if leeway.allows_charging() and schedule.supply.can_charge() {
      if priority is not :essential and needs_the_room(schedule, tick, queue) { is_busy[at] = true }
      charge_ahead(edit schedule, column.bounds(is_busy), leeway, tick, queue)
    }

    prove if priority is :essential { is_on_track(rota, schedule, start, at) } by {
      charging_keeps_track(rota, uncharged, schedule, start, at)
    }

    spec earlier_rota = rota
    spec earlier_schedule = schedule
    known = rota.misses.size
    rota.step(edit schedule, tick, queue, leeway: leeway)
    prove if priority is :essential { is_on_track(rota, schedule, start, at + 1) } by {
      stays_on_track(earlier_rota, earlier_schedule, rota, schedule, tick, start)
    }

    if first_lack is none and rota.misses[known..].any(miss => miss.reason is :no_energy) {
      first_lack = at
      if extent is :until_first_lack { break }
    }
  }

  Draft { schedule, misses: rota.misses, first_lack, is_busy }
}
