// Chooses among the drafts of Important or Comfort, on the sources that the columns to its left
// have chosen.
import ../estate/clock
import ../estate/estate { Estate }
import ../estate/load { Load, Priority }
import ../schedule/schedule { Schedule }
import ./column { Column, Draft, draft_column, lower_column }
import ./energy/charging { spare_the_generator }
import ./slot/rota { Miss, is_ready_for, is_real, only_adds }
import ./slot/turns { is_barred }
import ./tactic { Tactic, charging_tactics }

pub spec fn is_next(priority: Priority, schedule: Schedule) -> Bool {
  priority is :important | :comfort
    and every slot in schedule.slots { is_ready_for(slot, priority) }
}

// Whether a lower column has been added to a schedule, and has truly missed these slots.
pub spec fn is_added(
  before: Schedule,
  after: Schedule,
  misses: [Miss],
  loads: [Load],
  priority: Priority,
) -> Bool {
  only_adds(before, after, loads, priority)
    and (every at, slot in before.slots {
      after.slots[at].column(:essential) == slot.column(:essential)
    })
    and every miss in misses {
      is_real(miss, loads, after) and miss.load.priority == priority
    }
}

// A lower column is drafted with no charging of its own, and then with more and more thrift. It
// takes the draft that leaves it least short, and of those, the one with the fewest changeovers.
// `higher` has the misses of Important, if that has been planned.
pub fn plan_lower_column(
  schedule: Schedule,
  estate: Estate,
  priority: Priority,
  higher: [Miss],
) -> Draft {
  proved require is_next(priority, schedule)
  claim is_added(schedule, result.schedule, result.misses, estate.loads, priority)
  claim every miss in higher {
    miss.reason is not :no_energy
      or miss.at >= schedule.slots.size
      or every load in result.schedule.slots[miss.at].running { not is_barred(load, [miss.load]) }
  }

  column = lower_column(estate, priority, schedule, higher)
  plain = draft_lower(schedule, column, :plain, column.none_busy())
  if not schedule.supply.can_charge() { return plain }

  // If the estate is already going back and forth, charging may be what keeps that down.
  is_cycling = schedule.slots.any(slot => slot.charging is not none)

  // Each draft keeps the charger out of the slots that the earlier ones found busy.
  var best = plain, is_busy = plain.is_busy
  for tactic in charging_tactics(estate.outage) {
    if best.misses.is_empty() and not is_cycling { break }
    draft = draft_with_charging(schedule, column, tactic, is_busy) else continue
    is_busy = draft.is_busy
    is_useful = is_cycling or draft.misses.size < plain.misses.size
    is_fair = shortfalls(draft, estate, priority) <= shortfalls(plain, estate, priority)
    if is_useful and is_fair and faults(draft, plain) < faults(best, plain) { best = draft }
  }

  best
}

// Some of the charging is booked in slots that the column hasn't come to yet. If its own loads turn
// out to need that room, it's drafted again with those slots kept clear. Each try marks another.
pub fn draft_with_charging(
  left: Schedule,
  column: Column,
  tactic: Tactic,
  known_busy: [Bool],
) -> Draft? {
  proved require column.priority is not :essential
    and column.fits(left)
    and tactic.suits(left.supply)
  claim if result is some(draft) {
    is_added(left, draft.schedule, draft.misses, column.loads, column.priority)
      and column.yields_in(draft.schedule)
  }

  var is_busy: List<Bool> = known_busy
  for _ in 0..=left.slots.size {
    draft = draft_lower(left, column, tactic, is_busy)
    if not takes_own_room(draft, column.priority) { return draft }
    is_busy = draft.is_busy
  }

  none
}

fn takes_own_room(draft: Draft, priority: Priority) -> Bool {
  for at, slot in draft.schedule.slots {
    if slot.charging == priority and draft.is_busy[at] { return true }
  }

  false
}

fn draft_lower(left: Schedule, column: Column, tactic: Tactic, known_busy: [Bool]) -> Draft {
  proved require column.priority is not :essential
    and column.fits(left)
    and tactic.suits(left.supply)
  claim is_added(left, result.schedule, result.misses, column.loads, column.priority)
  claim column.yields_in(result.schedule)

  var schedule = left
  if tactic is :thrifty(from) {
    spare_the_generator(edit schedule, column.bounds(known_busy), from)
  }

  var draft = draft_column(schedule, column, tactic, known_busy)
  draft.schedule.drop_needless_charging(column.priority)
  draft
}

// The slots that each load misses, from the top of the column. So the lesser of two lists is better
// for the highest card that they treat differently.
pub fn shortfalls(draft: Draft, estate: Estate, priority: Priority) -> List<Size> {
  estate.column(priority).map(load => draft.misses.count(miss => miss.load.id == load.id))
}

// The lesser is better. Every changeover blacks out the estate, so beyond four a day more than the
// plain draft has, each adds an hour to `slots_short`.
data Faults { slots_short: Int, changeovers: Size }
Faults is Ordered

fn faults(draft: Draft, plain: Draft) -> Faults {
  days = draft.schedule.slots.size.ceil_div(clock.slots_per_day)
  changeovers = draft.schedule.changeovers()
  excess = max(0, changeovers - plain.schedule.changeovers() - 4 * days)
  Faults { slots_short: draft.misses.size + excess * clock.slots_per_hour, changeovers }
}
