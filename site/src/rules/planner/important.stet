// Plans the Important column, for which the essentials' sources and charging may be rearranged.
import ../estate/estate { Estate }
import ../estate/load { Load }
import ../schedule/schedule { Schedule }
import ./column { Draft, lower_column }
import ./energy/forecast { Forecast, Proposal }
import ./lower { draft_with_charging, is_added, is_next, plan_lower_column, shortfalls }
import ./slot/rota { Miss, is_real }

// Whether a draft has the essentials in the same slots as before, whatever their sources, and
// otherwise just Important's loads and its true misses.
pub spec fn adds_important(before: Schedule, draft: Draft, estate: Estate) -> Bool {
  after = draft.schedule
  after.supply == before.supply
    and after.slots.size == before.slots.size
    and (every at, slot in before.slots {
      after.slots[at].column(:essential) == slot.column(:essential)
        and every load in after.slots[at].running {
          slot.running.has(load) or (estate.loads.has(load) and load.priority is :important)
        }
    })
    and every miss in draft.misses {
      is_real(miss, estate.loads, after) and miss.load.priority is :important
    }
}

// It's first drafted on the sources that the essentials have chosen. If it goes short, it's drafted
// again on sources that are chosen with its own loads in view.
pub fn plan_important(schedule: Schedule, estate: Estate) -> Draft {
  proved require is_next(:important, schedule)
  claim adds_important(schedule, result, estate)
  claim if estate.column(:important).is_empty() {
    is_added(schedule, result.schedule, result.misses, estate.loads, :important)
  }

  var best = plan_lower_column(schedule, estate, :important, [])
  if best.misses.is_empty() { return best }

  forecast = Forecast(schedule, estate.column(:important), estate.outage.start)
  if draft_on(forecast.without_charging(schedule.supply), schedule, estate) is some(draft)
      and (puts_off_shortfall(draft, best) or gains_on(draft, best, estate)) {
    best = draft
  }

  if not best.misses.is_empty()
      and draft_on(forecast.with_charging(schedule.supply), schedule, estate) is some(draft)
      and gains_on(draft, best, estate)
      and not crowds_out(draft, best, estate) {
    best = draft
  }

  best
}

fn draft_on(proposal: Proposal?, take schedule: Schedule, estate: Estate) -> Draft? {
  proved require is_next(:important, schedule)
  claim if result is some(draft) { adds_important(old schedule, draft, estate) }

  Proposal { settings, until } = try proposal
  if not schedule.rearrange(settings) { return none }
  column = lower_column(estate, :important, schedule, [])
  draft_with_charging(schedule, column, :prearranged(until), column.none_busy())
}

// The first slot in which a load goes short, or else the end of the outage.
fn lasts(draft: Draft) -> Size { draft.misses.first()?.at else draft.schedule.slots.size }

// Whether a draft goes short later than another. That's no gain by itself if the other first goes
// short for quiet hours, since it may have the energy for all the rest.
fn puts_off_shortfall(draft: Draft, other: Draft) -> Bool {
  lasts(draft) > lasts(other) and other.misses.first()?.reason != :quiet_hours
}

// Whether a draft goes short no sooner than another, and by less or later, with no higher card
// paying for a lower one.
fn gains_on(draft: Draft, other: Draft, estate: Estate) -> Bool {
  lasts(draft) >= lasts(other)
    and (draft.misses.size, -lasts(draft)) < (other.misses.size, -lasts(other))
    and shortfalls(draft, estate, :important) <= shortfalls(other, estate, :important)
}

// Whether a load gets fewer hours in a draft than in another, and the charger has taken its room.
fn crowds_out(draft: Draft, other: Draft, estate: Estate) -> Bool {
  estate.column(:important).any(load => {
    (mine, theirs) = (misses_of(draft, load), misses_of(other, load))
    mine.size > theirs.size
      and mine.count(it => it.reason is :no_room) > theirs.count(it => it.reason is :no_room)
  })
}

fn misses_of(draft: Draft, load: Load) -> List<Miss> {
  draft.misses.filter(miss => miss.load.id == load.id)
}
