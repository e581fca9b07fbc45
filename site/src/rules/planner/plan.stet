// Plays out the chosen outage. Each column is planned for the whole of it before the next column
// gets anything, so the essentials have their last hour's energy before a fan has its first.
//
// essentials.stet, important.stet and lower.stet each try several drafts of a column, and choose
// one. tactic.stet lists the kinds of draft, and column.stet makes one.
part proofs/plan

import ../estate/estate { Estate, Outage, ids_are_distinct }
import ../estate/supply { Supply }
import ../reports/noise { noisy_slots }
import ../schedule/schedule { Schedule }
import ../specs/promises { has_no_charging, is_of, puts_important_first, spares }
import ../specs/story { Story, other_equipment_excuses, story_of }
import ./essentials { plan_essentials }
import ./important { plan_important }
import ./lower { plan_lower_column }
import ./slot/rota { Miss, Reason, is_ready_for }

pub data Plan { outage: Outage, schedule: Schedule, misses: List<Miss> }

// With a charger, the board is planned with and without it, and it stays off unless it's needed.
pub fn plan_for(estate: Estate) -> Plan {
  spec essentials = estate.column(:essential)
  spec alone = plan_essentials(estate.supply, estate.outage, essentials)
  spec bare = plan_essentials(estate.supply.without_charger(), estate.outage, essentials)
  claim terminates
  claim is_of(result, estate)

  // The second rule of the board. Whatever is in the lower columns, the essentials run just as they
  // would if they were alone on the estate, and only Important may move their charging. Or else the
  // charger is left off altogether, where that serves them as well.
  claim spares(result, alone, estate) or (spares(result, bare, estate) and has_no_charging(result))
  claim result.hardship() == alone.hardship()

  // The third rule. An essential never goes short without the plan saying so, and truly why.
  claim result.story().is_true(essentials, estate.outage.length)

  // Comfort never has a half hour that would have done for Important.
  claim puts_important_first(result.schedule, result.misses)

  proof ids_are_distinct(estate)
  charged = plan_columns(estate)
  if not estate.supply.has_charger() { return charged }

  // A lower column can put a noisy slot on the battery, so only whole plans can be compared.
  plain = plan_columns(estate.without_charger())
  is_quieter = noisy_slots(plain).size < noisy_slots(charged).size
  if plain.is_untroubled() or (is_quieter and plain.hardship() == charged.hardship()) {
    plan = plain.with_charger_of(estate.supply)
    proof other_equipment_excuses(plain.story(), plan.story(), essentials, estate.outage.length)
    return plan
  }

  charged
}

// Plans the columns from the left, on just this equipment.
fn plan_columns(estate: Estate) -> Plan {
  spec alone = plan_essentials(estate.supply, estate.outage, estate.column(:essential))
  claim builds_on(result, alone, estate)

  proof ids_are_distinct(estate)
  var plan = plan_essentials(estate.supply, estate.outage, estate.column(:essential))
  lower_misses = if plan.first_essential_miss(:no_energy) is none {
    plan_lower_columns(edit plan.schedule, estate)
  } else {
    // Even the dregs are the essentials' now, so the rest fare as if there were no energy at all.
    var nothing = Schedule(estate.supply.emptied().without_charger(), estate.outage.length)
    plan_lower_columns(edit nothing, estate)
  }

  plan.misses.extend(lower_misses)
  proof lower_columns_keep_promises(alone, plan, lower_misses, estate)
  plan
}

fn plan_lower_columns(edit schedule: Schedule, estate: Estate) -> List<Miss> {
  proved require every slot in schedule.slots { is_ready_for(slot, :important) }
  claim adds_lower_columns(old schedule, schedule, result, estate)

  important = plan_important(schedule, estate)
  comfort = plan_lower_column(important.schedule, estate, :comfort, important.misses)
  schedule = comfort.schedule
  important.misses + comfort.misses
}

// How badly a plan serves the essentials: by how many slots they stop before the outage ends, and
// then how often one is left off for lack of room. The lesser is better.
pub data Hardship { slots_cut_short: Int, times_crowded_out: Int }
Hardship is Ordered

pub const no_hardship = Hardship { slots_cut_short: 0, times_crowded_out: 0 }

pub fn Plan.hardship(self) -> Hardship {
  claim if @misses.is_empty() { result == no_hardship }

  lasts = @first_essential_miss(:no_energy)?.at else @outage.length
  Hardship {
    slots_cut_short: @outage.length - lasts,
    times_crowded_out: @essential_misses().count(miss => miss.reason is :no_room),
  }
}

// Whether nothing is short, and the quiet hours are kept.
pub fn Plan.is_untroubled(self) -> Bool { @misses.is_empty() and noisy_slots(self).is_empty() }

// Gives the charger back to a plan that was made without it.
pub fn Plan.with_charger_of(self, supply: Supply) -> Plan {
  proved require @schedule.supply == supply.without_charger()
  claim result.outage == @outage and result.misses == @misses and result.hardship() == @hardship()
  claim result.schedule.supply == supply and result.schedule.slots == @schedule.slots
  claim result.story() == Story { ..@story(), supply }

  Plan { ..self, schedule: @schedule.with_charger_of(supply) }
}

pub fn Plan.essential_misses(self) -> List<Miss> {
  @misses.filter(miss => miss.load.priority is :essential)
}

// The earliest time that an essential goes without power for this reason.
pub fn Plan.first_essential_miss(self, reason: Reason) -> Miss? {
  spec such = @misses.filter(miss => miss.load.priority is :essential and miss.reason == reason)
  claim (result is none) == such.is_empty()
  claim if result is some(first) {
    such.has(first) and every miss in such { first.at <= miss.at }
  }

  @essential_misses().filter(miss => miss.reason == reason).min_by(miss => miss.at)
}

pub spec fn Plan.story(self) -> Story {
  misses = @misses.filter(miss => miss.load.priority is :essential)
  story_of(@schedule, @outage.start, misses)
}
