// Plans the essentials as if they were alone on the estate. They're drafted in several ways, with
// and without quiet hours and the charger, and take the draft that serves them best.
part proofs/essentials

import ../estate/estate { Outage }
import ../estate/load { Load, has_distinct_ids }
import ../estate/supply { Generator, Supply }
import ../reports/noise { noisy_slots }
import ../schedule/schedule { Schedule }
import ../specs/story { other_equipment_excuses }
import ./column { Draft, draft_column, essential_column }
import ./energy/allocation { hush }
import ./plan { Hardship, Plan, no_hardship }
import ./slot/rota { is_real }
import ./tactic { QuietHours, Tactic, charging_tactics }

pub spec fn are_essentials(loads: [Load]) -> Bool {
  has_distinct_ids(loads) and every load in loads { load.priority is :essential }
}

pub spec fn is_plan_of(plan: Plan, supply: Supply, outage: Outage, essentials: [Load]) -> Bool {
  plan.outage == outage
    and plan.schedule.supply == supply
    and plan.schedule.slots.size == outage.length
    and (every slot in plan.schedule.slots {
      every load in slot.running { essentials.has(load) }
    })
    and (every miss in plan.misses { is_real(miss, essentials, plan.schedule) })
    and plan.hardship() >= no_hardship
    and plan.story().is_true(essentials, outage.length)
}

// Sharing the outage out again costs changeovers, so it's only tried if an essential goes short.
// How long they last is then settled by that plan and by the one that's thrifty throughout, which
// are what `endurance` plays out.
pub fn plan_essentials(supply: Supply, outage: Outage, essentials: [Load]) -> Plan {
  proved require are_essentials(essentials)
  claim is_plan_of(result, supply, outage, essentials)

  // It has the hardship of the best of three plans, or else the essentials lack nothing.
  spec no_charger = supply.without_charger()
  claim has_hardship_of(result, no_charger, essentials, :plain)
    or has_hardship_of(result, no_charger, essentials, :rearranging)
    or (supply.charger > 0 and has_hardship_of(result, supply, essentials, :thrifty(0)))
  claim result.hardship() == no_hardship
    or (does_as_well(result, no_charger, essentials, :plain)
      and does_as_well(result, no_charger, essentials, :rearranging)
      and (supply.charger == 0 or does_as_well(result, supply, essentials, :thrifty(0))))

  bare = plan_by(supply.without_charger(), outage, essentials, :plain)
  steady = steady_plan(bare, supply, essentials)
  if bare.misses.is_empty() or steady.is_untroubled() { return steady }
  rearranged = rearranged_plan(supply, outage, essentials)
  if drawbacks(rearranged) < drawbacks(steady) { rearranged } else { steady }
}

spec fn has_hardship_of(plan: Plan, supply: Supply, essentials: [Load], tactic: Tactic) -> Bool {
  are_essentials(essentials)
    and tactic.suits(supply)
    and plan_by(supply, plan.outage, essentials, tactic) returns _
    and plan.hardship() == plan_by(supply, plan.outage, essentials, tactic).hardship()
}

spec fn does_as_well(plan: Plan, supply: Supply, essentials: [Load], tactic: Tactic) -> Bool {
  are_essentials(essentials)
    and tactic.suits(supply)
    and plan_by(supply, plan.outage, essentials, tactic) returns _
    and plan.hardship() <= plan_by(supply, plan.outage, essentials, tactic).hardship()
}

// This plan never charges. Sharing out spends the battery with no thought for the nights to come,
// so those are given back to it at the end.
fn rearranged_plan(supply: Supply, outage: Outage, essentials: [Load]) -> Plan {
  proved require are_essentials(essentials)
  claim is_plan_of(result, supply, outage, essentials)
  claim has_hardship_of(result, supply.without_charger(), essentials, :rearranging)

  var bare = plan_by(supply.without_charger(), outage, essentials, :rearranging)
  hush(edit bare.schedule, outage.start, noisy_slots(bare))
  plan = bare.with_charger_of(supply)
  proof other_equipment_excuses(bare.story(), plan.story(), essentials, outage.length)
  plan
}

// The charger is only used if that does better than the plan with none. The drafts that are thrifty
// for part of the outage only look for a quieter or steadier way to do as well.
fn steady_plan(bare: Plan, supply: Supply, essentials: [Load]) -> Plan {
  proved require are_essentials(essentials)
  proved require is_plan_of(bare, supply.without_charger(), bare.outage, essentials)
  claim is_plan_of(result, supply, bare.outage, essentials)

  // It has the hardship of the better of the bare plan and the one that's thrifty throughout.
  claim result.hardship() <= bare.hardship()
  claim result.hardship() == bare.hardship()
    or (supply.charger > 0 and has_hardship_of(result, supply, essentials, :thrifty(0)))
  claim result.misses.is_empty()
    or supply.charger == 0
    or does_as_well(result, supply, essentials, :thrifty(0))

  outage = bare.outage
  var best = bare.with_charger_of(supply)
  proof other_equipment_excuses(bare.story(), best.story(), essentials, outage.length)
  if not supply.has_charger() or best.is_untroubled() { return best }

  thrifty = plan_by(supply, outage, essentials, :thrifty(0))
  least = min(bare.hardship(), thrifty.hardship())
  for quiet_hours in [QuietHours.kept, :kept_by_charger] {
    invariant is_plan_of(best, supply, outage, essentials)
      and least <= best.hardship() <= bare.hardship()

    for tactic in charging_tactics(outage) {
      if best.is_untroubled() { return best }
      draft = draft_essentials(supply, outage, essentials, tactic, quiet_hours)
      if draft.hardship() == least and drawbacks(draft) < drawbacks(best) { best = draft }
    }
  }

  if drawbacks(thrifty) < drawbacks(best) { thrifty } else { best }
}

// Keeping quiet can take the hours or the charge that an essential needs later. So if one goes
// short, the outage is planned again without quiet hours, and that plan is taken if it does better.
fn plan_by(supply: Supply, outage: Outage, essentials: [Load], tactic: Tactic) -> Plan {
  proved require are_essentials(essentials) and tactic.suits(supply)
  claim is_plan_of(result, supply, outage, essentials)
  claim result.hardship() == draft_essentials(supply, outage, essentials, tactic, :kept).hardship()
    or result.hardship()
      == draft_essentials(supply, outage, essentials, tactic, :given_up).hardship()
  claim result.misses.is_empty()
    or result.hardship()
      <= draft_essentials(supply, outage, essentials, tactic, :given_up).hardship()

  quiet = draft_essentials(supply, outage, essentials, tactic, :kept)
  if quiet.misses.is_empty() { return quiet }
  loud = draft_essentials(supply, outage, essentials, tactic, :given_up)
  if loud.hardship() >= quiet.hardship() { quiet } else { loud }
}

// The lesser is better. After hardship come the quiet slots in which the generator runs, and above
// all those in which that's for the charger alone.
data Drawbacks { hardship: Hardship, noisy_just_to_charge: Size, noisy: Size }
Drawbacks is Ordered

fn drawbacks(plan: Plan) -> Drawbacks {
  noisy = noisy_slots(plan)
  Drawbacks {
    hardship: plan.hardship(),
    noisy_just_to_charge: noisy.count(at => plan.schedule.slots[at].running.is_empty()),
    noisy: noisy.size,
  }
}

pub fn draft_essentials(
  supply: Supply,
  outage: Outage,
  essentials: [Load],
  tactic: Tactic,
  quiet_hours: QuietHours,
) -> Plan {
  proved require are_essentials(essentials) and tactic.suits(supply)
  claim is_plan_of(result, supply, outage, essentials)

  if quiet_hours is :kept {
    return draft_alone(supply, supply.generator, outage, essentials, tactic)
  }

  loud = supply.without_quiet_hours()
  for_charger = if quiet_hours is :kept_by_charger { supply.generator } else { loud.generator }
  with_quiet_hours(draft_alone(loud, for_charger, outage, essentials, tactic), supply, essentials)
}

// The charger keeps the quiet hours of `for_charger`.
fn draft_alone(
  supply: Supply,
  for_charger: Generator,
  outage: Outage,
  essentials: [Load],
  tactic: Tactic,
) -> Plan {
  proved require are_essentials(essentials) and tactic.suits(supply)
  claim is_plan_of(result, supply, outage, essentials)

  empty = Schedule(supply, outage.length)
  column = essential_column(essentials, outage.start, empty, for_charger)
  Draft { schedule, misses, .. } = draft_column(empty, column, tactic, column.none_busy())
  Plan { outage, schedule, misses }
}

// Gives the quiet hours back to a plan that was made without them, for the columns to come.
fn with_quiet_hours(loud: Plan, supply: Supply, essentials: [Load]) -> Plan {
  proved require is_plan_of(loud, supply.without_quiet_hours(), loud.outage, essentials)
  claim is_plan_of(result, supply, loud.outage, essentials) and result.hardship() == loud.hardship()

  plan = Plan { ..loud, schedule: loud.schedule.with_quiet_hours_of(supply) }
  proof other_equipment_excuses(loud.story(), plan.story(), essentials, loud.outage.length)
  plan
}
