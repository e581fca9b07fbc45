// Plays out the chosen outage. Each column is planned for the whole of it before the next column
// gets anything, so the essentials have their last hour's energy before a fan has its first.
import ./column { plan_column, plan_lower_column }
import ./estate { Estate, Outage, ids_are_distinct }
import ./load { Load, Priority, has_distinct_ids }
import ./noise { noisy_slots }
import ./rota { Miss, Reason, Rota, is_ready_for, is_real, only_adds }
import ./schedule { Schedule }
import ./story { Story, is_on_track, quiet_hours_only_excuse, stays_on_track, story_of }
import ./supply { Supply }
import ./tactic { Tactic, thrift_starts }

pub data Plan { outage: Outage, schedule: Schedule, misses: List<Miss> }

pub spec fn Plan.story(self) -> Story {
  misses = @misses.filter(miss => miss.load.priority is :essential)
  story_of(@schedule, @outage.start, misses)
}

pub fn plan_for(estate: Estate) -> Plan {
  charged = plan_columns(estate)
  if estate.supply.charger == 0 { return charged }

  // A lower column can put a noisy slot on the battery, so only whole plans can be compared.
  plain = plan_columns(estate.without_charger())
  is_quieter = noisy_slots(plain).size < noisy_slots(charged).size
  if plain.is_untroubled() or (is_quieter and plain.merit() == charged.merit()) {
    return Plan { ..plain, schedule: plain.schedule.with_charger_of(estate.supply) }
  }

  charged
}

fn plan_columns(estate: Estate) -> Plan {
  spec alone = plan_essentials(estate.supply, estate.outage, estate.column(:essential))
  claim terminates
  claim result.outage == estate.outage and result.schedule.supply == estate.supply
  claim result.schedule.slots.size == estate.outage.length

  // What runs is the board's own loads, just as they were entered, and so is what's reported.
  claim every slot in result.schedule.slots {
    every load in slot.running { estate.loads.has(load) }
  }

  claim every miss in result.misses { is_real(miss, estate.loads, result.schedule) }

  // The second rule of the board. Whatever is in the lower columns, the essentials run just as they
  // would if they were alone on the estate, and a schedule never spends more than there is.
  claim every at, slot in result.schedule.slots {
    slot.column(:essential) == alone.schedule.slots[at].column(:essential)
  }

  claim result.essential_misses() == alone.misses
  claim every reason: Reason {
    result.first_essential_miss(reason) == alone.first_essential_miss(reason)
  }

  claim if alone.first_essential_miss(:no_energy) is not none { result.schedule == alone.schedule }
  claim every slot in result.schedule.slots { slot.column(:off).is_empty() }

  // The third rule. An essential never goes short without the plan saying so, and truly why.
  claim result.story().is_true(estate.column(:essential), estate.outage.length)

  proof ids_are_distinct(estate)
  var plan = plan_essentials(estate.supply, estate.outage, estate.column(:essential))
  prove plan.essential_misses() == alone.misses
  if plan.first_essential_miss(:no_energy) is none {
    plan.misses.append(plan_lower_columns(edit plan.schedule, estate))
  } else {
    // Even the dregs are the essentials' now, so the rest fare as if there were no energy at all.
    var nothing = Schedule(estate.supply.emptied().without_charger(), estate.outage.length)
    plan.misses.append(plan_lower_columns(edit nothing, estate))
  }

  prove plan.essential_misses() == alone.misses

  // This only makes the proof that nothing runs from Off quicker and steadier.
  prove every slot in plan.schedule.slots {
    every load in slot.running { load.priority is not :off }
  }

  prove plan.story().running == alone.story().running
  prove plan.story() == alone.story()

  plan
}

// Quiet hours never cost the essentials anything.
pub proof fn quiet_hours_give_way(estate: Estate) {
  spec loud = estate.without_quiet_hours()
  claim plan_for(estate).is_no_worse_than(plan_for(loud))

  ids_are_distinct(estate)
  essentials = estate.column(:essential)
  prove loud.column(:essential) == essentials and loud.supply.without_quiet_hours() == loud.supply
  alone = plan_essentials(estate.supply, estate.outage, essentials)
  draft = draft_essentials(loud.supply, estate.outage, essentials)
  prove plan_for(estate).essential_misses() == alone.essential_misses()
  prove plan_for(loud).essential_misses() == draft.essential_misses()
}

// The essentials last at least as long, and if no longer, they're crowded out no more often.
spec fn Plan.is_no_worse_than(self, other: Plan) -> Bool {
  (stop, other_stop) = (@first_essential_miss(:no_energy), other.first_essential_miss(:no_energy))
  crowded = @essential_misses().count(miss => miss.reason is :no_room)
  (if other.essential_misses().is_empty() { @essential_misses().is_empty() })
    and (if stop is some(mine) { other_stop is some(theirs) and theirs.at <= mine.at })
    and (stop?.at != other_stop?.at
      or crowded <= other.essential_misses().count(miss => miss.reason is :no_room))
}

spec fn Plan.is_for(self, supply: Supply, outage: Outage, essentials: [Load]) -> Bool {
  @outage == outage
    and @schedule.supply == supply
    and @schedule.slots.size == outage.length
    and (every slot in @schedule.slots {
      every load in slot.running { essentials.has(load) }
    })
    and (every miss in @misses { is_real(miss, essentials, @schedule) })
    and @story().is_true(essentials, outage.length)
}

// The charger is only used if that does better than the plan with none. How long the essentials
// last is settled by that plan and by the one that's thrifty throughout, which are what `endurance`
// plays out. The other drafts only look for a quieter or steadier way to do as well.
fn plan_essentials(supply: Supply, outage: Outage, essentials: [Load]) -> Plan {
  proved require has_distinct_ids(essentials)
  proved require every load in essentials { load.priority is :essential }
  claim result.is_for(supply, outage, essentials)

  bare = quiet_or_loud(supply.without_charger(), outage, essentials)
  var best = Plan { ..bare, schedule: bare.schedule.with_charger_of(supply) }
  if supply.charger == 0 or best.is_untroubled() { return best }

  thrifty = quiet_or_loud(supply, outage, essentials)
  for is_loud in [false, true] {
    for thrift_from in thrift_starts(outage) {
      if best.is_untroubled() { return best }
      tactic = Tactic(:essential, supply.generator, outage, thrift_from)
      draft = draft_with(tactic, is_loud, supply, outage, essentials)
      is_as_good = draft.merit() == max(bare.merit(), thrifty.merit())
      if is_as_good and draft.standing() > best.standing() { best = draft }
    }
  }

  if thrifty.standing() > best.standing() { thrifty } else { best }
}

// Keeping quiet can take the hours or the charge that an essential needs later. So if one goes
// short, the outage is planned again without quiet hours, and that plan is taken if it does better.
fn quiet_or_loud(supply: Supply, outage: Outage, essentials: [Load]) -> Plan {
  proved require has_distinct_ids(essentials)
  proved require every load in essentials { load.priority is :essential }
  claim result.is_for(supply, outage, essentials)

  quiet = draft_essentials(supply, outage, essentials)
  if quiet.misses.is_empty() { return quiet }
  loud = draft_essentials(supply.without_quiet_hours(), outage, essentials)
  if loud.merit() <= quiet.merit() { quiet } else { loud.with_quiet_hours_of(supply) }
}

fn Plan.with_quiet_hours_of(self, supply: Supply) -> Plan {
  proved require @schedule.supply == supply.without_quiet_hours()

  Plan { ..self, schedule: @schedule.with_quiet_hours_of(supply) }
}

// Lasting longer comes first, and then being crowded out less often.
fn Plan.merit(self) -> (Int, Int) {
  lasts = @first_essential_miss(:no_energy)?.at else @outage.length
  (lasts, -@essential_misses().count(miss => miss.reason is :no_room))
}

// After merit comes keeping the quiet hours, and above all not breaking them for the charger alone.
fn Plan.standing(self) -> ((Int, Int), Int, Int) {
  noisy = noisy_slots(self)
  (@merit(), -noisy.count(at => @schedule.slots[at].running.is_empty()), -noisy.size)
}

// Whether nothing is short, and the quiet hours are kept.
fn Plan.is_untroubled(self) -> Bool { @misses.is_empty() and noisy_slots(self).is_empty() }

fn draft_essentials(supply: Supply, outage: Outage, essentials: [Load]) -> Plan {
  proved require has_distinct_ids(essentials)
  proved require every load in essentials { load.priority is :essential }
  claim result.is_for(supply, outage, essentials)

  draft_with(Tactic(:essential, supply.generator, outage, 0), false, supply, outage, essentials)
}

// If `is_loud`, the loads are planned as if there were no quiet hours.
fn draft_with(
  take tactic: Tactic,
  is_loud: Bool,
  supply: Supply,
  outage: Outage,
  essentials: [Load],
) -> Plan {
  proved require has_distinct_ids(essentials) and tactic.priority is :essential
  proved require every load in essentials { load.priority is :essential }
  claim result.is_for(supply, outage, essentials)

  var schedule =
    Schedule(if is_loud { supply.without_quiet_hours() } else { supply }, outage.length)
  misses = plan_column(edit schedule, essentials, :essential, outage.start, edit tactic)
  plan = Plan { outage, schedule, misses }
  if is_loud { plan.with_quiet_hours_of(supply) } else { plan }
}

fn plan_lower_columns(edit schedule: Schedule, estate: Estate) -> List<Miss> {
  proved require every slot in schedule.slots { is_ready_for(slot, :important) }
  claim schedule.supply == old schedule.supply and schedule.slots.size == old schedule.slots.size
  claim every at, slot in old schedule.slots {
    schedule.slots[at].column(:essential) == slot.column(:essential)
      and every load in schedule.slots[at].running {
        slot.running.has(load)
          or (estate.loads.has(load) and load.priority is :important | :comfort)
      }
  }

  claim result.filter(miss => miss.load.priority is :essential).is_empty()
  claim every miss in result {
    is_real(miss, estate.loads, schedule) and miss.load.priority is :important | :comfort
  }

  important = plan_lower_column(edit schedule, estate, :important)
  comfort = plan_lower_column(edit schedule, estate, :comfort)
  important + comfort
}

pub fn Plan.essential_misses(self) -> List<Miss> {
  @misses.filter(miss => miss.load.priority is :essential)
}

// The earliest time that an essential goes without power for this reason.
pub fn Plan.first_essential_miss(self, reason: Reason) -> Miss? {
  spec such = @misses.filter(miss => miss.load.priority is :essential and miss.reason == reason)
  claim (result is none) == such.is_empty()
  claim if result is some(first) {
    such.has(first) and every miss in such { first.at <= miss.at }
  }

  @essential_misses().filter(miss => miss.reason == reason).min_by(miss => miss.at)
}
