// Plays out the chosen outage. Each column is planned for the whole of it before the next column
// gets anything, so the essentials have their last hour's energy before a fan has its first.
import ../estate/estate { Estate, Outage, ids_are_distinct }
import ../estate/load { Load }
import ../estate/supply { Supply }
import ../reports/noise { noisy_slots }
import ../schedule/schedule { Schedule }
import ../specs/story { Story, charging_only_excuses_a_stop, other_equipment_excuses, story_of }
import ./essentials { plan_essentials, quiet_hours_never_cost }
import ./important { plan_important }
import ./lower { plan_lower_column }
import ./slot/rota { Miss, Reason, is_ready_for, is_real }

pub data Plan { outage: Outage, schedule: Schedule, misses: List<Miss> }

pub spec fn Plan.story(self) -> Story {
  misses = @misses.filter(miss => miss.load.priority is :essential)
  story_of(@schedule, @outage.start, misses)
}

pub fn plan_for(estate: Estate) -> Plan {
  spec essentials = estate.column(:essential)
  spec alone = plan_essentials(estate.supply, estate.outage, essentials)
  spec bare = plan_essentials(estate.supply.without_charger(), estate.outage, essentials)
  claim terminates
  claim result.is_of(estate)

  // The second rule of the board. Whatever is in the lower columns, the essentials run just as they
  // would if they were alone on the estate, and only Important may move their charging. Or else the
  // charger is left off altogether, where that serves them as well.
  claim result.spares(alone, estate) or (result.spares(bare, estate) and result.has_no_charging())
  claim result.hardship() == alone.hardship()

  // The third rule. An essential never goes short without the plan saying so, and truly why.
  claim result.story().is_true(essentials, estate.outage.length)

  // Comfort never has a half hour that would have done for Important.
  claim result.puts_important_first()

  proof ids_are_distinct(estate)
  charged = plan_columns(estate)
  if not estate.supply.has_charger() { return charged }

  // A lower column can put a noisy slot on the battery, so only whole plans can be compared.
  plain = plan_columns(estate.without_charger())
  is_quieter = noisy_slots(plain).size < noisy_slots(charged).size
  if plain.is_untroubled() or (is_quieter and plain.hardship() == charged.hardship()) {
    plan = plain.with_charger_of(estate.supply)
    proof other_equipment_excuses(plain.story(), plan.story(), essentials, estate.outage.length)
    return plan
  }

  charged
}

// Whether what runs is the board's own loads, just as they were entered, and so is what's reported.
spec fn Plan.is_of(self, estate: Estate) -> Bool {
  @outage == estate.outage
    and @schedule.supply == estate.supply
    and @schedule.slots.size == estate.outage.length
    and (every slot in @schedule.slots {
      slot.column(:off).is_empty() and every load in slot.running { estate.loads.has(load) }
    })
    and every miss in @misses { is_real(miss, estate.loads, @schedule) }
}

// Whether a plan gives the essentials just the loads, the charging and the shortfalls that one for
// them alone does, apart from charging that Important may have moved. If they run out, nothing else
// runs.
spec fn Plan.spares(self, alone: Plan, estate: Estate) -> Bool {
  opaque

  @schedule.slots.size == alone.schedule.slots.size
    and (every at, slot in @schedule.slots {
      theirs = alone.schedule.slots[at]
      slot.column(:essential) == theirs.column(:essential)
        and (not estate.column(:important).is_empty()
          or (slot.charging == :essential) == (theirs.charging == :essential))
    })
    and @essential_misses() == alone.misses
    and (every reason: Reason {
      @first_essential_miss(reason) == alone.first_essential_miss(reason)
    })
    and (alone.first_essential_miss(:no_energy) is none or @schedule.slots == alone.schedule.slots)
}

// Whether no Comfort load runs while an Important one that takes no more is off for low energy.
spec fn Plan.puts_important_first(self) -> Bool {
  every miss in @misses {
    if miss.load.priority is :important and miss.reason is :no_energy {
      miss.at < @schedule.slots.size and every load in @schedule.slots[miss.at].running {
        load.priority is not :comfort
          or load.watts < miss.load.watts
          or load.surge < miss.load.surge
      }
    }
  }
}

spec fn Plan.has_no_charging(self) -> Bool {
  every slot in @schedule.slots { slot.charging is none }
}

fn plan_columns(estate: Estate) -> Plan {
  spec alone = plan_essentials(estate.supply, estate.outage, estate.column(:essential))
  claim result.is_of(estate)
  claim result.spares(alone, estate) and result.hardship() == alone.hardship()
  claim result.puts_important_first()
  claim result.story().is_true(estate.column(:essential), estate.outage.length)

  proof ids_are_distinct(estate)
  var plan = plan_essentials(estate.supply, estate.outage, estate.column(:essential))
  prove every miss in plan.misses { miss.load.priority is :essential }
  prove plan.essential_misses() == alone.misses
  if plan.first_essential_miss(:no_energy) is none {
    plan.misses.append(plan_lower_columns(edit plan.schedule, estate))
    proof essentials_run_alike(alone, plan)
  } else {
    // Even the dregs are the essentials' now, so the rest fare as if there were no energy at all.
    var nothing = Schedule(estate.supply.emptied().without_charger(), estate.outage.length)
    plan.misses.append(plan_lower_columns(edit nothing, estate))
  }

  prove plan.essential_misses() == alone.misses

  // This only makes the proof that nothing runs from Off quicker and steadier.
  prove every slot in plan.schedule.slots {
    every load in slot.running { load.priority is not :off }
  }

  prove every slot in plan.schedule.slots {
    every load in slot.running { estate.loads.has(load) }
  }

  prove every slot in plan.schedule.slots { slot.column(:off).is_empty() }
  prove every miss in plan.misses { is_real(miss, estate.loads, plan.schedule) }
  prove plan.story().running == alone.story().running
  proof charging_only_excuses_a_stop(
    alone.story(),
    plan.story(),
    estate.column(:essential),
    estate.outage.length,
  )

  plan
}

// This only makes the proof that the essentials' story is kept quicker and steadier.
proof fn essentials_run_alike(alone: Plan, plan: Plan) {
  require plan.schedule.slots.size == alone.schedule.slots.size
  require every at, slot in alone.schedule.slots {
    plan.schedule.slots[at].column(:essential) == slot.column(:essential)
  }

  claim plan.story().running == alone.story().running
}

// Quiet hours never cost the essentials anything.
pub proof fn quiet_hours_give_way(estate: Estate) {
  spec loud = estate.without_quiet_hours()
  claim if plan_for(estate) returns plan and plan_for(loud) returns other {
    plan.is_no_worse_than(other)
  }

  ids_are_distinct(estate)
  essentials = estate.column(:essential)
  prove loud.column(:essential) == essentials
  if plan_for(estate) returns plan and plan_for(loud) returns other {
    quiet_hours_never_cost(estate.supply, estate.outage, essentials)
    hardship_decides(plan, other, essentials)
  }
}

// Nor does a charger, and if it gains them nothing, it makes the quiet hours no noisier. It stays
// off unless something needs it.
pub proof fn charger_does_no_harm(estate: Estate) {
  spec bare = estate.without_charger()
  claim if plan_for(estate) returns plan and plan_for(bare) returns plain {
    plan.is_no_worse_than(plain)
      and (plan.hardship() < plain.hardship() or noisy_slots(plan).size <= noisy_slots(plain).size)
      and if plain.misses.is_empty() and noisy_slots(plain).is_empty() {
        plan.schedule.slots == plain.schedule.slots
          and plan.misses.is_empty()
          and plan.has_no_charging()
      }
  }

  ids_are_distinct(estate)
  essentials = estate.column(:essential)
  prove bare.column(:essential) == essentials
  if plan_for(estate) returns plan and plan_for(bare) returns plain {
    prove bare.supply.without_charger() == bare.supply
    prove plain.hardship() == plan_essentials(bare.supply, estate.outage, essentials).hardship()
    prove plan.hardship() <= plain.hardship()
    hardship_decides(plan, plain, essentials)
  }
}

proof fn hardship_decides(plan: Plan, other: Plan, essentials: [Load]) {
  require plan.outage == other.outage and plan.hardship() <= other.hardship()
  require plan.story().is_true(essentials, plan.outage.length)
  require other.story().is_true(essentials, plan.outage.length)
  claim plan.is_no_worse_than(other)
}

// The essentials last at least as long, and if no longer, they're crowded out no more often.
spec fn Plan.is_no_worse_than(self, other: Plan) -> Bool {
  (stop, other_stop) = (@first_essential_miss(:no_energy), other.first_essential_miss(:no_energy))
  crowded = @essential_misses().count(miss => miss.reason is :no_room)
  (if other.essential_misses().is_empty() { @essential_misses().is_empty() })
    and (if stop is some(mine) { other_stop is some(theirs) and theirs.at <= mine.at })
    and (stop?.at != other_stop?.at
      or crowded <= other.essential_misses().count(miss => miss.reason is :no_room))
}

// How badly a plan serves the essentials: by how many slots they stop before the outage ends, and
// then how often one is left off for lack of room. The lesser is better.
pub data Hardship { slots_cut_short: Int, times_crowded_out: Int }
Hardship is Ordered

pub const no_hardship = Hardship { slots_cut_short: 0, times_crowded_out: 0 }

pub fn Plan.hardship(self) -> Hardship {
  claim if @misses.is_empty() { result == no_hardship }

  lasts = @first_essential_miss(:no_energy)?.at else @outage.length
  Hardship {
    slots_cut_short: @outage.length - lasts,
    times_crowded_out: @essential_misses().count(miss => miss.reason is :no_room),
  }
}

// Whether nothing is short, and the quiet hours are kept.
pub fn Plan.is_untroubled(self) -> Bool { @misses.is_empty() and noisy_slots(self).is_empty() }

// Gives the charger back to a plan that was made without it.
pub fn Plan.with_charger_of(self, supply: Supply) -> Plan {
  proved require @schedule.supply == supply.without_charger()
  claim result.outage == @outage and result.misses == @misses and result.hardship() == @hardship()
  claim result.schedule.supply == supply and result.schedule.slots == @schedule.slots
  claim result.story() == Story { ..@story(), supply }

  Plan { ..self, schedule: @schedule.with_charger_of(supply) }
}

fn plan_lower_columns(edit schedule: Schedule, estate: Estate) -> List<Miss> {
  proved require every slot in schedule.slots { is_ready_for(slot, :important) }
  claim schedule.supply == old schedule.supply and schedule.slots.size == old schedule.slots.size
  claim every at, slot in old schedule.slots {
    schedule.slots[at].column(:essential) == slot.column(:essential)
      and (not estate.column(:important).is_empty()
        or (schedule.slots[at].charging == :essential) == (slot.charging == :essential))
      and every load in schedule.slots[at].running {
        slot.running.has(load)
          or (estate.loads.has(load) and load.priority is :important | :comfort)
      }
  }

  claim result.filter(miss => miss.load.priority is :essential).is_empty()
  claim every miss in result {
    is_real(miss, estate.loads, schedule) and miss.load.priority is :important | :comfort
  }

  claim Plan { outage: estate.outage, schedule, misses: result }.puts_important_first()

  important = plan_important(schedule, estate)
  comfort = plan_lower_column(important.schedule, estate, :comfort, important.misses)
  schedule = comfort.schedule
  important.misses + comfort.misses
}

pub fn Plan.essential_misses(self) -> List<Miss> {
  @misses.filter(miss => miss.load.priority is :essential)
}

// The earliest time that an essential goes without power for this reason.
pub fn Plan.first_essential_miss(self, reason: Reason) -> Miss? {
  spec such = @misses.filter(miss => miss.load.priority is :essential and miss.reason == reason)
  claim (result is none) == such.is_empty()
  claim if result is some(first) {
    such.has(first) and every miss in such { first.at <= miss.at }
  }

  @essential_misses().filter(miss => miss.reason == reason).min_by(miss => miss.at)
}
