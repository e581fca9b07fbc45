// Whether the essentials last. The verdict at the top of the page puts this into words.
import ../estate/clock
import ../estate/estate { Estate }
import ../estate/load { Load }
import ../planner/plan { Plan, plan_for }
import ../planner/slot/rota { Miss }
import ../specs/hours { round_end, round_start, share }

// `crowded` is the first time that there's no room to start an essential. `waiting` has those that
// miss nothing only because the outage ends before their turn.
pub type Prognosis =
  | stops(at: Miss, crowded: Miss?)
  | crowded(Miss)
  | waiting(List<Load>)
  | nothing_essential
  | lasts

pub fn prognosis_for(plan: Plan, essentials: [Load]) -> Prognosis {
  crowded = plan.first_essential_miss(:no_room)
  if plan.first_essential_miss(:no_energy) is some(stop) { return :stops(stop, crowded) }
  if crowded is some(miss) { return :crowded(miss) }
  if essentials.is_empty() { return :nothing_essential }
  waiting = essentials.filter(load => load.timing is :can_wait and is_behind(load, plan))
  if waiting.is_empty() { :lasts } else { :waiting(waiting) }
}

fn is_behind(load: Load, plan: Plan) -> Bool {
  due = max(1, load.daily_slots * plan.outage.length / clock.slots_per_day)
  plan.schedule.slots.count(slot => slot.running.has(load)) < due
}

// The third rule of the board, as the caretaker meets it.
pub proof fn prognosis_is_true(estate: Estate) {
  require plan_for(estate) returns _

  spec essentials = estate.column(:essential)
  spec plan = plan_for(estate)
  spec prognosis = prognosis_for(plan, essentials)
  spec misses = plan.misses.filter(miss => miss.load.priority is :essential)

  // There's no bad news just when no essential misses anything, whatever the reason.
  claim (prognosis is :lasts | :waiting(_)) == (not essentials.is_empty() and misses.is_empty())
  claim (prognosis is :nothing_essential) == essentials.is_empty()

  // The harm: the bad news is never kept back while an essential goes without its hours.
  claim if prognosis is :lasts | :waiting(_) {
    every load in essentials {
      every at in 0..estate.outage.length { has_its_hours(load, plan, at) }
    }
  }

  // And the good news is never given while one has had no turn, or is half an hour behind on its
  // daily hours. Every such load is said to be waiting, and no other is.
  claim if prognosis is :lasts {
    every load in essentials { not is_left_waiting(load, plan) }
  }

  claim if prognosis is :waiting(loads) {
    not loads.is_empty()
      and every load in loads { essentials.has(load) and is_left_waiting(load, plan) }
  }

  claim if prognosis is :waiting(loads) {
    every load in essentials { loads.has(load) or not is_left_waiting(load, plan) }
  }

  // A stop is given whenever an essential lacks energy, and it's the first time that one does.
  claim (prognosis is :stops(_, _)) == misses.any(miss => miss.reason is :no_energy)
  claim if prognosis is :stops(stop, _) {
    misses.has(stop)
      and stop.reason is :no_energy
      and every miss in misses { miss.reason is not :no_energy or stop.at <= miss.at }
  }

  prove plan.outage == estate.outage and plan.schedule.slots.size == estate.outage.length
  prove plan.story().is_true(essentials, estate.outage.length)
  prove every miss in misses {
    essentials.has(miss.load) and miss.reason is not :quiet_hours
  }

  if prognosis is :lasts | :waiting(_) {
    prove every load in essentials {
      every at in 0..estate.outage.length { has_its_hours(load, plan, at) }
    } by {
      runs_if_never_missed(load, plan, at)
    }
  }
}

// Whether a load is on if this slot is in its set hours. If it can wait, it must have run for so
// much of this round that the rest of the round could complete its share.
spec fn has_its_hours(load: Load, plan: Plan, at: Int) -> Bool {
  require 0 <= at < plan.schedule.slots.size

  slots = plan.schedule.slots
  match load.timing {
    :from(from) =>
      (plan.outage.start + at + 48 - from) % 48 >= load.daily_slots or slots[at].running.has(load)
    :can_wait => {
      ran = slots[round_start(at)..at + 1].count(slot => slot.running.has(load))
      ran + (round_end(at) - (at + 1)) >= share(load, at)
    }
  }
}

spec fn is_left_waiting(load: Load, plan: Plan) -> Bool {
  ran = plan.schedule.slots.count(slot => slot.running.has(load))
  load.timing is :can_wait and (ran == 0 or (ran + 1) * 48 <= load.daily_slots * plan.outage.length)
}

proof fn runs_if_never_missed(load: Load, plan: Plan, at: Int) {
  require 0 <= at < plan.schedule.slots.size and load.priority is :essential
  require plan.story().misses.is_empty() and plan.story().is_true_to(load, at)
  claim has_its_hours(load, plan, at)

  (story, slots) = (plan.story(), plan.schedule.slots)
  prove every done in 0..slots.size { story.counts(load, done) == slots[done].running.has(load) }
  prove every until in round_start(at)..=at {
    range_list(round_start(at), until).count(done => story.counts(load, done))
      == slots[round_start(at)..until].count(slot => slot.running.has(load))
  }
}
