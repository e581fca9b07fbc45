// The switching list, as the steps that are printed one to a line.
part proofs/steps

import ../estate/load { Load, has_no_repeats }
import ../estate/supply { Source, Supply }
import ../schedule/schedule { Schedule, Slot }
import ./switching {
  Switching, charger, is_charger, switched_on, switched_slots, switchings_for, switchings_through,
}

// A start's loads are switched on at the same moment, and `running` is the power that's drawn just
// before. `restarted` has the loads that will be switched on next, which may include some that have
// just been switched off. The charger is never switched off in the same step as a load.
pub type Step =
  | all_off
  | switch_off(loads: List<Load>, restarted: List<Load>)
  | change_over(from: Source?, to: Source?)
  | switch_on(loads: List<Load>, running: Int, rating: Int)

// The steps under one heading of the list.
pub data Entry { at: Size, steps: List<Step> }

// The switchboard as someone follows the list. Once a step is unsafe, `is_safe` stays false.
pub spec data Switchboard { source: Source?, on: [Load], is_safe: Bool }

// The first rule of the board. Loads are only started if all their surges at once fit on top of all
// that's on, within the connected source's rating, and those are the figures that are printed.
// The source is only changed with everything off, since all that was on would start at once.
// Nobody should have to guess that the charger is a load too, so it stays on unless it's named.
pub spec fn Switchboard.after(self, step: Step, supply: Supply) -> Switchboard {
  match step {
    :all_off => Switchboard { ..self, on: @on.filter(is_charger) }
    :switch_off(loads, _) => Switchboard { ..self, on: @on.filter(load => not loads.has(load)) }
    :change_over(from, to) => Switchboard {
      source: to,
      on: @on,
      is_safe: @is_safe and @on.is_empty() and from == @source,
    }
    :switch_on(loads, running, rating) => {
      is_safe = @is_safe
        and has_no_repeats(loads)
        and (every load in loads { not @on.has(load) })
        and running == @on.sum(other => other.watts)
        and (@source is some(source) and rating == supply.rating(source))
        and running + loads.sum(load => load.surge) <= rating
      Switchboard { source: @source, on: @on + loads, is_safe }
    }
  }
}

pub spec fn Switchboard.after_all(self, steps: [Step], supply: Supply) -> Switchboard {
  last = steps.last() else return self
  @after_all(steps[..steps.size - 1], supply).after(last, supply)
}

// Whether every step so far was safe, and has left on just what a slot runs, from its source.
pub spec fn Switchboard.has_reached(self, slot: Slot) -> Bool {
  @is_safe and @source == slot.live_source() and is_permutation(@on, slot.running)
}

// Any charger is on when the grid fails. Which loads are on doesn't matter, since the list's first
// steps are claimed to switch them all off.
pub spec fn as_the_grid_fails(supply: Supply) -> Switchboard {
  on: [Load] = if supply.charger == 0 { [] } else { [charger(supply.charger)] }
  Switchboard { source: none, on, is_safe: true }
}

// The switchboard during a slot, if the list has been followed from the top.
pub spec fn followed_until(list: [Entry], at: Int, supply: Supply) -> Switchboard {
  steps = list.filter(entry => entry.at <= at).flat_map(entry => entry.steps)
  as_the_grid_fails(supply).after_all(steps, supply)
}

// Whether a list begins by switching off any charger, and then every load.
spec fn begins_with_all_off(list: [Entry], supply: Supply) -> Bool {
  first = list.first() else return false
  if supply.charger == 0 { return first.steps.first() == :all_off }
  first.steps.first() == :switch_off([charger(supply.charger)], [])
    and first.steps.get(1) == :all_off
}

// The loads that some steps switch on, read from the top.
pub spec fn started_by(steps: [Step]) -> [Load] {
  steps.flat_map(step => if step is :switch_on(loads, _, _) { loads } else { [] })
}

// An entry for each slot in which there's something to do.
pub fn switching_list(schedule: Schedule) -> List<Entry> {
  claim every at, slot in schedule.slots {
    board = followed_until(result, at, schedule.supply)
    board.is_safe
      and board.source == slot.live_source()
      and is_permutation(board.on, switched_on(slot, schedule.supply))
  }

  claim every entry in result { entry.at < schedule.slots.size }
  claim every index in 1..result.size { result[index - 1].at < result[index].at }

  // Each entry has its switching's lines, which name all of its starts, once each and in order.
  spec switchings = switchings_for(schedule)
  claim every entry in result {
    spells_out(entry.steps, switchings[entry.at], schedule.supply)
      and started_by(entry.steps) == switchings[entry.at].starts
  }

  claim every at, switching in switchings {
    switching.starts.is_empty() or any entry in result { entry.at == at }
  }

  // It doesn't matter what was on when the grid failed.
  claim schedule.slots.is_empty() or begins_with_all_off(result, schedule.supply)

  (slots, supply) = (switched_slots(schedule), schedule.supply)
  var list = List<Entry>()
  for at, switching in switchings_through(slots, supply) {
    invariant every entry in list { entry.at < at }
    invariant if at == 0 { list.is_empty() } else { begins_with_all_off(list, supply) }
    invariant every done in 0..at { followed_until(list, done, supply).has_reached(slots[done]) }

    spec earlier = list
    spec before = if at == 0 { Slot {} } else { slots[at - 1] }
    spec board = followed_until(list, at - 1, supply)
    steps = steps_of(switching, supply)
    proof switching_is_followed(board, switching, steps, before, slots[at], supply)
    proof starts_are_named(switching, steps, switching.batches().size, supply)
    proof entry_is_followed(earlier, Entry { at, steps }, supply)
    if not steps.is_empty() { list.push(Entry { at, steps }) }
  }

  list
}

fn steps_of(switching: Switching, supply: Supply) -> List<Step> {
  claim spells_out(result, switching, supply)

  Switching { at, from, to, rating, stops, starts, .. } = switching
  var steps = List<Step>()

  // Nobody should have to guess that the charger is a load too, so it has a step of its own. It's
  // on whenever the grid is, even if the plan never uses it.
  is_first = at == 0
  chargers: List<Load> = if is_first and supply.has_charger() {
    [charger(supply.charger)]
  } else {
    stops.filter(is_charger)
  }

  if not chargers.is_empty() {
    steps.push(:switch_off(chargers, if is_first { [] } else { starts }))
  }

  stopped_loads = stops.filter(load => not is_charger(load))
  if is_first or (from != to and not stops.is_empty()) {
    steps.push(:all_off)
  } else if not stopped_loads.is_empty() {
    steps.push(:switch_off(stopped_loads, starts))
  }

  if from != to { steps.push(:change_over(from, to)) }
  for batch in switching.batches() {
    loads = starts[batch.from..batch.until]
    steps.push(:switch_on(loads, switching.watts_before(batch.from), rating))
  }

  steps
}
