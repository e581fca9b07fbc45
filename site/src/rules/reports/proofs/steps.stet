// Shows that the steps of each switching, and so of the whole list, are safe to follow.
part of steps

import ../../estate/load { has_no_repeats }
import ../../schedule/starting { starts_safely }
import ../batches { is_split, starts_in }
import ../switching { leads_safely }

// The steps that switch a switching's stops off.
spec fn stopping(switching: Switching, supply: Supply) -> [Step] {
  stopping_charger(switching, supply) + stopping_loads(switching)
}

spec fn stopping_charger(switching: Switching, supply: Supply) -> [Step] {
  Switching { at, stops, starts, .. } = switching
  if at == 0 and supply.charger > 0 { return [Step.switch_off([charger(supply.charger)], [])] }
  chargers = stops.filter(is_charger)
  if chargers.is_empty() {
    []
  } else {
    [Step.switch_off(chargers, if at == 0 { [] } else { starts })]
  }
}

spec fn stopping_loads(switching: Switching) -> [Step] {
  Switching { at, from, to, stops, starts, .. } = switching
  if at == 0 or (from != to and not stops.is_empty()) { return [Step.all_off] }
  loads = stops.filter(load => not is_charger(load))
  if loads.is_empty() { [] } else { [Step.switch_off(loads, starts)] }
}

// The steps that come before its starts.
spec fn opening(switching: Switching, supply: Supply) -> [Step] {
  (first, from, to) = (stopping(switching, supply), switching.from, switching.to)
  if from == to { first } else { first + [Step.change_over(from, to)] }
}

spec fn spells_out(steps: [Step], switching: Switching, supply: Supply) -> Bool {
  (first, lines) = (opening(switching, supply).size, switching.batches())
  is_split(lines, watts_of(switching.kept), switching.starts, switching.rating)
    and steps.size == first + lines.size
    and steps[..first] == opening(switching, supply)
    and every index, batch in lines {
      steps[first + index] is :switch_on(started, running, rating)
        and started == switching.starts[batch.from..batch.until]
        and running == watts_of(switching.kept) + watts_of(switching.starts[..batch.from])
        and rating == switching.rating
    }
}

spec fn watts_of(loads: [Load]) -> Int { loads.sum(load => load.watts) }

proof fn switching_is_followed(
  board: Switchboard,
  switching: Switching,
  steps: [Step],
  before: Slot,
  after: Slot,
  supply: Supply,
) {
  require if switching.at == 0 {
    board == as_the_grid_fails(supply)
  } else {
    board.has_reached(before)
  }

  require spells_out(steps, switching, supply)
  require has_no_repeats(before.running) and has_no_repeats(after.running)
  require switching.at > 0 or before.live_source() is none
  require leads_safely(switching, before, after, supply.rating(after.source))
  claim board.after_all(steps, supply).has_reached(after)

  stopping_is_followed(board, switching, before, supply)
  ready = board.after_all(opening(switching, supply), supply)
  prove ready.is_safe and ready.source == switching.to and is_permutation(ready.on, switching.kept)
  permutation_distinct(switching.kept + switching.starts, after.running, load => load)
  starts_are_followed(board, switching, steps, switching.batches().size, supply)
}

proof fn stopping_is_followed(
  board: Switchboard,
  switching: Switching,
  before: Slot,
  supply: Supply,
) {
  spec stopped = board.after_all(stopping(switching, supply), supply)

  require if switching.at == 0 {
    board == as_the_grid_fails(supply) and before.running.is_empty()
  } else {
    is_permutation(board.on, before.running)
  }

  require has_no_repeats(before.running)
    and is_permutation(switching.stops + switching.kept, before.running)
  require switching.from == switching.to or switching.kept.is_empty()

  claim stopped.is_safe == board.is_safe and stopped.source == board.source
  claim is_permutation(stopped.on, switching.kept)

  if switching.at > 0 {
    only_the_kept_stay_on(board.on, switching.stops, switching.kept, before.running)
  }
}

proof fn only_the_kept_stay_on(on: [Load], stops: [Load], kept: [Load], running: [Load]) {
  require has_no_repeats(running)
    and is_permutation(on, running)
    and is_permutation(stops + kept, running)
  claim is_permutation(on.filter(load => not stops.has(load)), kept)

  permutation_distinct(stops + kept, running, load => load)
}

proof fn starts_are_followed(
  board: Switchboard,
  switching: Switching,
  steps: [Step],
  count: Int,
  supply: Supply,
) {
  spec ready = board.after_all(opening(switching, supply), supply)
  spec starts = switching.starts
  spec lines = switching.batches()

  require spells_out(steps, switching, supply) and 0 <= count <= lines.size
  require ready.is_safe and is_permutation(ready.on, switching.kept)
  require starts.is_empty()
    or (ready.source is some(source) and switching.rating == supply.rating(source))
  require has_no_repeats(switching.kept + starts)
  require starts_safely(watts_of(switching.kept), starts, switching.rating)

  claim board.after_all(steps[..opening(switching, supply).size + count], supply)
    == Switchboard { ..ready, on: ready.on + starts[..starts_in(lines, count)] }

  if count > 0 {
    starts_are_followed(board, switching, steps, count - 1, supply)
    done = opening(switching, supply).size + count - 1
    prove steps[..done + 1][..done] == steps[..done]
    (from, until) = (lines[count - 1].from, lines[count - 1].until)
    prove every load in starts[from..until] {
      not switching.kept.has(load) and not starts[..from].has(load)
    }

    prove watts_of(ready.on + starts[..from]) == watts_of(switching.kept) + watts_of(starts[..from])
  }
}

// The first `count` lines name the starts that far.
proof fn starts_are_named(switching: Switching, steps: [Step], count: Int, supply: Supply) {
  spec lines = switching.batches()

  require spells_out(steps, switching, supply) and 0 <= count <= lines.size

  claim started_by(steps[..opening(switching, supply).size + count])
    == switching.starts[..starts_in(lines, count)]

  if count > 0 { starts_are_named(switching, steps, count - 1, supply) }
}

// Adding an entry to the list changes nothing before its time.
proof fn entry_is_followed(list: [Entry], entry: Entry, supply: Supply) {
  require every earlier in list { earlier.at < entry.at }

  spec board = followed_until(list, entry.at - 1, supply)
  claim every at in 0..entry.at {
    followed_until(list + [entry], at, supply) == followed_until(list, at, supply)
  }

  claim followed_until(list + [entry], entry.at, supply) == board.after_all(entry.steps, supply)
  claim followed_until(list, entry.at, supply) == board

  prove list.filter(it => it.at <= entry.at - 1) == list
    and list.filter(it => it.at <= entry.at) == list
  followed_in_turn(as_the_grid_fails(supply), list.flat_map(it => it.steps), entry.steps, supply)
}

proof fn followed_in_turn(board: Switchboard, first: [Step], second: [Step], supply: Supply) {
  claim board.after_all(first + second, supply)
    == board.after_all(first, supply).after_all(second, supply)

  if not second.is_empty() {
    followed_in_turn(board, first, second[..second.size - 1], supply)
  }
}
