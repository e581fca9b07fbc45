// Turns a schedule into what the caretaker does at the switchboard.
import ../estate/load { Load, Watts, has_no_repeats, total_surge, total_watts }
import ../estate/supply { Source, Supply }
import ../schedule/schedule { Schedule, Slot, is_safe }
import ../schedule/starting { can_start, starts_safely }
import ./batches { Batch, batches }

// At the switchboard the charger is a load with no surge. It's in no column, so it's marked as Off,
// which no planned load is.
pub fn charger(watts: Watts) -> Load {
  claim result.watts == watts and result.surge == watts and is_charger(result)

  Load {
    id: 0,
    name: "the charger",
    kind: :other,
    priority: :off,
    watts,
    surge: watts,
    daily_slots: 1,
    timing: :can_wait,
  }
}

pub fn is_charger(load: Load) -> Bool { load.priority is :off }

// What's to be on in a slot: its loads, and then any charger, which so starts last and is the first
// to be paused.
pub spec fn switched_on(slot: Slot, supply: Supply) -> [Load] {
  if slot.charging is none or supply.charger == 0 { return slot.running }
  slot.running + [charger(supply.charger)]
}

pub spec fn can_be_switched(slot: Slot, supply: Supply) -> Bool {
  starts_safely(0, slot.running, supply.rating(slot.source)) and has_no_repeats(slot.running)
}

// A schedule's slots, with the charger as one of their loads.
pub fn switched_slots(schedule: Schedule) -> List<Slot> {
  claim result.size == schedule.slots.size
  claim every at, slot in schedule.slots {
    result[at].running == switched_on(slot, schedule.supply)
      and result[at].live_source() == slot.live_source()
  }

  claim every slot in result { can_be_switched(slot, schedule.supply) }

  var slots = List<Slot>()
  for slot in schedule.slots { slots.push(as_switched(slot, schedule.supply)) }
  slots
}

fn as_switched(slot: Slot, supply: Supply) -> Slot {
  proved require is_safe(slot, supply)
  claim result.running == switched_on(slot, supply) and result.live_source() == slot.live_source()
  claim can_be_switched(result, supply)

  if slot.charging is none { return slot }
  Slot { source: slot.source, running: slot.running + [charger(supply.charger)] }
}

// What's done as one slot begins: `stops` are switched off, the source is changed if it has to be,
// and then `starts` are switched on in order. `kept` run on throughout.
pub data Switching {
  at: Size,
  from: Source?,
  to: Source?,
  rating: Int,
  stops: List<Load>,
  kept: List<Load>,
  starts: List<Load>,
}

// Whether following a switching takes the estate from one slot to the next without an overload.
pub spec fn leads_safely(switching: Switching, before: Slot, after: Slot, rating: Int) -> Bool {
  (kept, starts) = (switching.kept, switching.starts)
  switching.from == before.live_source()
    and switching.to == after.live_source()
    and switching.rating == rating
    and is_permutation(switching.stops + kept, before.running)
    and (switching.from == switching.to or kept.is_empty())
    and starts_safely(kept.sum(load => load.watts), starts, rating)
    and is_permutation(kept + starts, after.running)
}

// A switching for every slot, including those in which there's nothing to do.
pub fn switchings_for(schedule: Schedule) -> List<Switching> {
  switchings_through(switched_slots(schedule), schedule.supply)
}

pub fn switchings_through(slots: [Slot], supply: Supply) -> List<Switching> {
  proved require every slot in slots { can_be_switched(slot, supply) }

  // The first rule of the board, for the list that the caretaker follows.
  claim result.size == slots.size
  claim every at, slot in slots {
    before = if at == 0 { Slot {} } else { slots[at - 1] }
    result[at].at == at and leads_safely(result[at], before, slot, supply.rating(slot.source))
  }

  var list = List<Switching>()
  for at, slot in slots {
    before = if at == 0 { Slot {} } else { slots[at - 1] }
    list.push(between(before, slot, at, supply.rating(slot.source)))
  }

  list
}

// A motor may need more room than the running loads leave it. Those that come last in the starting
// order then pause for it, so a load is never paused for one in a lower column.
fn between(before: Slot, after: Slot, at: Size, rating: Int) -> Switching {
  proved require starts_safely(0, after.running, rating)
  proved require has_no_repeats(before.running) and has_no_repeats(after.running)
  claim result.at == at and leads_safely(result, before, after, rating)

  (from, to) = (before.live_source(), after.live_source())
  if from == to {
    for count in reverse 0..after.running.size {
      undisturbed = after.running[..count + 1]
      kept = before.running.filter(load => undisturbed.has(load))
      starts = after.running.filter(load => not kept.has(load))
      if can_start(total_watts(kept), starts, rating) {
        stops = before.running.filter(load => not undisturbed.has(load))
        proof same_loads_once_each(kept + starts, after.running)
        return Switching { at, from, to, rating, stops, kept, starts }
      }
    }
  }

  Switching { at, from, to, rating, stops: before.running, kept: [], starts: after.running }
}

proof fn same_loads_once_each(a: [Load], b: [Load]) {
  require has_no_repeats(a) and has_no_repeats(b)
  require (every load in a { b.has(load) }) and every load in b { a.has(load) }
  claim is_permutation(a, b)

  if a.last() is some(last) and b.find(last) is some(at) {
    same_loads_once_each(a[..a.size - 1], b.without(at))
  }
}

// The starts, as they're put on the list's lines.
pub fn Switching.batches(self) -> List<Batch> { batches(total_watts(@kept), @starts, @rating) }

// What's running just before the start at this index.
pub fn Switching.watts_before(self, index: Size) -> Int {
  require index < @starts.size

  total_watts(@kept) + total_watts(@starts[..index])
}

// What's running once it's all done.
pub fn Switching.watts(self) -> Int { total_watts(@kept) + total_watts(@starts) }

// The most that's drawn at any moment of the slot.
pub fn Switching.peak(self) -> Int {
  var peak = total_watts(@kept)
  for batch in @batches() {
    peak = max(peak, @watts_before(batch.from) + total_surge(@starts[batch.from..batch.until]))
  }

  peak
}
