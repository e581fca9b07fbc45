// What each source could do for a column in one slot, and which of them to take.
import ./load { Load }
import ./schedule { Schedule }
import ./starting { with_load }
import ./supply { Source }
import ./turns { Demand, Tick }

// `added` is in starting order. `meets` says, for each place in the queue, whether that load is
// either served or happy to wait, so the greater of two offers is the better for the front of it.
pub data Offer { source: Source, added: List<Load>, meets: List<Bool> }

pub spec fn is_sound(offer: Offer, schedule: Schedule, at: Size, queue: [Demand]) -> Bool {
  is_allowed = schedule.has_room(at, offer.source, offer.added)
    and schedule.has_energy(at, offer.source, offer.added)
  (offer.added.is_empty() or is_allowed)
    and every load in offer.added { queue.any(demand => demand.load == load) }
}

// Goes down the queue, and takes each load that the source has the room and the energy for.
fn offer_from(source: Source, schedule: Schedule, tick: Tick, queue: [Demand]) -> Offer {
  require tick.at < schedule.slots.size
  claim is_sound(result, schedule, tick.at, queue)

  var offer = Offer { source, added: [], meets: [] }
  for demand in queue {
    longer = with_load(offer.added, demand.load)
    fits =
      schedule.has_room(tick.at, source, longer) and schedule.has_energy(tick.at, source, longer)
    if fits { offer.added = longer }
    offer.meets.push(fits or (tick.is_quiet and demand.has_time_to_wait(tick)))
  }

  offer
}

// The source that a slot stays on unless the other would do better.
pub fn usual_source(schedule: Schedule, tick: Tick) -> Source {
  require tick.at < schedule.slots.size

  slot = schedule.slots[tick.at]
  if not slot.running.is_empty() { return slot.source }
  if tick.is_quiet { :battery } else { :generator }
}

// The usual source's offer, unless a changeover is allowed and would do better.
pub fn best_offer(schedule: Schedule, tick: Tick, queue: [Demand], may_change_over: Bool) -> Offer {
  require tick.at < schedule.slots.size
  claim is_sound(result, schedule, tick.at, queue)

  usual = offer_from(usual_source(schedule, tick), schedule, tick, queue)
  if not may_change_over or not usual.meets.has(false) { return usual }
  other = offer_from(usual.source.other(), schedule, tick, queue)
  if other.meets > usual.meets { other } else { usual }
}
