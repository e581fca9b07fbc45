// Makes sure that no load which needs a slot is left out of it while a source could carry it.
import ../../estate/supply { Source }
import ../../schedule/schedule { Schedule }
import ../../schedule/starting { with_load }
import ./offer { Offer, best_offer, is_sound, usual_source }
import ./outcome { may_wait }
import ./turns { Demand, Tick }

// In quiet hours, a load that's happy to wait can crowd a more pressing one out of the generator's
// bid, and the bid then loses. So the best offer is topped up until no such load can be carried.
pub fn full_offer(schedule: Schedule, tick: Tick, queue: [Demand], may_change_over: Bool) -> Offer {
  require tick.at < schedule.slots.size
  proved require queue.all_distinct(demand => demand.load.id)
  claim is_full(result, schedule, tick, queue, may_change_over)

  var offer = best_offer(schedule, tick, queue, may_change_over)
  while topped_up(offer, schedule, tick, queue, may_change_over) is some(fuller) {
    decreases queue.count(demand => not offer.has(demand.load.id))

    proof fewer_are_left_out(fuller, offer, queue)
    offer = fuller
  }

  offer
}

pub spec fn is_full(
  offer: Offer,
  schedule: Schedule,
  tick: Tick,
  queue: [Demand],
  may_change_over: Bool,
) -> Bool {
  require tick.at < schedule.slots.size

  is_sound(offer, schedule, tick.at, queue)
    and ((may_change_over and not offer.added.is_empty())
      or offer.source == usual_source(schedule, tick))
    and every demand in queue { is_settled(demand, offer, schedule, tick, may_change_over) }
}

pub spec fn is_settled(
  demand: Demand,
  offer: Offer,
  schedule: Schedule,
  tick: Tick,
  may_change_over: Bool,
) -> Bool {
  require tick.at < schedule.slots.size

  (load, prospect) = (demand.load, offer.prospect(schedule, tick.at))
  offer.has(load.id)
    or (tick.is_quiet and may_wait(demand, offer, schedule, tick))
    or every source: Source {
      if may_change_over or source == offer.source {
        not (prospect.has_room(source, load) and prospect.has_energy(source, load))
      }
    }
}

// The offer with one more of the queue's loads, if there's any that could be carried too.
fn topped_up(
  offer: Offer,
  schedule: Schedule,
  tick: Tick,
  queue: [Demand],
  may_change_over: Bool,
) -> Offer? {
  require tick.at < schedule.slots.size
  proved require is_sound(offer, schedule, tick.at, queue)
  claim match result {
    some(fuller) => is_sound(fuller, schedule, tick.at, queue)
      and has_more(fuller, offer, queue)
      and (may_change_over or fuller.source == offer.source)
    none => every demand in queue { is_settled(demand, offer, schedule, tick, may_change_over) }
  }

  for demand in queue {
    load = demand.load
    if offer.has(load.id) or (tick.is_quiet and may_wait(demand, offer, schedule, tick)) {
      continue
    }

    if offer.lack(load, offer.source, schedule, tick.at) is :nothing {
      return Offer { ..offer, added: with_load(offer.added, load) }
    }

    other = offer.source.other()
    if may_change_over and offer.lack(load, other, schedule, tick.at) is :nothing {
      return Offer { source: other, added: with_load(offer.added, load) }
    }
  }

  none
}

spec fn has_more(fuller: Offer, offer: Offer, queue: [Demand]) -> Bool {
  (every load in offer.added { fuller.added.has(load) })
    and any demand in queue { fuller.has(demand.load.id) and not offer.has(demand.load.id) }
}

proof fn fewer_are_left_out(fuller: Offer, offer: Offer, queue: [Demand]) {
  require has_more(fuller, offer, queue)
  claim queue.count(demand => not fuller.has(demand.load.id))
    < queue.count(demand => not offer.has(demand.load.id))
}
