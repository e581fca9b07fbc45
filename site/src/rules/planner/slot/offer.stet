// What each source could do for a column in one slot, and which of them to take.
import ../../estate/load { Load, has_no_repeats, total_watts }
import ../../estate/supply { Source, energy_for }
import ../../schedule/schedule { Schedule, could_carry }
import ../../schedule/starting {
  Lineup, can_start, is_in_starting_order, running_power_must_fit, starting_order_decides,
  with_load,
}
import ../../specs/prospect { Prospect, unpromised }
import ./turns { Demand, Tick }

// `added` is in starting order.
pub data Offer { source: Source, added: List<Load> }

// `meets` says, for each place in the queue, whether that load is either served or happy to wait,
// so the greater of two bids is the better for the front of it. `watts` includes the columns to the
// left.
pub data Bid { offer: Offer, watts: Int, meets: List<Bool> }

pub fn Offer.has(self, id: Int) -> Bool { @added.any(load => load.id == id) }

// How a slot would stand if the offer were taken.
pub spec fn Offer.prospect(self, schedule: Schedule, at: Size) -> Prospect {
  require at < schedule.slots.size

  slot = schedule.slots[at]
  Prospect {
    supply: schedule.supply,
    connected: if @added.is_empty() { slot.live_source() } else { some(@source) },
    left: slot.running,
    own: @added,
    charger: if slot.charging is none { 0 } else { schedule.supply.charger },
    fuel: unpromised(schedule, at, :generator),
    charge: unpromised(schedule, at, :battery),
  }
}

// What a source lacks to carry the offer and one more load.
pub type Lack = nothing | room | energy

pub fn Offer.lack(self, load: Load, source: Source, schedule: Schedule, at: Size) -> Lack {
  require at < schedule.slots.size
  spec prospect = @prospect(schedule, at)
  claim if is_in_starting_order(@added) { (result is :room) == not prospect.has_room(source, load) }
  claim result is :room or (result is :energy) == not prospect.has_energy(source, load)
  claim if result is :nothing { could_carry(schedule, at, source, with_load(@added, load)) }

  // A load whose running power alone wouldn't fit is turned away without working out an order.
  (base, rating) = (total_watts(schedule.slots[at].running), schedule.supply.rating(source))
  if base + total_watts(@added) + load.watts > rating {
    proof running_power_must_fit(base, @added + [load], rating)
    return :room
  }

  wanted = with_load(@added, load)
  proof starting_order_decides(schedule.slots[at].running, wanted, @added + [load], rating)
  if not schedule.has_room(at, source, wanted) { return :room }
  if schedule.has_energy(at, source, wanted) { :nothing } else { :energy }
}

pub spec fn is_sound(offer: Offer, schedule: Schedule, at: Size, queue: [Demand]) -> Bool {
  (offer.added.is_empty() or could_carry(schedule, at, offer.source, offer.added))
    and has_no_repeats(offer.added)
    and is_in_starting_order(offer.added)
    and every load in offer.added { queue.any(demand => demand.load == load) }
}

// What a source has to give in a slot: this much energy, and all of its room but `charger` watts.
pub data Means { source: Source, energy: Int, charger: Int }

// With this much, only the room limits a bid.
pub const unlimited_energy = Int.max_value()

pub fn means_of(source: Source, schedule: Schedule, at: Size) -> Means {
  require at < schedule.slots.size

  charger = schedule.slots[at].setting().charger_watts(schedule.supply)
  Means { source, energy: schedule.available(at, source), charger }
}

// Goes down the queue, and takes each load that there's the room and the energy for.
pub fn bid_from(means: Means, schedule: Schedule, tick: Tick, queue: [Demand]) -> Bid {
  require tick.at < schedule.slots.size
  spec is_real = means == means_of(means.source, schedule, tick.at)
    and queue.all_distinct(demand => demand.load.id)
  claim if is_real { is_sound(result.offer, schedule, tick.at, queue) }
  claim result.offer.source == means.source and result.meets.size == queue.size
  claim every place, demand in queue {
    if tick.is_quiet and demand.has_time_to_wait(tick) {
      result.meets[place]
    } else {
      not result.meets[place] or not result.offer.added.is_empty()
    }
  }

  Means { source, energy, charger } = means
  rating = schedule.supply.rating(source)
  is_open =
    (source is :generator or charger == 0) and can_start(0, schedule.slots[tick.at].running, rating)
  var lineup = Lineup(schedule.watts[tick.at], rating), meets = List<Bool>()
  for place, demand in queue {
    invariant every load in lineup.order { queue[..place].any(done => done.load == load) }
    invariant has_no_repeats(lineup.order) or not queue.all_distinct(it => it.load.id)
    invariant lineup.order.is_empty()
      or (is_open
        and lineup.watts + charger <= rating
        and energy_for(schedule.supply, source, lineup.watts + charger) <= energy)

    watts = lineup.watts + demand.load.watts + charger
    fits = is_open
      and watts <= rating
      and schedule.supply.cost(source, watts) <= energy
      and lineup.try_add(demand.load)
    meets.push(fits or (tick.is_quiet and demand.has_time_to_wait(tick)))
  }

  Bid { watts: lineup.watts, offer: Offer { source, added: lineup.order }, meets }
}

// The source that a slot stays on unless the other would do better. An empty one is only on the
// battery if that has been charged for it.
pub fn usual_source(schedule: Schedule, tick: Tick) -> Source {
  require tick.at < schedule.slots.size

  slot = schedule.slots[tick.at]
  if slot.live_source() is some(source) { return source }
  if tick.is_quiet { :battery } else { slot.source }
}

// The usual source's offer, unless a changeover is allowed and would do better.
pub fn best_offer(schedule: Schedule, tick: Tick, queue: [Demand], may_change_over: Bool) -> Offer {
  require tick.at < schedule.slots.size
  proved require queue.all_distinct(demand => demand.load.id)
  claim is_sound(result, schedule, tick.at, queue)
  claim (may_change_over and not result.added.is_empty())
    or result.source == usual_source(schedule, tick)

  source = usual_source(schedule, tick)
  usual = bid_from(means_of(source, schedule, tick.at), schedule, tick, queue)
  if not may_change_over or not usual.meets.has(false) { return usual.offer }
  other = bid_from(means_of(source.other(), schedule, tick.at), schedule, tick, queue)
  if other.meets > usual.meets { other.offer } else { usual.offer }
}

// The better of the two sources' offers, if energy were no object and the charger were off.
pub fn fullest_offer(
  schedule: Schedule,
  tick: Tick,
  queue: [Demand],
  may_use_generator: Bool = true,
) -> Offer {
  require tick.at < schedule.slots.size

  ample = Means { source: :battery, energy: unlimited_energy, charger: 0 }
  battery = bid_from(ample, schedule, tick, queue)
  if not may_use_generator { return battery.offer }
  generator = bid_from(Means { ..ample, source: :generator }, schedule, tick, queue)
  if battery.meets > generator.meets { battery.offer } else { generator.offer }
}
