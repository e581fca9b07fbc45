// What may be done to other slots, to find one slot its energy.
import ../../schedule/schedule { Schedule }
import ../energy/allocation { make_way, runs_alike }
import ./offer { Offer, fullest_offer }
import ./outcome { lacks_energy }
import ./top_up { full_offer, is_full }
import ./turns { Demand, Tick }

pub type Leeway =
  // Nothing may, since the sources and the charging were chosen in advance.
  | fixed
  // The battery may relieve the generator of some of them.
  | relieve
  // If that isn't enough, all the earlier ones may be shared out again. That knows nothing of
  // charging, so there must be no charger.
  | rearrange
  // They may be relieved, and may charge for the slot if it would be short or it's quiet hours.
  | charge
  // They may also charge for it just to save fuel.
  | thrift

// Any charging is booked before the slot's offer is made.
pub fn Leeway.allows_charging(self) -> Bool { self is :charge | :thrift }

// The best offer for a slot, once the other slots have done what they may for it.
pub fn offer_within(
  leeway: Leeway,
  edit schedule: Schedule,
  tick: Tick,
  queue: [Demand],
  may_change_over: Bool,
) -> Offer {
  require tick.at < schedule.slots.size
  proved require queue.all_distinct(demand => demand.load.id)
  proved require leeway is not :rearrange or not schedule.supply.has_charger()
  claim runs_alike(old schedule, schedule)
    and is_full(result, schedule, tick, queue, may_change_over)
  claim every at, slot in old schedule.slots { schedule.slots[at].charging == slot.charging }
  claim may_change_over or schedule == old schedule

  if leeway is :fixed or not may_change_over {
    return full_offer(schedule, tick, queue, may_change_over)
  }

  find_fuel(edit schedule, tick.at, queue)
  offer = full_offer(schedule, tick, queue, may_change_over)
  if leeway is not :rearrange or not lacks_energy(offer, schedule, tick, queue) { return offer }
  make_way(edit schedule, tick.at, tick.start(), fullest_offer(schedule, tick, queue).added)
  full_offer(schedule, tick, queue, may_change_over)
}

// When the spare fuel won't cover a queue, the battery relieves the generator in other slots. It
// takes over the end of the outage first. It only takes earlier slots for loads that it couldn't
// simply carry now.
fn find_fuel(edit schedule: Schedule, at: Size, queue: [Demand]) {
  require at < schedule.slots.size
  claim schedule.supply == old schedule.supply and schedule.slots.size == old schedule.slots.size
  claim every index, slot in old schedule.slots {
    schedule.slots[index].running == slot.running
      and schedule.slots[index].charging == slot.charging
  }

  claim schedule.slots[at] == (old schedule).slots[at]

  wanted = schedule.supply.cost(:generator, queue.sum(demand => demand.load.watts))
  if schedule.spare_fuel >= wanted { return }
  schedule.free_fuel(at + 1, schedule.slots.size, wanted)

  in_order = queue.map(demand => demand.load).sorted_by(load => -load.kick())
  if not schedule.has_room(at, :battery, in_order) { schedule.free_fuel(0, at, wanted) }
}
