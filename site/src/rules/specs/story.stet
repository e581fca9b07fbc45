// What a plan promises the essentials, over the whole outage. Only claims use this file. It looks
// at nothing but what runs and what's reported, so no later change of source can undo it.
part proofs/story

import ../estate/clock { TimeOfDay }
import ../estate/load { Load }
import ../estate/supply { Source, Supply, energy_for }
import ../planner/slot/rota { Miss, Rota }
import ../schedule/schedule { Schedule, Slot }
import ../schedule/starting { could_start }
import ./hours { is_quiet, loud_slots, round_end, round_start, share }
import ./prospect { relies_on_charger }

// `running` has the essentials that run in each slot, and `charging_fuel` what their charging adds
// to the fuel that it burns. `misses` has theirs.
pub spec data Story {
  supply: Supply,
  start: TimeOfDay,
  running: [[Load]],
  charging_fuel: [Int],
  misses: [Miss],
}

pub spec fn story_of(schedule: Schedule, start: TimeOfDay, misses: [Miss]) -> Story {
  running = schedule.slots.map(slot => slot.running.filter(load => load.priority is :essential))
  charging_fuel = schedule.slots.map(slot => charging_fuel_of(slot, schedule.supply))
  Story { supply: schedule.supply, start, running, charging_fuel, misses }
}

pub spec fn charging_fuel_of(slot: Slot, supply: Supply) -> Int {
  claim result >= 0

  if slot.charging != :essential { return 0 }
  watts = slot.running.filter(load => load.priority is :essential).sum(load => load.watts)
  energy_for(supply, :generator, watts + supply.charger) - energy_for(supply, :generator, watts)
}

// Whether a load either runs in a slot, or is reported as missing it.
pub spec fn Story.counts(self, load: Load, at: Int) -> Bool {
  (0 <= at < @running.size and @running[at].has(load))
    or any miss in @misses { miss.load == load and miss.at == at }
}

// What a load that can wait is still owed of its round, as a slot begins.
pub spec fn Story.owed(self, load: Load, at: Int) -> Int {
  share(load, at) - range_list(round_start(at), at).count(done => @counts(load, done))
}

// The third rule of the board, for one load in one slot. A load with set hours runs or is reported
// in just those. One that can wait does until it has had its share of the round, apart from slots
// that it may sit out, and it's never left owed more than the rest of the round could give it.
pub spec fn Story.is_true_to(self, load: Load, at: Int) -> Bool {
  require 0 <= at < @running.size

  match load.timing {
    :from(from) => @counts(load, at) == ((@start + at + 48 - from) % 48 < load.daily_slots)
    :can_wait => {
      owed_after = @owed(load, at) - Int(@counts(load, at))
      0 <= owed_after < round_end(at) - at
        and (@counts(load, at) or owed_after == 0 or @may_sit_out(load, at))
    }
  }
}

// A load may hold out for the end of quiet hours, if the rest of its round has time for it.
// Otherwise some source must be able to give it a turn, and it must be waiting for something,
// which may be the charger.
pub spec fn Story.may_sit_out(self, load: Load, at: Int) -> Bool {
  require 0 <= at < @running.size

  is_quiet_now = is_quiet(@supply.generator, @start, at)
  could_have_a_turn = any source: Source {
    load.surge <= @supply.rating(source)
      and energy_for(@supply, source, load.watts)
        <= if source is :battery { most_charge(@supply) } else { @supply.stock(source) }
  }

  (is_quiet_now and @owed(load, at) <= loud_slots(@supply.generator, @start, at))
    or (could_have_a_turn and (is_quiet_now or not @running[at].is_empty()))
    or relies_on_charger(load, @supply)
}

// The battery only holds more than it began with if there's a charger.
pub spec fn most_charge(supply: Supply) -> Int {
  if supply.charger == 0 { supply.stock(:battery) } else { supply.battery.capacity }
}

// Whether a miss's reason is true. There's no room if neither source could start the load with the
// others in any order. There's no energy if one could, but none that could holds enough to have
// carried the essentials this far by itself, which for the generator includes their charging so
// far. Quiet hours never stop an essential.
pub spec fn Story.bears_out(self, miss: Miss) -> Bool {
  require miss.at < @running.size and @running.size == @charging_fuel.size

  wanted = @running[miss.at] + [miss.load]
  match miss.reason {
    :no_room => every source: Source { not could_start(0, wanted, @supply.rating(source)) }
    :no_energy => (any source: Source { could_start(0, wanted, @supply.rating(source)) })
      and every source: Source {
        if could_start(0, wanted, @supply.rating(source)) {
          so_far = @running[..miss.at].sum(loads => energy_of(loads, @supply, source))
          charging = if source is :generator { @charging_fuel[..miss.at].sum() } else { 0 }
          so_far + charging + energy_of(wanted, @supply, source) > @supply.stock(source)
        }
      }
    :quiet_hours => false
  }
}

pub spec fn energy_of(loads: [Load], supply: Supply, source: Source) -> Int {
  energy_for(supply, source, loads.sum(load => load.watts))
}

// Whether a story is of just these essentials, and deals with them truly in each of its first
// slots.
pub spec fn Story.is_true(self, essentials: [Load], until: Int) -> Bool {
  0 <= until <= @running.size
    and @running.size == @charging_fuel.size
    and (every loads in @running {
      every load in loads { essentials.has(load) }
    })
    and (every load in essentials {
      every at in 0..until { @is_true_to(load, at) }
    })
    and every miss in @misses {
      essentials.has(miss.load) and miss.at < until and @bears_out(miss)
    }
}

// Whether the essentials' rota has kept its promises in the slots before this one, and is ready for
// this one.
pub spec fn is_on_track(rota: Rota, schedule: Schedule, start: TimeOfDay, at: Int) -> Bool {
  story = story_of(schedule, start, rota.misses)
  rota.priority is :essential
    and story.is_true(rota.loads(), at)
    and (every slot in schedule.slots {
      (slot.charging is none or slot.charging == :essential)
        and every load in slot.running { load.priority is :essential }
    })
    and (every later in at..schedule.slots.size { schedule.slots[later].live_source() is none })
    and every demand in rota.demands {
      share(demand.load, at) - demand.settled == story.owed(demand.load, at)
    }
}
