// The order in which loads are started, so that no surge overloads the supply.
import ./load { Load, total_watts }

// The first rule of the board. With `base` watts already running, the loads are started one after
// another, and each one's surge fits on top of all that's running by then.
pub spec fn starts_safely(base: Int, loads: [Load], rating: Int) -> Bool {
  every at in 0..loads.size {
    base + loads[..at].sum(load => load.watts) + loads[at].surge <= rating
  }
}

pub fn can_start(base: Int, loads: [Load], rating: Int) -> Bool {
  claim result == starts_safely(base, loads, rating)

  var running = base
  for load in loads {
    if running + load.surge > rating { return false }
    running += load.watts
  }

  true
}

// Adds a load to a starting order. The biggest kick goes first, while there's the most room for it.
// If a set of loads can start in any order at all, it can start in this one.
pub fn with_load(order: [Load], load: Load) -> List<Load> {
  claim is_permutation(result, order + [load])

  var longer: List<Load> = order
  longer.insert(order.find_where(other => other.kick() < load.kick()) else order.size, load)
  longer
}
