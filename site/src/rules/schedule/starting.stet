// The order in which loads are started, so that no surge overloads the supply.
import ../estate/load { Load, total_watts }

// The first rule of the board. With `base` watts already running, the loads are started one after
// another, and each one's surge fits on top of all that's running by then.
pub spec fn starts_safely(base: Int, loads: [Load], rating: Int) -> Bool {
  every at in 0..loads.size {
    base + loads[..at].sum(load => load.watts) + loads[at].surge <= rating
  }
}

pub fn can_start(base: Int, loads: [Load], rating: Int) -> Bool {
  claim result == starts_safely(base, loads, rating)

  var running = base
  for load in loads {
    if running + load.surge > rating { return false }
    running += load.watts
  }

  true
}

// Whether there's any order in which these loads start safely, as the two lemmas below show. Of the
// loads that kick at least as hard as a given one, whichever starts last has the rest running.
pub spec fn could_start(base: Int, loads: [Load], rating: Int) -> Bool {
  every load in loads {
    base + watts_kicking(loads, load.kick()) + load.kick() <= rating
  }
}

spec fn watts_kicking(loads: [Load], least_kick: Int) -> Int {
  loads.sum(load => if load.kick() >= least_kick { load.watts } else { 0 })
}

pub spec fn is_in_starting_order(loads: [Load]) -> Bool {
  every later in 0..loads.size {
    every earlier in 0..later { loads[earlier].kick() >= loads[later].kick() }
  }
}

// Adds a load to a starting order. The biggest kick goes first, while there's the most room for it.
pub fn with_load(order: [Load], load: Load) -> List<Load> {
  claim is_permutation(result, order + [load])
  claim if is_in_starting_order(order) { is_in_starting_order(result) }

  var longer: List<Load> = order
  insert_in_order(edit longer, load)
  longer
}

fn insert_in_order(edit order: List<Load>, load: Load) {
  claim is_permutation(order, old order + [load])
  claim if is_in_starting_order(old order) { is_in_starting_order(order) }

  kick = load.kick()
  order.insert(order.partition_point(other => other.kick() >= kick), load)
}

// A starting order that's built up a load at a time, on top of `base` watts. `watts` includes
// those.
pub type Lineup {
  pub readonly base: Int,
  pub readonly rating: Int,
  pub readonly order: List<Load> = [],
  pub readonly watts: Int,
}
  claim is_in_starting_order(@order) and starts_safely(@base, @order, @rating)
  claim @watts == @base + @order.sum(load => load.watts)

pub fn Lineup.new(base: Int, rating: Int) -> Lineup {
  claim result.base == base and result.rating == rating and result.order.is_empty()

  Lineup { base, rating, watts: base }
}

// Adds a load, if they could all still be started.
pub fn Lineup.try_add(edit self, load: Load) -> Bool {
  claim @base == old @base and @rating == old @rating
  claim if result { is_permutation(@order, old @order + [load]) } else { @order == old @order }

  // If there's room for the biggest kick on top of everything, the order needn't be tried.
  kick = max(load.kick(), @order.first()?.kick() else 0)
  if @watts + load.watts + kick <= @rating {
    insert_in_order(edit @order, load)
  } else {
    longer = with_load(@order, load)
    if not can_start(@base, longer, @rating) { return false }
    @order = longer
  }

  @watts += load.watts
  true
}

// If some order of the loads starts safely, `could_start` says so.
pub proof fn no_order_does_better(base: Int, order: [Load], loads: [Load], rating: Int) {
  require is_permutation(order, loads) and starts_safely(base, order, rating)
  claim could_start(base, loads, rating)

  prove every load in loads {
    base + watts_kicking(loads, load.kick()) + load.kick() <= rating
  } by {
    last_to_start(base, order, rating, load.kick())
  }
}

proof fn last_to_start(base: Int, order: [Load], rating: Int, kick: Int) {
  require starts_safely(base, order, rating) and any load in order { load.kick() >= kick }
  claim base + watts_kicking(order, kick) + kick <= rating

  rest = order[..order.size - 1]
  if order[rest.size].kick() < kick { last_to_start(base, rest, rating, kick) }
}

// If `could_start` says that some order would do, the starting order does.
pub proof fn starting_order_is_enough(base: Int, order: [Load], loads: [Load], rating: Int) {
  require is_permutation(order, loads) and is_in_starting_order(order)
  require could_start(base, loads, rating)
  claim starts_safely(base, order, rating)

  prove every at in 0..order.size {
    base + order[..at].sum(load => load.watts) + order[at].surge <= rating
  } by {
    kick = order[at].kick()
    prove watts_kicking(order[..at + 1], kick) == order[..at + 1].sum(load => load.watts)
  }
}

// So trying the starting order, after some other loads, settles whether any order would do.
pub proof fn starting_order_decides(first: [Load], order: [Load], loads: [Load], rating: Int) {
  require is_permutation(order, loads)

  spec base = first.sum(load => load.watts)
  claim if is_in_starting_order(order) {
    starts_safely(0, first + order, rating)
      == (starts_safely(0, first, rating) and could_start(base, loads, rating))
  }

  if starts_safely(base, order, rating) { no_order_does_better(base, order, loads, rating) }
  if is_in_starting_order(order) and could_start(base, loads, rating) {
    starting_order_is_enough(base, order, loads, rating)
  }
}

pub proof fn running_power_must_fit(base: Int, loads: [Load], rating: Int) {
  require not loads.is_empty()
  claim if could_start(base, loads, rating) { base + loads.sum(load => load.watts) <= rating }

  prove watts_kicking(loads, gentlest(loads).kick()) == loads.sum(load => load.watts)
}

spec fn gentlest(loads: [Load]) -> Load {
  require not loads.is_empty()
  claim loads.has(result) and every load in loads { result.kick() <= load.kick() }

  if loads.size == 1 { return loads[0] }
  rest = gentlest(loads[1..])
  if rest.kick() < loads[0].kick() { rest } else { loads[0] }
}
