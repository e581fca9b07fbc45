// Which starts share a line of the switching list, and so are switched on at the same moment.
import ./load { Load, total_surge, total_watts }
import ./switching { is_charger }

const most_small_watts = 1000
const most_breakers_in_a_hand = 4

// The starts on one line, by their places in the starting order.
pub data Batch { from: Size, until: Size }

// Splits the starts into as few lines as it can, with `base` watts running before the first.
pub fn batches(base: Int, starts: [Load], rating: Int) -> List<Batch> {
  var list = List<Batch>(), from: Size = 0, running = base
  while from < starts.size {
    var until: Size = from + 1
    while until < starts.size and can_share(running, starts[from..until + 1], rating) { until += 1 }
    list.push(Batch { from, until })
    running += total_watts(starts[from..until])
    from = until
  }

  list
}

// Loads that start together surge together, so they may not fit even though they would in turn.
fn can_share(running: Int, loads: [Load], rating: Int) -> Bool {
  loads.size <= most_breakers_in_a_hand
    and loads.all(load => is_small(load) and load.priority == loads[0].priority)
    and running + total_surge(loads) <= rating
}

fn is_small(load: Load) -> Bool { load.watts <= most_small_watts and not is_charger(load) }
