import ../testing/samples { a_load, ids }

type Small = Int where 1 <= it <= 9

fn in_order(loads: [Load]) -> List<Load> {
  var order = List<Load>()
  for load in loads { order = with_load(order, load) }
  order
}

fn can_start_somehow(base: Int, loads: [Load], rating: Int) -> Bool {
  for at, first in loads {
    if base + first.surge > rating { continue }
    if can_start_somehow(base + first.watts, loads[..at] + loads[at + 1..], rating) { return true }
  }

  loads.is_empty()
}

test "a surge may reach the rating, but not pass it" {
  pump = a_load(1, 1000, surge: 4000)
  expect can_start(1000, [pump], 5000)
  expect not can_start(1001, [pump], 5000)
}

test "the biggest kick goes first, even if another load's surge is bigger" {
  heater = a_load(1, 4000, surge: 4200)
  pump = a_load(2, 1000, surge: 4000)
  expect ids(in_order([heater, pump])) == [2, 1]
  expect can_start(0, [pump, heater], 5200) and not can_start(0, [heater, pump], 5200)
}

test "no other order starts loads that this one can't" (sizes: [(Small, Small); 5], room: Small) {
  var loads = List<Load>()
  for id, (watts, kick) in sizes { loads.push(a_load(id, watts, surge: watts + kick * 2)) }
  rating = total_watts(loads) + room
  expect can_start(0, in_order(loads), rating) == can_start_somehow(0, loads, rating)
}
