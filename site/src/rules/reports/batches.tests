import ../estate/load { Priority, Watts }
import ../testing/samples { a_load }
import ./switching { charger }

fn line_sizes(starts: [Load], base: Int = 0, rating: Int = 8000) -> List<Int> {
  batches(base, starts, rating).map(batch => batch.until - batch.from)
}

fn steady(watts: [Watts]) -> List<Load> { List.filled_by(watts.size, id => a_load(id, watts[id])) }

test "a line has four loads at most, and the earlier line is filled first" {
  expect line_sizes([]).is_empty()
  expect line_sizes(steady([100; 4])) == [4]
  expect line_sizes(steady([100; 5])) == [4, 1]
  expect line_sizes(steady([100; 10])) == [4, 4, 2]
}

test "a load over 1,000 W is alone, and parts the small loads on either side" {
  expect line_sizes(steady([1000, 1000, 1001, 100])) == [2, 1, 1]
}

test "a load is small by its running power, whatever its surge" {
  expect line_sizes([a_load(1, 1000, surge: 7000), a_load(2, 1000)]) == [2]
}

test "columns don't share a line, and even a small charger has its own" {
  starts = [a_load(1, 100), a_load(2, 100, priority: :comfort), a_load(3, 100, priority: :comfort)]
  expect line_sizes(starts + [charger(100)]) == [1, 2, 1]
}

test "a line ends where one more surge would be over the rating" {
  pumps = List.filled_by(4, id => a_load(id, 500, surge: 3000))
  expect line_sizes(pumps, rating: 9000) == [3, 1]
  expect line_sizes(pumps, rating: 8999) == [2, 2]

  // What's running counts too, including the lines above.
  expect line_sizes(pumps, base: 1000) == [2, 2]
  expect line_sizes(pumps, base: 1001) == [2, 1, 1]
}

type Few = Int where 0 <= it <= 5
data DrawnLoad { size: Few, kick: Few, is_next_column: Bool }

// Whether lines of these sizes keep to the rules for sharing one, and overload nothing.
fn is_allowed(sizes: [Int], starts: [Load], base: Int, rating: Int) -> Bool {
  var done = 0
  for size in sizes {
    line = starts[done..done + size]
    drawn = base + starts[..done].sum(load => load.watts) + line.sum(load => load.surge)
    is_mixed = line.any(load => load.watts > 1000 or load.priority != line[0].priority)
    if size > 1 and (size > 4 or is_mixed or drawn > rating) { return false }
    done += size
  }

  true
}

// All the ways to write a number as a sum.
fn every_split(count: Int) -> List<List<Int>> {
  if count == 0 { return [List<Int>()] }
  var splits = List<List<Int>>()
  for last in 1..=count {
    for split in every_split(count - last) { splits.push(split + [last]) }
  }

  splits
}

test "the lines are the best of all the ways to split the starts" (
  drawn: [DrawnLoad; 8],
  room: Few,
) {
  var starts = List<Load>(), column = 0
  for id, it in drawn {
    if it.is_next_column and it.kick == 1 { column = min(column + 1, 2) }
    watts = [100, 200, 400, 700, 1000, 1001][it.size]
    starts.push(a_load(id, watts, surge: watts + it.kick * 400, priority: Priority.all[column]))
  }

  (base, rating) = (500, 4000 + room * 1000)
  allowed = every_split(8).filter(sizes => is_allowed(sizes, starts, base, rating))
  best = allowed.max_by(sizes => (-sizes.size, sizes))
  expect best == line_sizes(starts, base: base, rating: rating)
}
