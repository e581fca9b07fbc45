// Which starts share a line of the switching list, and so are switched on at the same moment.
import ../estate/load { Load, total_surge, total_watts }
import ./switching { is_charger }

const most_small_watts = 1000
const most_breakers_in_a_hand = 4

// The starts on one line, by their places in the starting order.
pub data Batch { from: Size, until: Size }

// Whether these starts may be on one line. If there are several, they're up to four small loads of
// one column, which the charger never is, and their surges fit at once on top of what's running.
pub spec fn may_be_a_line(base: Int, starts: [Load], from: Int, until: Int, rating: Int) -> Bool {
  if not (0 <= from < until <= starts.size) { return false }
  (running, line) = (base + starts[..from].sum(load => load.watts), starts[from..until])
  line.size == 1
    or (line.size <= 4
      and (every load in line {
        load.watts <= 1000 and load.priority is not :off and load.priority == line[0].priority
      })
      and running + line.sum(load => load.surge) <= rating)
}

// How many starts are on the first `count` lines.
pub spec fn starts_in(list: [Batch], count: Int) -> Int {
  require 0 <= count <= list.size

  if count == 0 { 0 } else { list[count - 1].until }
}

// Whether each line is allowed and takes up where the last left off, until every start has one.
pub spec fn is_split(list: [Batch], base: Int, starts: [Load], rating: Int) -> Bool {
  starts_in(list, list.size) == starts.size and every index, batch in list {
    batch.from == starts_in(list, index)
      and may_be_a_line(base, starts, batch.from, batch.until, rating)
  }
}

// Splits the starts into as few lines as it can, with `base` watts running before the first.
pub fn batches(base: Int, starts: [Load], rating: Int) -> List<Batch> {
  claim is_split(result, base, starts, rating)
  claim every batch in result {
    not may_be_a_line(base, starts, batch.from, batch.until + 1, rating)
  }

  var list = List<Batch>(), from: Size = 0, running = base
  while from < starts.size {
    invariant from == starts_in(list, list.size) and from <= starts.size
    invariant running == base + starts[..from].sum(load => load.watts)

    var until: Size = from + 1
    while until < starts.size and can_share(running, starts[from..until + 1], rating) {
      invariant may_be_a_line(base, starts, from, until, rating)

      until += 1
    }

    list.push(Batch { from, until })
    running += total_watts(starts[from..until])
    from = until
  }

  list
}

// Loads that start together surge together, so they may not fit even though they would in turn.
fn can_share(running: Int, loads: [Load], rating: Int) -> Bool {
  loads.size <= most_breakers_in_a_hand
    and loads.all(load => is_small(load) and load.priority == loads[0].priority)
    and running + total_surge(loads) <= rating
}

fn is_small(load: Load) -> Bool { load.watts <= most_small_watts and not is_charger(load) }

// No other split has fewer lines, or has got further by any line.
pub proof fn no_split_is_better(other: [Batch], base: Int, starts: [Load], rating: Int) {
  require is_split(other, base, starts, rating)
  claim if batches(base, starts, rating) returns list {
    list.size <= other.size and every index, batch in list { other[index].until <= batch.until }
  }

  if batches(base, starts, rating) returns list {
    prove every count in 0..=min(list.size, other.size) {
      starts_in(other, count) <= starts_in(list, count)
    } by {
      stays_ahead(list, other, count, base, starts, rating)
    }
  }
}

proof fn stays_ahead(
  list: [Batch],
  other: [Batch],
  count: Int,
  base: Int,
  starts: [Load],
  rating: Int,
) {
  require is_split(list, base, starts, rating) and is_split(other, base, starts, rating)
  require every batch in list {
    not may_be_a_line(base, starts, batch.from, batch.until + 1, rating)
  }

  require 0 <= count <= min(list.size, other.size)
  claim starts_in(other, count) <= starts_in(list, count)

  if count == 0 { return }
  stays_ahead(list, other, count - 1, base, starts, rating)
  (mine, theirs) = (list[count - 1], other[count - 1])
  if mine.until < theirs.until {
    part_of_a_line(theirs, mine.from, mine.until + 1, base, starts, rating)
  }
}

// Any part of a line could be a line too, since a load draws no more once it's running.
proof fn part_of_a_line(
  line: Batch,
  from: Int,
  until: Int,
  base: Int,
  starts: [Load],
  rating: Int,
) {
  require may_be_a_line(base, starts, line.from, line.until, rating)
  require line.from <= from < until <= line.until
  claim may_be_a_line(base, starts, from, until, rating)
}
