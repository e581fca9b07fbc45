import ../../testing/samples { a_load, a_supply }

// Plays a day from midnight with room for one load at a time, and returns who had each slot.
fn one_at_a_time(loads: [Load], quiet_until: TimeOfDay = 0) -> Text {
  generator = Generator { ..a_supply().generator, quiet_until }
  var demands = loads.map(load => Demand(load)), turns = ""
  for at in 0..48 {
    tick = Tick(at, 0, generator)
    chosen = queue(demands, tick).first()?.load.id
    turns.add(if chosen is some(id) { "{id}" } else { "." })
    for edit demand in demands {
      demand.record(tick, if chosen == demand.load.id { :ran } else { :rested })
    }
  }

  turns
}

fn waiting(id: Int, daily_slots: load.DailySlots) -> Load {
  a_load(id, 1000, daily_slots: daily_slots, timing: :can_wait)
}

test "a load gets half of its hours in each round, and the odd half hour first" {
  expect one_at_a_time([waiting(1, 7)]) == "1111....................111....................."
}

test "two loads take turns of two hours" {
  expect one_at_a_time([waiting(1, 16), waiting(2, 16)])
    == "1111222211112222........1111222211112222........"
}

test "a load that wants more hours gets more turns" {
  expect one_at_a_time([waiting(1, 48), waiting(2, 24)])
    == "111122221111111122221111111122221111111122221111"
}

test "set hours come before a turn, wherever they are in the column" {
  lights = a_load(2, 100, daily_slots: 2, timing: :from(1))
  expect one_at_a_time([waiting(1, 8), lights]).starts_with("122111..")
}

test "a turn that begins late isn't cut short" {
  lights = a_load(3, 100, daily_slots: 3, timing: :from(0))
  expect one_at_a_time([waiting(1, 16), waiting(2, 16), lights]).starts_with("3331111122222222111.")
}

test "a load waits for the end of quiet hours, unless that would leave too little time" {
  expect one_at_a_time([waiting(1, 8)], quiet_until: 10).starts_with("..........1111.")
  expect one_at_a_time([waiting(1, 32)], quiet_until: 10).starts_with("11........11111111111111")
}
