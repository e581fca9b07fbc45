import ../testing/samples { a_load, a_supply, an_estate, ids }

fn three_loads() -> Estate {
  an_estate([a_load(1, 10), a_load(2, 10), a_load(3, 10, priority: :comfort)], a_supply(), 1)
}

test "a load is moved above another, or to the foot of a column" {
  var estate = three_loads()
  estate.move(2, :comfort, 3)
  expect ids(estate.column(:comfort)) == [2, 3]
  estate.move(1, :comfort, none)
  expect ids(estate.column(:comfort)) == [2, 3, 1] and estate.column(:essential).is_empty()
}

test "moving a load that has gone does nothing" {
  var estate = three_loads()
  estate.move(9, :off, none)
  expect estate == three_loads()
}

test "a saved load keeps its place, unless it has changed column" {
  var estate = three_loads()
  estate.save(a_load(1, 99))
  expect estate.column(:essential).map(load => load.watts) == [99, 10]
  estate.save(a_load(1, 99, priority: :comfort))
  expect ids(estate.column(:comfort)) == [3, 1] and estate.unused_id() == 4
}
