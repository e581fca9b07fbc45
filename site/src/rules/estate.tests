import ./samples { a_load, a_supply, an_estate, ids }

fn three_loads() -> Estate {
  an_estate([a_load(1, 10), a_load(2, 10), a_load(3, 10, priority: :comfort)], a_supply(), 1)
}

test "a load is moved above another, or to the foot of a column" {
  var estate = three_loads()
  estate.move(2, :comfort, 3)
  expect ids(estate.column(:comfort)) == [2, 3]
  estate.move(1, :comfort, none)
  expect ids(estate.column(:comfort)) == [2, 3, 1] and estate.column(:essential).is_empty()
}

test "moving a load that has gone does nothing" {
  var estate = three_loads()
  estate.move(9, :off, none)
  expect estate == three_loads()
}
