fn bank_of(capacity: WattHours, stock: WattHours, flows: [Flow]) -> Bank {
  var bank = Bank(capacity, stock, flows.size)
  for at, flow in flows {
    if -flow <= bank.available(at) { bank.set_flow(at, flow) }
  }

  bank
}

test "the slot that fills the battery loses the excess" {
  expect bank_of(2000, 0, [1800, 1800, -500]).levels == [0, 1800, 2000, 1500]
}

test "charge can't be drawn before it's stored, or if a later slot needs it" {
  bank = bank_of(5000, 100, [0, 1800, 0, -1500])
  expect [0, 2, 3].map(at => bank.available(at)) == [100, 400, 1900]
}

type Small = Int where -9 <= it <= 9

test "a slot can draw just what leaves the battery never below empty" (flows: [Small; 8]) {
  bank = bank_of(12, 5, flows.map(flow => flow))
  for at in 0..8 {
    for extra in [0, 1] {
      var level = 5, is_overdrawn = false
      for other, flow in bank.flows {
        level = min(12, level + if other == at { -bank.available(at) - extra } else { flow })
        if level < 0 { is_overdrawn = true }
      }

      expect is_overdrawn == (extra == 1)
    }
  }
}
