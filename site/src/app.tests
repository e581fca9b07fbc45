import test_tabs { css, open_tab, wait }
import ./example { example_estate }
import ./rules/estate/load { Load }
import ./rules/testing/samples { a_supply, an_estate }
import ./views/visits { enter, open_estate }

with test_tabs

test "a first visit shows the example estate" {
  tab = open_tab("/")
  expect tab.count(css(".load")) == 14
}

test "the page fits a phone, even with a name that has no spaces" {
  var estate = example_estate()
  estate.name = "W".repeat(80)
  estate.loads[0].name = estate.name
  estate.supply.generator.fuel = 0
  tab = open_estate(estate)
  tab.resize(360, 740)
  expect not tab.overflows_horizontally(css("html"))
}

test "a board with no loads, no generator and no battery still draws" {
  tab = open_estate(an_estate([], a_supply(rating: 0, litres: 0), 1))
  tab.click("Play the outage")
  wait(2s)
  expect tab.texts(css(".equipment li")) == ["No generator", "No battery, no charger"]
  expect tab.is_visible("There's nothing left to demote.") and tab.is_visible("Play the outage")
}

test "a large estate is planned for a whole week" {
  set_time_limit(120s)
  var estate = example_estate()
  estate.loads = List.filled_by(56, id => Load { ..estate.loads[id % 14], id, name: "Load {id}" })
  estate.supply = a_supply(rating: 48_000, litres: 40_000, inverter: 20_000, watt_hours: 90_000)
  (estate.supply.charger, estate.supply.generator.quiet_until) = each((0, 0), (16_000, 10))
  estate.outage.length = 336
  tab = open_estate(estate)
  enter(tab, "Fuel in the tank", "30000")
  expect tab.is_visible("The essentials last the whole 168 h")
}

test "nothing that a person does at random breaks the page" {
  set_time_limit(120s)
  open_tab("/").run_random_steps(60)
}
