import test_tabs { css, open_tab, wait }
import ./example { example_estate }
import ./rules/estate/load { Load }
import ./rules/testing/samples { a_supply, an_estate }
import ./views/visits { enter, fate, open_estate, verdict }

with test_tabs

test "a first visit shows the example estate" {
  tab = open_tab("/")
  expect tab.count(css(".load")) == 14
}

test "README.md's example runs as it's shown" {
  tab = open_tab("/")
  expect verdict(tab)[0] == "The essentials last the whole 24 h"
  enter(tab, "Fuel in the tank", "5")
  expect verdict(tab)[0] == "The essentials would stop at 07:30 on day 2"
  expect tab.texts(css("#column-essential .lasts")) == ["enough for 12½ h"]

  tab.click("Demote Borehole pump to Important: +15½ h")
  expect verdict(tab)[0] == "The essentials last the whole 24 h"
  expect tab.texts(css("#column-essential .lasts")) == ["enough for 28 h"]
  tab.click("Play the outage")
  expect [6, 7].all(id => fate(tab, id) == "3 h of 13 h: low energy")

  tab.click("Print")
  expect tab.texts(css(".basis, #switching-0 :is(h3, .stop, .changeover, .what, .peak)")) == [
    "For 24 h from 19:00, with 5 L of fuel and 21.6 kWh in the battery.",
    "19:00",
    "Switch every load off.",
    "Start the generator, and change over to it.",
    "Switch on together: Main gate, Clinic fridge, CCTV, Street lights",
    "peak 2.45 kW of 12.8 kW",
    "Switch on Borehole pump",
    "peak 9.9 kW of 12.8 kW",
    "Switch on Sewage pump",
    "peak 9.3 kW of 12.8 kW",
    "Switch on together: Shop freezers, Block A flats, Block B flats",
    "peak 11.2 kW of 12.8 kW",
  ]
}

test "the page fits a phone, even with a name that has no spaces" {
  var estate = example_estate()
  estate.name = "W".repeat(80)
  estate.loads[0].name = estate.name
  estate.supply.generator.fuel = 0
  tab = open_estate(estate)
  tab.resize(360, 740)
  expect not tab.overflows_horizontally(css("html"))
}

test "a board with no loads, no generator and no battery still draws" {
  tab = open_estate(an_estate([], a_supply(rating: 0, litres: 0), 1))
  tab.click("Play the outage")
  wait(2s)
  expect tab.texts(css(".equipment li")) == ["No generator", "No battery, no charger"]
  expect tab.is_visible("There's nothing left to demote.") and tab.is_visible("Play the outage")
}

test "a large estate is planned for a whole week" {
  set_time_limit(120s)
  var estate = example_estate()
  estate.loads = List.filled_by(56, id => Load { ..estate.loads[id % 14], id, name: "Load {id}" })
  estate.supply = a_supply(rating: 48_000, litres: 40_000, inverter: 20_000, watt_hours: 90_000)
  (estate.supply.charger, estate.supply.generator.quiet_until) = each((0, 0), (16_000, 10))
  estate.outage.length = 336
  tab = open_estate(estate)
  enter(tab, "Fuel in the tank", "30000")
  expect tab.is_visible("The essentials last the whole 168 h")
}

test "nothing that a person does at random breaks the page" {
  set_time_limit(120s)
  open_tab("/").run_random_steps(60)
}
