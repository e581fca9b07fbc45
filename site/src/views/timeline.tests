import test_tabs { BrowserTab, css }
import ../rules/testing/samples { a_load, a_supply, an_estate, flat_with_a_charger }
import ./visits { open_estate }

with test_tabs

// Two slots from 23:30. The first is on the generator, and the second is in quiet hours.
fn open_outage() -> BrowserTab {
  loads = [
    a_load(1, 900, surge: 2000),
    a_load(2, 2000, priority: :important, daily_slots: 1, timing: :from(47)),
    a_load(3, 900, priority: :comfort),
    a_load(4, 10, priority: :off),
  ]
  var estate = an_estate(loads, a_supply(litres: 5, inverter: 3000, watt_hours: 1200), 2)
  estate.outage.start = 47
  estate.supply.generator.quiet_until = 10
  open_estate(estate)
}

fn points(tab: BrowserTab, selector: Str) -> Text { tab.attribute(css(selector), "points") else "" }

test "the rows are labelled, and leave out what's off" {
  tab = open_outage()
  expect tab.texts(css(".tick")) == ["23:30", "Day 2"]
  expect tab.texts(css(".track .lane-label")) == ["Load 1", "Load 2", "Load 3"]
  expect tab.texts(css(".chart small")) == ["peak 3.8 kW", "5 L to 1.2 L", "1.2 kWh to 0.2 kWh"]
  expect tab.texts(css(".sources span")) == ["Generator", "Battery"]
  expect tab.attribute(css(".sources [data-tone=battery]"), "style") == "left: 50%; width: 50%;"
}

test "the power chart stacks the columns under the rating of the source in use" {
  tab = open_outage()
  expect points(tab, ".power .rating") == "0,0 0,10000 1,10000 1,3000 2,3000 2,0"
  expect points(tab, ".power [data-tone=essential]") == "0,0 0,900 1,900 1,900 2,900 2,0"
  expect points(tab, ".power [data-tone=important]") == "0,0 0,2900 1,2900 1,900 2,900 2,0"
  expect points(tab, ".power [data-tone=comfort]") == "0,0 0,3800 1,3800 1,1800 2,1800 2,0"
  expect tab.attribute(css(".power .surge[x1='1']"), "y2") == "2000"
}

test "the fuel and the battery are drawn with their reserves" {
  tab = open_outage()
  expect points(tab, "[data-tone=generator] .left") == "0,0 0,5000 1,1200 2,1200 2,0"
  expect points(tab, "[data-tone=generator] .reserved") == "0,0 0,900 1,0 2,0 2,0"
  expect points(tab, "[data-tone=battery] .left") == "0,0 0,1200 1,1200 2,200 2,0"
  expect points(tab, "[data-tone=battery] .reserved") == "0,0 0,500 1,500 2,0 2,0"
}

test "a line marks where the essentials stop, if they do" {
  expect open_outage().count(css(".timeline .stop")) == 0
  tab = open_estate(an_estate([a_load(1, 1000)], a_supply(litres: 3), 4))
  expect tab.attribute(css(".timeline .stop"), "style") == "left: 75%;"
}

test "the charger has a row, a share of the power and a rise in the battery's chart" {
  expect open_outage().count(css(".charger")) == 0
  flats = a_load(1, 900, priority: :important)
  tab = open_estate(an_estate([flats], flat_with_a_charger, 4, start: 44))
  expect tab.texts(css(".track .lane-label")) == ["Charger", "Load 1"]
  expect tab.attribute(css(".charger .ran"), "style") == "left: 25%; width: 25%;"
  expect points(tab, ".power [data-tone=battery]")
    == "0,0 0,900 1,900 1,4900 2,4900 2,900 3,900 3,900 4,900 4,0"
  expect points(tab, "[data-tone=battery] .left") == "0,0 0,0 1,0 2,1800 3,1300 4,800 4,0"
  expect tab.attribute(css("[data-tone=battery] .level"), "viewBox") == "0 0 4 1800"
  expect tab.texts(css(".chart small"))[2] == "0 kWh to 0.8 kWh, peak 1.8 kWh"
}

test "a charger that stays off has an empty row" {
  tab = open_estate(an_estate([a_load(1, 900)], flat_with_a_charger, 2, start: 20))
  expect tab.count(css(".charger")) == 1 and tab.count(css(".charger .ran")) == 0
}
