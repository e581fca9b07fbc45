import json
import test_tabs { BrowserTab, css, open_blank_tab, open_tab, role }
import ../example { example_estate }
import ../rules/estate/estate { Estate }
import ../rules/estate/supply { Source }
import ../rules/testing/drawn { typical_estate }
import ./visits { enter, open_estate }

with test_tabs

fn saved(tab: BrowserTab) -> Estate {
  json.try_decode<Estate>(tab.stored(:unsent, "estate") else "") else example_estate()
}

test "the outage, the fuel and the charge are saved as they're entered" {
  tab = open_tab("/")
  expect ["Outage lasts", "Fuel in the tank", "Battery charge"].map(field => tab.value(field))
    == ["24", "35", "90"]
  tab.type("Grid fails at", "06:30")
  enter(tab, "Outage lasts", "7.5")
  enter(tab, "Fuel in the tank", "12.3")
  enter(tab, "Battery charge", "40")
  estate = saved(tab)
  expect (estate.outage.start, estate.outage.length) == (13, 15)
  expect (estate.supply.generator.fuel, estate.supply.battery.charge) == (12_300, 40)
}

test "an entry that makes no sense changes nothing" {
  tab = open_tab("/")
  enter(
    tab,
    each("Outage lasts", "Fuel in the tank", "Battery charge"),
    each("", "-1", "lots", "100001", "NaN"),
  )
  expect saved(tab) == example_estate()
}

test "a refusal says what the field takes, and the plan stays as it was" {
  (field, entry, takes) = each(
    ("Outage lasts", "200", "Enter from 0.5 to 168, in half hours."),
    ("Fuel in the tank", "-3", "Enter from 0 to 100,000 litres."),
    ("Battery charge", "x", "Enter from 0 to 100. Use whole numbers."),
  )
  tab = open_tab("/")
  tab.type(field, entry)
  tab.press(each("enter", "tab"))
  expect tab.has_text(role(:alert), "{field}: {takes}") and not tab.screen().contains("isn't valid")
  expect tab.is_visible("The essentials last the whole 24 h")
  enter(tab, field, "12")
  expect not tab.is_visible(role(:alert))
}

test "a refusal is also said if Print is the next click" {
  tab = open_tab("/")
  tab.type("Fuel in the tank", "lots")
  tab.click("Print")
  expect tab.has_text(role(:alert), "Fuel in the tank: Enter from 0 to 100,000 litres.")
  expect tab.is_focused("Print") and tab.value("Fuel in the tank") == "35"
}

test "a refusal doesn't move what's being clicked" {
  tab = open_tab("/")
  tab.resize(1280, 800)
  tab.type("Outage lasts", "200")
  tab.click("Demote Tower lift")
  expect tab.has_text(css("#column-off"), "Tower lift")
  expect tab.bounding_box(role(:alert)).y < 800.0 and tab.value("Outage lasts") == "24"
}

test "a new plan doesn't move the board, which may be being clicked as the field is left" {
  set_time_limit(120s)
  tab = open_tab("/")
  tab.resize(each(1280, 1920), 2400)
  places = tab.bounding_boxes(css("#board button")).map(button => button.y)
  for (field, entry) in [
    ("Fuel in the tank", "0.5"),
    ("Fuel in the tank", "200"),
    ("Battery charge", "40"),
    ("Fuel in the tank", "35"),
    ("Outage lasts", "60"),
  ] {
    enter(tab, field, entry)
    expect tab.bounding_boxes(css("#board button")).map(button => button.y) == places
  }
}

test "a notice about anything else is still shown" {
  tab = open_tab("/")
  tab.set_storage_full(true)
  enter(tab, "Outage lasts", "20")
  expect tab.has_text(role(:alert), "Your changes couldn't be saved")
}

test "a number may be written as the reader's language has it, unless it could be two" {
  tab = open_blank_tab()
  tab.set_language("fr")
  tab.visit("/")
  enter(tab, "Outage lasts", "7,5")
  enter(tab, "Fuel in the tank", "1,000")
  expect saved(tab).outage.length == 15 and saved(tab).supply.generator.fuel == 35_000
  expect tab.has_text(role(:alert), "Fuel in the tank: That could be two numbers.")
}

test "each field of the equipment goes where it belongs" {
  tab = open_tab("/")
  tab.click("Equipment")
  tab.type("Estate", "Ikeja Court")
  tab.type("Generator rating", "6.4")
  tab.type("Fuel burnt idling", "0.5")
  tab.type("Fuel for the load", "0.45")
  tab.type("Quiet from", "22:00")
  tab.type("Quiet until", "06:00")
  tab.type("Battery capacity", "9.6")
  tab.type("Inverter rating", "3.5")
  tab.type("Charger", "2.4")
  tab.click("Save")
  expect tab.texts(css(".equipment li")) == [
    "6.4 kW generator, quiet 22:00 to 06:00",
    "9.6 kWh battery, 3.5 kW inverter, 2.4 kW charger",
  ]
  Estate { name, supply, .. } = saved(tab)
  expect (name, supply.generator.idle_burn, supply.generator.load_burn) == ("Ikeja Court", 500, 450)
  expect (supply.generator.fuel, supply.battery.charge) == (35_000, 90)
}

test "the equipment's form opens with what was saved, and refuses a negative rating" {
  tab = open_tab("/")
  tab.click("Equipment")
  tab.click("Save")
  tab.click("Equipment")
  tab.type("Inverter rating", "-2")
  tab.click("Save")
  expect tab.has_text(role(:dialog), "Enter from 0 to 1,000 kW.")
  expect saved(tab) == example_estate()
}

test "the example has no charger, and its headings count on none" {
  tab = open_tab("/")
  expect tab.texts(css(".equipment li"))[1] == "24 kWh battery, 5 kW inverter, no charger"
  expect tab.texts(css(".lasts"))
    == ["enough for 54 h", "enough for about 28½ h", "enough for about 22½ h"]
}

test "a charger that's out of range is refused" {
  tab = open_tab("/")
  tab.click("Equipment")
  (entry, doubt) =
    each(("-1", ""), ("1001", ""), ("1,001", "That could be two numbers. Write 1001 or 1.001. "))
  tab.type("Charger", entry)
  tab.click("Save")
  expect tab.texts(css("div:has(> label [name=charger]) .field-error"))
    == ["{doubt}Enter from 0 to 1,000 kW."]
  expect saved(tab) == example_estate()
}

// All that the list, the player and the timeline say.
fn reports(tab: BrowserTab) -> Text { tab.texts(css("#switching, .player, #timeline")).join(" ") }

fn set_equipment(tab: BrowserTab, field: Str, entry: Str) {
  tab.click("Equipment")
  tab.type(field, entry)
  tab.click("Save")
}

test "with no battery, no charge is shown, and what was entered is kept" {
  tab = open_tab("/")
  enter(tab, "Fuel in the tank", "10")
  set_equipment(tab, "Inverter rating", "0")
  expect tab.is_visible("The essentials would stop at 02:30 on day 2")
  expect not reports(tab).contains("21.6 kWh") and tab.value("Battery charge") == "90"
  set_equipment(tab, "Inverter rating", "5")
  expect reports(tab).contains("21.6 kWh in the battery")
}

test "with no generator, no fuel is shown, and what was entered is kept" {
  tab = open_tab("/")
  enter(tab, "Fuel in the tank", "10")
  set_equipment(tab, "Generator rating", "0")
  expect not reports(tab).contains("10 L") and tab.value("Fuel in the tank") == "10"
  set_equipment(tab, "Generator rating", "12.8")
  expect reports(tab).contains("10 L of fuel")
}

test "nothing that's reported depends on what a missing source is said to hold" {
  set_time_limit(120s)
  var full = typical_estate(each(0..8))
  full.outage.length = 4
  var empty = copy full
  match each(Source.generator, :battery) {
    :generator => (
      full.supply.generator.rating,
      empty.supply.generator.rating,
      empty.supply.generator.fuel,
    ) = (0, 0, 0)
    :battery => (
      full.supply.battery.rating,
      empty.supply.battery.rating,
      empty.supply.battery.capacity,
    ) = (0, 0, 0)
  }

  tab = open_estate(full)
  said = reports(tab)
  tab.close()
  expect said == reports(open_estate(empty))
}
