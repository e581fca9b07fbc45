import test_tabs { BrowserTab, css }
import ../rules/testing/samples { a_load, a_supply, an_estate }
import ./visits { names_in, open_estate }

with test_tabs

// The tank holds 61 slots of a kilowatt.
fn open_board() -> BrowserTab {
  loads = [
    a_load(1, 1000),
    a_load(2, 2000),
    a_load(3, 3000, priority: :important),
    a_load(4, 1, priority: :comfort),
    a_load(5, 5000, priority: :off),
  ]
  open_estate(an_estate(loads, a_supply(litres: 61), 4))
}

test "each card but those that are off shows what its demotion buys" {
  expect open_board().texts(css(".demote")) == ["+5 h", "+20½ h", "+5 h", "under ½ h"]
}

test "a demotion buys just what it promised" {
  tab = open_board()
  expect tab.texts(css(".reach .figure"))[0] == "10 h"
  tab.click("Demote Load 2 to Important: +20½ h")
  expect tab.texts(css(".reach .figure"))[0] == "30½ h"
  expect names_in(tab, "important") == ["Load 3", "Load 2"]
}

test "the table has the best buy first, and demotes too" {
  tab = open_board()
  expect tab.texts(css(".demotions td"))[..6]
    == ["Load 2", "Essential → Important", "10 h", "30½ h", "+20½ h", "Demote"]
  tab.click("Demote Load 4")
  expect names_in(tab, "off") == ["Load 5", "Load 4"]
}

test "a gain that goes past the week is shown as a least amount" {
  loads = [a_load(1, 1), a_load(2, 2000, priority: :important)]
  tab = open_estate(an_estate(loads, a_supply(litres: 21), 4))
  expect tab.texts(css(".demote")) == ["no change", "+163 h or more"]
}

test "a demotion that lets in a hungrier load shows as a loss" {
  tab = open_estate(an_estate([a_load(1, 3000), a_load(2, 9000)], a_supply(litres: 18), 4))
  expect tab.texts(css(".demote"))[0] == "−2 h"
}

test "the times and the gains are counted from when the grid fails" {
  loads = [
    a_load(1, 1000, daily_slots: 24, timing: :from(36)),
    a_load(2, 2000, priority: :important, daily_slots: 8, timing: :from(38)),
    a_load(3, 4000, priority: :comfort, daily_slots: 4, timing: :from(34)),
  ]
  tab = open_estate(an_estate(loads, a_supply(litres: 20), 4))
  expect tab.texts(css(".reach .figure")) == ["22 h", "about 20 h", "about 18 h"]
  tab.type("Grid fails at", "17:00")
  expect tab.texts(css(".reach .figure")) == ["11 h", "about 5 h", "about 2 h"]
  expect tab.texts(css(".lasts"))
    == ["enough for 11 h", "enough for about 5 h", "enough for about 2 h"]
  expect tab.texts(css(".demote")) == ["+157 h or more", "+6 h", "+3 h"]
}

test "a time that leaves out a load says so, and the demotions that make room are shown" {
  loads = [a_load(1, 6000), a_load(2, 6000), a_load(3, 10)]
  tab = open_estate(an_estate(loads, a_supply(litres: 9000), 4))
  expect tab.has_text(css(".finding"), "Demote an essential")
  expect tab.texts(css(".demote")) == ["makes room", "makes room", "no change"]
  expect tab.texts(css("#column-essential .lasts")) == ["enough for 7 days+, but not all fit"]
}

test "an estate with no supply isn't said to have enough for a week" {
  tab = open_estate(an_estate([a_load(1, 10)], a_supply(rating: 0, litres: 0), 4))
  expect tab.texts(css(".reach .figure"))[0] == "7 days+, but not all fit"
}
