import test_tabs { css, open_tab }
import ../rules/testing/samples { a_load, a_supply, an_estate }
import ./visits { names_in, open_estate }

with test_tabs

test "a card shows what its load draws, and when" {
  loads = [
    a_load(1, 2200, surge: 8800, daily_slots: 7, timing: :can_wait),
    a_load(2, 600, daily_slots: 24, timing: :from(37)),
    a_load(3, 150),
  ]
  tab = open_estate(an_estate(loads, a_supply(), 4))
  expect tab.texts(css(".facts span")) == [
    "2.2 kW, surge 8.8 kW",
    "3½ h a day, can wait",
    "600 W",
    "18:30 to 06:30",
    "150 W",
    "All day",
  ]
}

test "a load is dragged to another column, and is still there after a reload" {
  tab = open_tab("/")
  tab.resize(1360, 2400)
  tab.drag("Move CCTV", css("#column-off .cards"))
  tab.reload()
  expect names_in(tab, "off").has("CCTV") and not names_in(tab, "essential").has("CCTV")
}

test "the keys move a load, and Escape puts it back" {
  tab = open_estate(an_estate([a_load(1, 10), a_load(2, 10)], a_supply(), 4))
  for key in ["space", "down", "space"] { tab.press_in("Move Load 1", key) }
  expect names_in(tab, "essential") == ["Load 2", "Load 1"]
  for key in ["space", "right", "escape"] { tab.press_in("Move Load 1", key) }
  expect names_in(tab, "essential") == ["Load 2", "Load 1"]
}

test "two pumps that don't fit together take turns" {
  pumps = [1, 2].map(id => a_load(id, 6000, daily_slots: 16, timing: :can_wait))
  tab = open_estate(an_estate(pumps, a_supply(), 8))
  expect tab.texts(css(".fate")) == ["Gets 2 h in turns", "Gets 2 h in turns"]
  expect tab.attribute(css("#load-2 .ran"), "style") == "left: 50%; width: 50%;"
}

test "a card shows when its load runs, and why it goes short" {
  loads = [
    a_load(1, 1000),
    a_load(2, 1000, priority: :important),
    a_load(3, 9500, priority: :comfort),
    a_load(4, 10, priority: :comfort, daily_slots: 2, timing: :from(30)),
    a_load(5, 10, priority: :off),
  ]
  tab = open_estate(an_estate(loads, a_supply(litres: 11), 8))
  expect tab.texts(css(".fate")) == [
    "Gets all 4 h",
    "1½ h of 4 h: low energy",
    "0 h of 4 h: over the rating",
    "Not due in this outage",
  ]
  expect tab.attribute(css("#load-2 .ran"), "style") == "left: 0%; width: 37.5%;"
  expect tab.attribute(css("#load-2 .missed"), "style") == "left: 37.5%; width: 62.5%;"
}
