import test_tabs { css, open_tab }
import ../rules/samples { a_load, a_supply, an_estate }
import ./visits { names_in, open_estate }

with test_tabs

test "a card shows what its load draws, and when" {
  loads = [
    a_load(1, 2200, surge: 8800, daily_slots: 7, timing: :can_wait),
    a_load(2, 600, daily_slots: 24, timing: :from(37)),
    a_load(3, 150),
  ]
  tab = open_estate(an_estate(loads, a_supply(), 4))
  expect tab.texts(css(".facts span")) == [
    "2.2 kW, surge 8.8 kW",
    "3½ h a day, can wait",
    "600 W",
    "18:30 to 06:30",
    "150 W",
    "All day",
  ]
}

test "a load is dragged to another column, and is still there after a reload" {
  tab = open_tab("/")
  tab.resize(1360, 2400)
  tab.drag("Move CCTV", css("#column-off .cards"))
  tab.reload()
  expect names_in(tab, "off").has("CCTV") and not names_in(tab, "essential").has("CCTV")
}

test "the keys move a load, and Escape puts it back" {
  tab = open_estate(an_estate([a_load(1, 10), a_load(2, 10)], a_supply(), 4))
  for key in ["space", "down", "space"] { tab.press_in("Move Load 1", key) }
  expect names_in(tab, "essential") == ["Load 2", "Load 1"]
  for key in ["space", "right", "escape"] { tab.press_in("Move Load 1", key) }
  expect names_in(tab, "essential") == ["Load 2", "Load 1"]
}
