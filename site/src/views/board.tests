import test_tabs { css, open_tab }
import ../rules/testing/samples { a_load, a_supply, an_estate }
import ./visits { names_in, open_estate }

with test_tabs

test "a load is dragged to another column, and is still there after a reload" {
  tab = open_tab("/")
  tab.resize(1360, 2400)
  tab.drag("Move CCTV", css("#column-off .cards"))
  tab.reload()
  expect names_in(tab, "off").has("CCTV") and not names_in(tab, "essential").has("CCTV")
}

test "the keys move a load, and Escape puts it back" {
  tab = open_estate(an_estate([a_load(1, 10), a_load(2, 10)], a_supply(), 4))
  for key in ["space", "down", "space"] { tab.press_in("Move Load 1", key) }
  expect names_in(tab, "essential") == ["Load 2", "Load 1"]
  for key in ["space", "right", "escape"] { tab.press_in("Move Load 1", key) }
  expect names_in(tab, "essential") == ["Load 2", "Load 1"]
}
