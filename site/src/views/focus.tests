// Where the keyboard is left after a card has moved or gone.
import test_tabs { css, open_tab, role }
import ../rules/estate/load { Priority }
import ../rules/testing/samples { a_load, a_supply, an_estate }
import ./visits { names_in, open_estate }

with test_tabs

test "the focus follows a demoted card, and a removed one leaves it on Add a load" {
  tab = open_tab("/")
  tab.press_in("Demote CCTV to Important: +7 h", "enter")
  expect tab.is_focused(css("#column-important #load-3"))
  expect tab.name_of(css("#load-3")) == "CCTV"
  tab.press("tab")
  expect tab.is_focused("Edit CCTV")
  tab.press("enter")
  tab.press_in("Remove", "enter")
  expect tab.is_focused("Add a load to Important") and not names_in(tab, "important").has("CCTV")
}

test "the focus follows a card to Off, where it has no Demote" {
  tab = open_tab("/")
  tab.press_in("Demote Tower lift to Off: +1½ h", "enter")
  expect tab.is_focused(css("#column-off #load-10"))
}

test "the focus stays in the column if Undo takes its card away" {
  tab = open_tab("/")
  tab.press_in("Demote CCTV to Important: +7 h", "enter")
  tab.press("ctrl+z")
  expect names_in(tab, "essential").has("CCTV") and tab.is_focused(css("#column-important"))
}

test "a column that's chosen in the form only takes the focus if it's saved" {
  (button, focused) = each(
    ("Save", css("#column-comfort #load-3")),
    ("Remove", "Add a load to Essential"),
    ("Cancel", "Edit CCTV"),
  )
  tab = open_tab("/")
  tab.press_in("Edit CCTV", "enter")
  tab.type("Column", "Comfort")
  tab.press_in(button, "enter")
  expect tab.is_focused(focused)
}

test "a card that's saved in its own column leaves the focus on its Edit" {
  tab = open_tab("/")
  tab.press_in("Edit CCTV", "enter")
  tab.type("Running power", "150")
  tab.press("enter")
  expect tab.is_focused("Edit CCTV")
}

test "no button on the board loses the focus, however its form is left" {
  set_time_limit(120s)
  loads = Priority.all.map(priority => a_load(Int(priority), 10, priority: priority))
  tab = open_estate(an_estate(loads, a_supply(), 1))
  tab.focus("Move Load 0")
  for _ in 0..each(0..tab.count(css("#board button"))) { tab.press("tab") }
  tab.press("enter")
  if tab.is_visible(role(:dialog)) {
    tab.type("Name", "Pump")
    tab.type("Running power", "20")
    tab.type("Column", each("Essential", "Off"))
    exits = tab.texts(css("dialog button"))
    tab.press_in(exits[each(0..exits.size)], "enter")
  }

  expect tab.count(css(".column :focus")) == 1
}
