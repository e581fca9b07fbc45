// Where the keyboard is left after a card has moved or gone.
import test_tabs { css, open_tab }
import ./visits { names_in }

with test_tabs

test "the focus follows a demoted card, and a removed one leaves it on Add a load" {
  tab = open_tab("/")
  tab.press_in("Demote CCTV to Important: +6 h", "enter")
  expect tab.is_focused(css("#column-important #load-3"))
  expect tab.name_of(css("#load-3")) == "CCTV"
  tab.press("tab")
  expect tab.is_focused("Edit CCTV")
  tab.press("enter")
  tab.press_in("Remove", "enter")
  expect tab.is_focused("Add a load to Important") and not names_in(tab, "important").has("CCTV")
}

test "the focus follows a card to Off, where it has no Demote" {
  tab = open_tab("/")
  tab.press_in("Demote Tower lift to Off: +½ h", "enter")
  expect tab.is_focused(css("#column-off #load-10"))
}

test "a column that's chosen in the form only takes the focus if it's saved" {
  (button, focused) = each(
    ("Save", css("#column-comfort #load-3")),
    ("Remove", "Add a load to Essential"),
    ("Cancel", "Edit CCTV"),
  )
  tab = open_tab("/")
  tab.press_in("Edit CCTV", "enter")
  tab.type("Column", "Comfort")
  tab.press_in(button, "enter")
  expect tab.is_focused(focused)
}

test "a card that's saved in its own column leaves the focus on its Edit" {
  tab = open_tab("/")
  tab.press_in("Edit CCTV", "enter")
  tab.type("Running power", "150")
  tab.press("enter")
  expect tab.is_focused("Edit CCTV")
}
