import json
import test_tabs { BrowserTab, css, open_blank_tab, open_tab, role }
import ../rules/testing/samples { a_load, a_supply, an_estate }
import ./visits { names_in, open_estate }

with test_tabs

const small = an_estate([a_load(1, 10), a_load(2, 10)], a_supply(), 4)

fn choose(tab: BrowserTab, item: Str) {
  tab.click("More")
  tab.click(item)
}

fn open_text(tab: BrowserTab, text: Str) {
  tab.add_file("board.json", "application/json", text.bytes)
  tab.type(css("input[type=file]"), "board.json")
}

test "changes are undone and redone, by the buttons or the keys" {
  tab = open_estate(small)
  expect tab.is_disabled("Undo")
  tab.click("Demote Load 1")
  choose(tab, "Start an empty board")
  tab.click("Replace")
  expect tab.count(css(".load")) == 0
  tab.click("Undo")
  expect names_in(tab, "important") == ["Load 1"]
  tab.press("ctrl+z")
  expect names_in(tab, "essential") == ["Load 1", "Load 2"] and tab.is_disabled("Undo")
  tab.press("ctrl+shift+z")
  tab.reload()
  expect names_in(tab, "important") == ["Load 1"]
}

test "a board that's saved to a file can be opened again" {
  tab = open_estate(small)
  choose(tab, "Save to a file")
  choose(tab, "Show the example")
  tab.click("Replace")
  expect tab.count(css(".load")) == 14
  open_text(tab, tab.downloads()[0].text())
  tab.click("Replace")
  expect tab.stored(:unsent, "estate") == json.encode(small)
}

test "a file that isn't a sound board is refused" {
  (sound, broken) = each(("loads", "roads"), (`"id":2`, `"id":1`), (`"surge":10`, `"surge":9`))
  tab = open_tab("/")
  open_text(tab, json.encode(small).replace(sound, broken))
  expect tab.is_visible("That file isn't a saved board, so nothing has changed.")
  expect tab.count(css(".load")) == 14
}

test "a saved board that can't be read is owned up to" {
  tab = open_tab("/")
  tab.store(each(:local, :unsent), "estate", "[")
  tab.reload()
  expect tab.has_text(role(:alert), "couldn't be read")
}

test "one tab can neither undo nor save over what another has done" {
  first = open_estate(small)
  second = open_tab("/")
  first.click("Demote Load 2")
  first.click("Edit Load 1")
  first.type("Name", "Renamed")
  second.click("Demote Load 1")
  first.click(each("Save", "Remove"))
  expect first.screen().contains("This has been changed in another tab.")
  first.click("Cancel")
  expect first.is_disabled("Undo") and names_in(first, "important") == ["Load 2", "Load 1"]
}

test "the equipment isn't saved over another tab's fuel" {
  first = open_estate(small)
  second = open_tab("/")
  first.click("Equipment")
  second.type("Fuel in the tank", "3")
  second.press("enter")
  first.click("Save")
  expect first.screen().contains("This has been changed in another tab.")
  expect second.value("Fuel in the tank") == "3"
}

test "one slip in the menu doesn't lose the board" {
  tab = open_estate(small)
  choose(tab, each("Show the example", "Start an empty board"))
  tab.reload()
  expect names_in(tab, "essential") == ["Load 1", "Load 2"]
}

test "a board is kept if the caretaker thinks better of opening a file over it" {
  tab = open_tab("/")
  open_text(tab, json.encode(small))
  tab.click("Cancel")
  expect tab.count(css(".load")) == 14 and tab.is_disabled("Undo")
}

// Only the `:unsent` area outlasts a killed browser, which a test can't bring about.
test "a board in the old storage area is carried on, and is saved where a power cut can't undo it" {
  tab = open_blank_tab()
  tab.store(:local, "estate", json.encode(small))
  tab.visit("/")
  tab.click("Demote Load 1")
  expect tab.stored(:unsent, "estate") is not none
  tab.reload()
  expect (names_in(tab, "essential"), names_in(tab, "important")) == (["Load 2"], ["Load 1"])
}

test "a charger is still there after a reload, and after saving to a file and opening it" {
  tab = open_estate(small)
  tab.click("Equipment")
  tab.type("Charger", "4")
  tab.click("Save")
  tab.reload()
  expect tab.has_text(css(".equipment"), ", 4 kW charger")
  choose(tab, "Save to a file")
  choose(tab, "Show the example")
  tab.click("Replace")
  expect tab.has_text(css(".equipment"), "no charger")
  open_text(tab, tab.downloads()[0].text())
  tab.click("Replace")
  tab.click("Equipment")
  expect tab.value("Charger") == "4"
}

// Files like this one, with no `charger`, are still in use.
const old_file = `{"name":"Old Court","supply":{"generator":{"rating":8000,"fuel":100000,`
  + `"idle_burn":900,"load_burn":250,"quiet_from":46,"quiet_until":10},`
  + `"battery":{"rating":3000,"capacity":10000,"charge":0}},"outage":{"start":44,"length":24},`
  + `"loads":[{"id":1,"name":"Flats","kind":"homes","priority":"important","watts":900,`
  + `"surge":900,"daily_slots":48,"timing":{"from":0}}]}`

test "a file that says nothing of a charger opens with none, and its list never names one" {
  tab = open_tab("/")
  open_text(tab, old_file)
  tab.click("Replace")
  expect tab.has_text(css(".equipment"), "no charger")
  expect tab.texts(css(".sheet :is(h3, .stop, .changeover, .what)")) == [
    "22:00",
    "Switch every load off.",
    "Start the generator, and change over to it.",
    "Switch on Flats",
    "23:00",
    "Switch every load off.",
    "Stop the generator.",
    "05:00 on day 2",
    "Start the generator, and change over to it.",
    "Switch on Flats",
    "10:00 on day 2",
  ]
}
