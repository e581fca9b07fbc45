import test_tabs { BrowserTab, css, role }
import ../rules/testing/samples { a_load, a_supply, an_estate }
import ./visits { names_in, open_estate }

with test_tabs

const can_wait = "It can wait its turn, like a pump that fills a tank"

fn open_with_a_pump() -> BrowserTab {
  pump = a_load(1, 1000, surge: 4000, daily_slots: 9, timing: :from(13))
  open_estate(an_estate([pump, a_load(2, 10)], a_supply(), 4))
}

test "a load is added to the column whose button was pressed" {
  tab = open_with_a_pump()
  tab.click("Add a load to Comfort")
  tab.type("Name", " Pool pump ")
  tab.type("Running power", "1100")
  tab.type("Starting surge", "4400")
  tab.type("Daily hours", "2.5")
  tab.click(can_wait)
  tab.click("Save")
  expect names_in(tab, "comfort") == ["Pool pump"] and names_in(tab, "essential").size == 2
  expect tab.texts(css("#column-comfort .facts span"))
    == ["1.1 kW, surge 4.4 kW", "2½ h a day, can wait"]
}

test "saving a form that wasn't touched changes nothing" {
  tab = open_with_a_pump()
  before = tab.stored(:unsent, "estate")
  for name in ["Load 1", "Load 2"] {
    tab.click("Edit {name}")
    tab.click("Save")
  }

  expect tab.stored(:unsent, "estate") == before and not tab.is_visible(role(:dialog))
}

test "an edit can change the hours, the surge and the column" {
  tab = open_with_a_pump()
  tab.click("Edit Load 1")
  tab.type("Starting surge", "")
  tab.type("Starting at", "22:00")
  tab.type("Column", "Important")
  tab.click("Save")
  expect tab.texts(css("#column-important .facts span")) == ["1 kW", "22:00 to 02:30"]
}

test "each mistake is explained, and nothing is saved" {
  (field, entry, message) = each(
    ("Name", "  ", "Give the load a name."),
    ("Running power", "0", "Enter from 1 to 1,000,000 watts."),
    ("Starting surge", "999", "The surge includes the running power, so it can't be less."),
    ("Daily hours", "25", "Enter from 0.5 to 24, in half hours."),
    ("Daily hours", "1.25", "Enter from 0.5 to 24, in half hours."),
  )
  tab = open_with_a_pump()
  before = tab.stored(:unsent, "estate")
  tab.click("Edit Load 1")
  tab.type(field, entry)
  tab.click("Save")
  expect tab.has_text(role(:dialog), message)
  expect tab.stored(:unsent, "estate") == before
}

test "too small a surge is refused under Starting surge" {
  tab = open_with_a_pump()
  tab.click("Edit Load 1")
  tab.type("Starting surge", "999")
  tab.click("Save")
  (field, message) = (tab.bounding_box("Starting surge"), tab.bounding_box(css(".field-error")))
  expect message.y > field.y and (message.x - field.x).abs() < 16.0
}

test "a form that's canceled is forgotten" {
  tab = open_with_a_pump()
  tab.click("Edit Load 1")
  tab.type("Name", "Half done")
  tab.press("escape")
  tab.click("Edit Load 2")
  expect tab.value("Name") == "Load 2" and names_in(tab, "essential") == ["Load 1", "Load 2"]
}

test "a load is removed" {
  tab = open_with_a_pump()
  tab.click("Edit Load 1")
  tab.click("Remove")
  expect names_in(tab, "essential") == ["Load 2"]
}

test "a load that can wait still can after an edit" {
  tab = open_estate(an_estate([a_load(1, 10, daily_slots: 4, timing: :can_wait)], a_supply(), 4))
  tab.click("Edit Load 1")
  tab.type("Daily hours", "3")
  tab.click("Save")
  expect tab.texts(css(".facts span")) == ["10 W", "3 h a day, can wait"]
}
