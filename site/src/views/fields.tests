import test_tabs { BrowserTab, css, role }
import ../rules/testing/samples { a_load, a_supply, an_estate }
import ./visits { enter, open_estate }

with test_tabs

// `opener` is the button for the field's dialog, if it's in one. `misfit` is a number within its
// range that it doesn't take, if there is one.
data Field { opener: Str?, label: Str, low: Str, high: Str, misfit: Str? = none }

const number_fields = [
  Field { opener: none, label: "Outage lasts", low: "0.5", high: "168", misfit: "1.25" },
  Field { opener: none, label: "Fuel in the tank", low: "0", high: "100,000" },
  Field { opener: none, label: "Battery charge", low: "0", high: "100", misfit: "1.5" },
  Field {
    opener: "Edit Load 1",
    label: "Running power",
    low: "1",
    high: "1,000,000",
    misfit: "1.5",
  },
  Field {
    opener: "Edit Load 1",
    label: "Starting surge",
    low: "1",
    high: "1,000,000",
    misfit: "1.5",
  },
  Field { opener: "Edit Load 1", label: "Daily hours", low: "0.5", high: "24", misfit: "1.25" },
  Field { opener: "Equipment", label: "Generator rating", low: "0", high: "1,000" },
  Field { opener: "Equipment", label: "Fuel burnt idling", low: "0", high: "100" },
  Field { opener: "Equipment", label: "Fuel for the load", low: "0.001", high: "100" },
  Field { opener: "Equipment", label: "Battery capacity", low: "0", high: "100,000" },
  Field { opener: "Equipment", label: "Inverter rating", low: "0", high: "1,000" },
  Field { opener: "Equipment", label: "Charger", low: "0", high: "1,000" },
]

fn Field.open(self) -> BrowserTab {
  tab = open_estate(an_estate([a_load(1, 1)], a_supply(), 1))
  if @opener is some(button) { tab.click(button) }
  tab
}

// Makes an entry, and returns all that the page says against it.
fn Field.objection_to(self, tab: BrowserTab, entry: Str) -> Text {
  enter(tab, @label, entry)
  tab.texts(role(:alert)).join(" ")
}

test "every number field on the page is in that list" {
  field = number_fields[each(0, 3, 6)]
  within = if field.opener is none { "main" } else { "dialog" }
  expect field.open().count(css("{within} input[inputmode]"))
    == number_fields.count(other => other.opener == field.opener)
}

test "whatever a number field refuses, it gives the range that it takes" {
  set_time_limit(120s)
  field = number_fields[each(0..number_fields.size)]
  (low, high) = (field.low, field.high.replace(",", ""))
  tab = field.open()
  for entry in ["x", "-3", "NaN", "{high}1"] {
    expect field.objection_to(tab, entry).contains("Enter from {low} to {field.high}")
  }

  if field.label != "Starting surge" {
    expect field.objection_to(tab, "").contains("Enter from {low} to {field.high}")
  }

  if field.misfit is some(entry) {
    refusal = field.objection_to(tab, entry)
    expect refusal.contains("half hours") or refusal.contains("whole numbers")
  }

  expect field.objection_to(tab, low) == ""
  if field.opener is some(button) { tab.click(button) }
  expect field.objection_to(tab, high) == ""
}

test "in a dialog, each refusal is under its own field, and moves no field sideways" {
  set_time_limit(120s)
  opener = each("Edit Load 1", "Equipment")
  fields = number_fields.filter(field => field.opener == opener)
  tab = fields[0].open()
  tab.resize(each(360, 1280), 1400)
  lefts = fields.map(field => tab.bounding_box(field.label).x)
  for field in fields { tab.type(field.label, "x") }
  tab.press("enter")
  expect fields.map(field => tab.bounding_box(field.label).x) == lefts

  messages = tab.bounding_boxes(role(:alert))
  expect messages.size == fields.size
  for index, field in fields {
    (input, message) = (tab.bounding_box(field.label), messages[index])
    expect (message.x - input.x).abs() < 16.0 and message.y > input.y
  }
}
