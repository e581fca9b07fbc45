// Boards on which a load was once left dark, though there was energy for it.
import test_tabs { BrowserTab, css }
import ../example { example_estate }
import ../rules/samples { a_hybrid, a_load, an_estate }
import ./visits { open_estate }

with test_tabs

fn verdict(tab: BrowserTab) -> Text { tab.texts(css(".finding h2"))[0] }
fn essentials_heading(tab: BrowserTab) -> Text { tab.texts(css("#column-essential .lasts"))[0] }

const gate = a_load(1, 200)

test "a larger inverter doesn't spend the battery on the pump" {
  pump = a_load(2, 1000, surge: 3000, daily_slots: 12, timing: :from(36))
  supply = a_hybrid(5000, 23, each(2000, 3000, 5000))
  tab = open_estate(an_estate([gate, pump], supply, 96, start: 24))
  expect verdict(tab) == "The essentials last the whole 48 h"
  expect essentials_heading(tab) == "enough for 63½ h"
}

test "nor on a pump that can wait" {
  pump = a_load(2, 1000, surge: 3000, daily_slots: 12, timing: :can_wait)
  supply = a_hybrid(5000, 23, each(2000, 3000, 5000))
  tab = open_estate(an_estate([gate, pump], supply, 96, start: 24))
  expect verdict(tab) == "The essentials last the whole 48 h"
}

test "the battery carries the lightest hours, and the generator the lights" {
  lights = a_load(2, 800, daily_slots: 16, timing: :from(36))
  tab = open_estate(an_estate([gate, lights], a_hybrid(8000, 12, 3000), 64, start: 42))
  expect verdict(tab) == "The essentials last the whole 32 h"
  expect essentials_heading(tab) == "enough for 43 h"
}

test "the example's essentials last as long with a larger inverter" {
  var estate = example_estate()
  estate.supply.battery.rating = each(5000, 10_000)
  expect essentials_heading(open_estate(estate)) == "enough for 54 h"
}
