// Boards on which a load was once left dark, though there was energy for it.
import test_tabs { BrowserTab, css }
import ../example { example_estate }
import ../rules/estate/load { Load, Watts }
import ../rules/planner/plan { Plan, plan_for }
import ../rules/testing/samples { a_battery, a_diesel, a_load, an_estate }
import ./visits { open_estate }

with test_tabs

fn verdict(tab: BrowserTab) -> Text { tab.texts(css(".finding h2"))[0] }
fn essentials_heading(tab: BrowserTab) -> Text { tab.texts(css("#column-essential .lasts"))[0] }

const gate = a_load(1, 200)

test "a larger inverter doesn't spend the battery on the pump" {
  pump = a_load(2, 1000, surge: 3000, daily_slots: 12, timing: :from(36))
  supply = a_diesel(5000, 23, battery: a_battery(each(2000, 3000, 5000), 10_000))
  tab = open_estate(an_estate([gate, pump], supply, 96, start: 24))
  expect verdict(tab) == "The essentials last the whole 48 h"
  expect essentials_heading(tab) == "enough for 63½ h"
}

test "nor on a pump that can wait" {
  pump = a_load(2, 1000, surge: 3000, daily_slots: 12, timing: :can_wait)
  supply = a_diesel(5000, 23, battery: a_battery(each(2000, 3000, 5000), 10_000))
  tab = open_estate(an_estate([gate, pump], supply, 96, start: 24))
  expect verdict(tab) == "The essentials last the whole 48 h"
}

test "the battery carries the lightest hours, and the generator the lights" {
  lights = a_load(2, 800, daily_slots: 16, timing: :from(36))
  tab = open_estate(
    an_estate([gate, lights], a_diesel(8000, 12, battery: a_battery(3000, 10_000)), 64, start: 42)
  )
  expect verdict(tab) == "The essentials last the whole 32 h"
  expect essentials_heading(tab) == "enough for 43 h"
}

test "the example's essentials last as long with a larger inverter" {
  var estate = example_estate()
  estate.supply.battery.rating = each(5000, 10_000)
  expect essentials_heading(open_estate(estate)) == "enough for 54 h"
}

fn fate(tab: BrowserTab, id: Int) -> Text { tab.texts(css("#load-{id} .fate"))[0] }

fn flats(watts: Watts, hours: Int) -> Load {
  a_load(2, watts, priority: :important, daily_slots: hours * 2, timing: :from(36))
}

// The slots in which a load runs.
fn runs(plan: Plan, id: Int) -> List<Int> {
  List.filled_by(plan.outage.length, at => at).filter(at => plan.schedule.slots[at].has(id))
}

test "more fuel doesn't black out the flats" {
  tab = open_estate(
    an_estate([gate, flats(3000, 6)], a_diesel(8000, 11, battery: a_battery(3000, 10_000)), 48)
  )
  for litres in 11..=33 {
    enter_fuel(tab, litres)
    expect (litres, fate(tab, 2)) == (litres, "Gets all 6 h")
  }
}

fn enter_fuel(tab: BrowserTab, litres: Int) {
  tab.type("Fuel in the tank", "{litres}")
  tab.press("enter")
}

test "the flats get the fuel before the shop does" {
  shop = Load { ..flats(2000, 12), id: 3, priority: :comfort }
  estate = an_estate(
    [gate, flats(2000, 12), shop],
    a_diesel(8000, 15, battery: a_battery(2000, 10_000)),
    48,
    start: 12,
  )
  expect fate(open_estate(estate), 2) == "10 h of 12 h: low energy"

  // That's from 18:00 to 04:00.
  plan = plan_for(estate)
  expect runs(plan, 2) == List.filled_by(20, at => 24 + at)
  expect runs(plan, 3).size <= 2 and runs(plan, 3).all(at => runs(plan, 2).has(at))
}

test "with a charger too, more fuel doesn't black out the flats" {
  supply = a_diesel(8000, 25, battery: a_battery(3000, 5000), charger: 3000)
  tab = open_estate(an_estate([a_load(1, 500), flats(500, 12)], supply, 96, start: 24))
  for litres in 25..=41 {
    enter_fuel(tab, litres)
    expect (litres, fate(tab, 2)) == (litres, "Gets all 24 h")
  }
}

test "the fuel that the essentials could save by charging goes to the flats" {
  supply = a_diesel(8000, 35, battery: a_battery(5000, 20_000, percent: 50), charger: 2000)
  loads = [a_load(1, 500), flats(200, 24), a_load(3, 200, priority: :comfort)]
  expect fate(open_estate(an_estate(loads, supply, 144, start: 12)), 2) == "Gets all 72 h"
}

test "the example's ACs don't run while its freezers are off for low energy" {
  var estate = example_estate()
  (estate.supply.generator.fuel, estate.outage.length) = (55_000, 96)
  plan = plan_for(estate)
  for miss in plan.misses.filter(
    it => it.load.name == "Shop freezers" and it.reason is :no_energy
  ) {
    expect not plan.schedule.slots[miss.at].running.any(load => load.name.ends_with("ACs"))
  }
}
