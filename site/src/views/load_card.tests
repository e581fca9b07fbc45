import test_tabs { css }
import ../rules/estate/load { Load, Watts }
import ../rules/planner/plan { plan_for }
import ../rules/testing/readings { runs }
import ../rules/testing/samples { a_battery, a_diesel, a_load, a_supply, an_estate }
import ./visits { enter, fate, open_estate, verdict }

with test_tabs

test "a card shows what its load draws, and when" {
  loads = [
    a_load(1, 2200, surge: 8800, daily_slots: 7, timing: :can_wait),
    a_load(2, 600, daily_slots: 24, timing: :from(37)),
    a_load(3, 150),
  ]
  tab = open_estate(an_estate(loads, a_supply(), 4))
  expect tab.texts(css(".facts span")) == [
    "2.2 kW, surge 8.8 kW",
    "3½ h a day, can wait",
    "600 W",
    "18:30 to 06:30",
    "150 W",
    "All day",
  ]
}

test "two pumps that don't fit together take turns" {
  pumps = [1, 2].map(id => a_load(id, 6000, daily_slots: 16, timing: :can_wait))
  tab = open_estate(an_estate(pumps, a_supply(), 8))
  expect tab.texts(css(".fate")) == ["Gets 2 h in turns", "Gets 2 h in turns"]
  expect tab.attribute(css("#load-2 .ran"), "style") == "left: 50%; width: 50%;"
}

test "a card shows when its load runs, and why it goes short" {
  loads = [
    a_load(1, 1000),
    a_load(2, 1000, priority: :important),
    a_load(3, 9500, priority: :comfort),
    a_load(4, 10, priority: :comfort, daily_slots: 2, timing: :from(30)),
    a_load(5, 10, priority: :off),
  ]
  tab = open_estate(an_estate(loads, a_supply(litres: 11), 8))
  expect tab.texts(css(".fate")) == [
    "Gets all 4 h",
    "1½ h of 4 h: low energy",
    "0 h of 4 h: over the rating",
    "Not due in this outage",
  ]
  expect tab.attribute(css("#load-2 .ran"), "style") == "left: 0%; width: 37.5%;"
  expect tab.attribute(css("#load-2 .missed"), "style") == "left: 37.5%; width: 62.5%;"
}

const gate = a_load(1, 200)

fn flats(watts: Watts, hours: Int) -> Load {
  a_load(2, watts, priority: :important, daily_slots: hours * 2, timing: :from(36))
}

test "more fuel doesn't black out flats that depend on the battery" {
  tab = open_estate(
    an_estate([gate, flats(3000, 6)], a_diesel(8000, 11, battery: a_battery(3000, 10_000)), 48)
  )
  for litres in 11..=33 {
    enter(tab, "Fuel in the tank", "{litres}")
    expect (litres, fate(tab, 2)) == (litres, "Gets all 6 h")
  }
}

test "more fuel doesn't black out flats that depend on the charger" {
  supply = a_diesel(8000, 25, battery: a_battery(3000, 5000), charger: 3000)
  tab = open_estate(an_estate([a_load(1, 500), flats(500, 12)], supply, 96, start: 24))
  for litres in 25..=41 {
    enter(tab, "Fuel in the tank", "{litres}")
    expect (litres, fate(tab, 2)) == (litres, "Gets all 24 h")
  }
}

test "the flats get the fuel before the shop does" {
  shop = Load { ..flats(2000, 12), id: 3, priority: :comfort }
  estate = an_estate(
    [gate, flats(2000, 12), shop],
    a_diesel(8000, 15, battery: a_battery(2000, 10_000)),
    48,
    start: 12,
  )
  expect fate(open_estate(estate), 2) == "10 h of 12 h: low energy"

  // That's from 18:00 to 04:00.
  plan = plan_for(estate)
  expect runs(plan, 2) == ".".repeat(24) + "#".repeat(20) + "...."
  with_shop = plan.schedule.slots.filter(slot => slot.has(3))
  expect with_shop.size <= 2 and with_shop.all(slot => slot.has(2))
}

test "the fuel that the essentials could save by charging goes to the flats" {
  supply = a_diesel(8000, 35, battery: a_battery(5000, 20_000, percent: 50), charger: 2000)
  loads = [a_load(1, 500), flats(200, 24), a_load(3, 200, priority: :comfort)]
  expect fate(open_estate(an_estate(loads, supply, 144, start: 12)), 2) == "Gets all 72 h"
}

test "a higher card doesn't pay for a lower one when Important's charging is searched for" {
  loads = [
    a_load(1, 500),
    a_load(2, 2000, priority: :important, daily_slots: 24, timing: :from(12)),
    a_load(3, 1000, priority: :important, daily_slots: 24, timing: :from(24)),
  ]
  supply = a_diesel(8000, 10, battery: a_battery(3000, 10_000, percent: 50), charger: 4000)
  tab = open_estate(an_estate(loads, supply, 24, start: 12))
  expect verdict(tab)[0] == "The essentials last the whole 12 h"
  expect (fate(tab, 2), fate(tab, 3)) == ("9½ h of 12 h: low energy", "1½ h of 6 h: low energy")
}
