import test_tabs { BrowserTab, css, wait }
import ../rules/testing/drawn { Sample }
import ../rules/testing/samples { a_load, a_supply, an_estate, flat_with_a_charger }
import ./visits { enter, open_estate }

with test_tabs

// Four slots from 23:00, of which the last two are in quiet hours.
fn open_outage() -> BrowserTab {
  pump = a_load(2, 2000, surge: 6000, priority: :important, daily_slots: 1, timing: :from(47))
  var estate =
    an_estate([a_load(1, 900), pump], a_supply(litres: 5, inverter: 3000, watt_hours: 1200), 4)
  estate.outage.start = 46
  estate.supply.generator.quiet_until = 10
  open_estate(estate)
}

fn clock(tab: BrowserTab) -> Text { tab.texts(css(".clock *")).join(" ") }
fn gauges(tab: BrowserTab) -> Text { tab.texts(css(".gauge > :is(span, b, small)")).join(" | ") }

// The pale bar and the solid bar of the dial at this place, counting the clock as the first.
fn bars(tab: BrowserTab, place: Int) -> List<Text> {
  [1, 2].map(
    bar => tab.attribute(css(".gauge:nth-child({place}) i:nth-child({bar})"), "style") else ""
  )
}

test "the dials show the slot that the slider is on" {
  tab = open_outage()
  tab.type("Time in the outage", "1")
  expect clock(tab) == "23:30 Day 1, ½ h in"
  expect gauges(tab)
    == "On generator | 2.9 kW | peak 6.9 kW of 10 kW"
      + " | Fuel | 4.1 L | 0.9 L held for essentials | Battery | 1.2 kWh | 1 kWh held for essentials"
  expect tab.texts(css(".news")) == ["On: Load 2. See the steps."]
  expect bars(tab, 2) == ["width: 69%;", "width: 29%;"]
  expect bars(tab, 3) == ["width: 82%;", "width: 18%;"]
  expect tab.attribute(css(".playhead"), "style") == "left: 25%;"

  tab.type("Time in the outage", "2")
  expect clock(tab) == "00:00 Day 2, 1 h in"
  expect gauges(tab)
    .starts_with("On battery | 900 W | peak 900 W of 3 kW | Fuel | 1.2 L | 0 L held")
  expect tab.texts(css(".news")) == ["The battery takes over. Off: Load 2. See the steps."]
}

test "it plays to the end and stops, and then plays again from the start" {
  tab = open_outage()
  tab.click("Play the outage")
  wait(600ms)
  expect clock(tab).starts_with("23:30")
  wait(5s)
  expect clock(tab).starts_with("00:30")
  tab.click("Play the outage")
  expect clock(tab).starts_with("23:00")
}

test "pausing or moving the slider stops the clock" {
  tab = open_outage()
  tab.click("Play the outage")
  wait(600ms)
  tab.click("Pause")
  wait(5s)
  expect clock(tab).starts_with("23:30")
  tab.click("Play the outage")
  tab.type("Time in the outage", "2")
  wait(5s)
  expect clock(tab).starts_with("00:00")
}

test "shortening the outage brings the clock back inside it" {
  tab = open_outage()
  tab.type("Time in the outage", "3")
  enter(tab, "Outage lasts", "1")
  expect clock(tab).starts_with("23:30")
}

test "the street is lit by what's on, under the right sky" {
  tab = open_outage()
  tab.type("Time in the outage", "1")
  expect tab.texts(css(".street li:has(svg.on) .name")) == ["Generator", "Load 1", "Load 2"]
  tab.type("Time in the outage", "2")
  expect tab.texts(css(".street li:has(svg.on) .name")) == ["Battery", "Load 1"]
  expect tab.attribute(css(".scene"), "data-sky") == "night" and tab.count(css(".moon")) == 1
  tab.type("Grid fails at", "11:00")
  expect tab.attribute(css(".scene"), "data-sky") == "day" and tab.count(css(".sun")) == 1
}

test "the street goes dark when the essentials stop" {
  tab = open_estate(an_estate([a_load(1, 1000)], a_supply(litres: 1), 2))
  expect tab.count(css(".street .short")) == 0
  tab.type("Time in the outage", "1")
  expect tab.count(css(".street .on")) == 0 and tab.texts(css(".street .short .name")) == ["Load 1"]
  expect gauges(tab).starts_with("Nothing is on | 0 W")
}

test "the player doesn't order a changeover while the loads are on" {
  tab = open_outage()
  tab.type("Time in the outage", "2")
  expect not tab.has_text(css(".news"), "change over to the battery")
}

// Only the list's steps are proved safe, so nothing else may tell the caretaker what to switch.
test "the player gives no orders, and points to the list whenever that has some" (sample: Sample) {
  set_time_limit(120s)
  var estate = sample.estate()
  estate.outage.length = estate.outage.length.ceil_div(12)
  tab = open_estate(estate)
  for at in 0..estate.outage.length {
    tab.type("Time in the outage", "{at}")
    said = tab.texts(css(".news")).join(" ").replace("Nothing to switch.", "").lower_ascii()
    expect not ["switch ", "start ", "stop ", "change over"].any(order => said.contains(order))
    expect tab.count(css(".news a[href='#switching-{at}']")) == tab.count(css("#switching-{at}"))
  }
}

test "the player shows the charging, and what's held for the essentials as it goes" {
  acs = a_load(2, 3500, priority: :comfort, daily_slots: 2, timing: :from(44))
  tab = open_estate(an_estate([a_load(1, 500), acs], flat_with_a_charger, 14, start: 44))
  expect gauges(tab)
    == "On generator | 8 kW | peak 8 kW of 8 kW | Fuel | 100 L | 2 L held for essentials"
      + " | Battery | 0 kWh | 0 kWh held for essentials"
  expect tab.texts(css(".street .on .name"))
    == ["Generator", "Battery charging", "Load 1", "Load 2"]

  tab.type("Time in the outage", "1")
  expect gauges(tab).ends_with("Battery | 1.8 kWh | 1.5 kWh held for essentials")
  expect bars(tab, 4)[0] == "width: 50%;"
  expect tab.texts(css(".news")) == ["Nothing to switch. The battery is charging."]

  tab.type("Time in the outage", "2")
  expect gauges(tab)
    .ends_with("0 L held for essentials | Battery | 3.6 kWh | 3.3 kWh held for essentials")
  expect bars(tab, 4)[0] == "width: 100%;"
  expect tab.texts(css(".news"))
    == ["The battery takes over. Off: Load 2, the charger. See the steps."]
}
