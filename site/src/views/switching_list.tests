import test_tabs { BrowserTab, css, open_tab }
import ../example { example_estate }
import ../rules/estate/estate { Estate }
import ../rules/estate/load { Load, Priority }
import ../rules/planner/plan { plan_for }
import ../rules/schedule/schedule { Slot }
import ../rules/testing/drawn { Sample }
import ../rules/testing/samples {
  a_battery, a_diesel, a_load, a_supply, an_estate, flat_with_a_charger, ids,
}
import ../words
import ./caretaker { follow_the_list, watts_in }
import ./visits { fate, open_estate, verdict }

with test_tabs

fn steps(tab: BrowserTab, at: Int) -> List<Text> {
  tab.texts(css("#switching-{at} :is(.stop, .changeover, .what, .peak)"))
}

// Quiet hours put the last of the four slots on the battery.
fn open_outage() -> BrowserTab {
  loads = [
    a_load(1, 1000),
    a_load(2, 500, surge: 2500),
    a_load(3, 1000, surge: 8000, priority: :important, daily_slots: 1, timing: :from(47)),
    a_load(4, 2000, priority: :comfort, daily_slots: 2, timing: :from(46)),
  ]
  var estate = an_estate(loads, a_supply(litres: 20, inverter: 3000, watt_hours: 900), 4)
  estate.outage.start = 46
  (estate.supply.generator.quiet_from, estate.supply.generator.quiet_until) = (1, 10)
  open_estate(estate)
}

test "the list has a heading for each time that there's something to do" {
  tab = open_outage()
  expect tab.texts(css("#switching h3"))
    == ["23:00", "23:30", "00:00 on day 2", "00:30 on day 2", "01:00 on day 2"]
  expect tab.texts(css(".basis"))
    == ["For 2 h from 23:00, with 20 L of fuel and 0.9 kWh in the battery."]
}

test "the motor starts first, and each start shows its peak" {
  expect steps(open_outage(), 0) == [
    "Switch every load off.",
    "Start the generator, and change over to it.",
    "Switch on together: Load 2, Load 1",
    "peak 3.5 kW of 10 kW",
    "Switch on Load 4",
    "peak 3.5 kW of 10 kW",
  ]
}

test "a pause for a surge is told apart from a stop" {
  tab = open_outage()
  expect steps(tab, 1) == [
    "Switch off Load 4 (for a moment).",
    "Switch on Load 3",
    "peak 9.5 kW of 10 kW",
    "Switch on Load 4",
    "peak 4.5 kW of 10 kW",
  ]
  expect tab.attribute(css("#switching-1 [data-tone=important] .running"), "style") == "width: 15%;"
  expect tab.attribute(css("#switching-1 [data-tone=important] .surge"), "style") == "width: 80%;"
  expect steps(tab, 2) == ["Switch off Load 3, Load 4."]
}

test "after a changeover, the starts are held to the inverter's rating" {
  // The two that shared a line on the generator would surge to 3.5 kW together.
  expect steps(open_outage(), 3)[..4] == [
    "Switch every load off.",
    "Switch the inverter on, change over to the battery, and stop the generator.",
    "Switch on Load 2",
    "peak 2.5 kW of 3 kW",
  ]
}

test "the list stops the generator when the fuel is gone" {
  tab = open_estate(an_estate([a_load(1, 1000)], a_supply(litres: 2), 4))
  expect steps(tab, 2) == ["Switch every load off.", "Stop the generator."]
}

test "a printout has the verdict and the list, and not the board" {
  tab = open_tab("/")
  expect tab.is_visible("Priority board")
  tab.set_printing(true)
  expect tab.is_visible("The essentials last the whole 24 h") and tab.is_visible("Switching list")
  expect not tab.is_visible("Priority board") and not tab.is_visible("Print")
}

fn expect_the_list_to_give_the_plan(estate: Estate) {
  tab = open_estate(estate)
  followed = follow_the_list(tab, estate)
  expect followed.map(slot => (slot.live_source(), ids(slot.running).sorted()))
    == plan_for(estate).schedule.slots.map(slot => (slot.live_source(), ids(slot.running).sorted()))
  expect followed.map(slot => slot.charging is none)
    == plan_for(estate).schedule.slots.map(slot => slot.charging is none)
  expect_a_warning_of_any_noise(tab, estate, followed)
}

// The verdict must own up to just the quiet hours in which the list has the generator running.
fn expect_a_warning_of_any_noise(tab: BrowserTab, estate: Estate, followed: [Slot]) {
  (from, until) = (estate.supply.generator.quiet_from, estate.supply.generator.quiet_until)
  var noisy = List<Size>()
  for at, slot in followed {
    time = (estate.outage.start + at) % 48
    is_quiet = if from <= until { from <= time < until } else { from <= time or time < until }
    if is_quiet and slot.live_source() == :generator { noisy.push(at) }
  }

  warning = noisy.first().map(first => {
    "{words.hours(noisy.size)} in quiet hours, starting at {words.moment(estate.outage, first)}."
  })

  expect tab.texts(css(".finding p"))[0].cut_text(" The generator runs for ").1 == warning
}

test "following the example's list is safe, and gives the plan" {
  var estate = example_estate()
  estate.outage.length = 96
  estate.supply.generator.fuel = each(0, 35_000, 90_000)
  estate.supply.charger = each(0, 4000)
  expect_the_list_to_give_the_plan(estate)
}

test "following any estate's list is safe, and gives the plan" (sample: Sample) {
  set_time_limit(120s)
  var estate = sample.estate()
  estate.outage.length = estate.outage.length.ceil_div(3)
  for edit load in estate.loads[..4] { load.name = ["Pump", "Block A, lights"][load.id % 2] }
  expect_the_list_to_give_the_plan(estate)
}

test "the inverter is switched on again after a gap" {
  loads = [a_load(1, 100, daily_slots: 1), a_load(2, 100, daily_slots: 1, timing: :from(2))]
  expect_the_list_to_give_the_plan(
    an_estate(loads, a_supply(litres: 0, inverter: 500, watt_hours: 900), 3)
  )
}

test "loads that share a name are told apart" {
  loads = [
    a_load(1, 4000),
    a_load(2, 1000, surge: 9000),
    a_load(3, 10, priority: :comfort),
    a_load(4, 10, priority: :comfort),
  ]
  var estate = an_estate(loads, a_supply(), 1)
  for index, name in ["Old pump", "Old pump", "Gate", "old  PUMP"] {
    estate.loads[index].name = name
  }

  expect open_estate(estate).texts(css(".what")) == [
    "Switch on Old pump (no. 2 in Essential: 1 kW, surge 9 kW)",
    "Switch on Old pump (no. 1 in Essential: 4 kW)",
    "Switch on together: Gate, old PUMP (no. 2 in Comfort: 10 W)",
  ]
}

test "names that only differ in how they were typed are told apart too" {
  var estate = an_estate([a_load(1, 4000), a_load(2, 1000, surge: 9000)], a_supply(), 1)
  estate.loads[0].name = "Ọba pump"
  estate.loads[1].name = each("ọba pump", "O\u{323}ba pump", "Ọba\u{a0}pump", "Ọba \u{200b}pump")
  expect open_estate(estate).texts(css(".what"))[1]
    == "Switch on Ọba pump (no. 1 in Essential: 4 kW)"
}

test "on paper, a long name doesn't push its peak beside the next step" {
  var estate = an_estate([a_load(1, 1000), a_load(2, 1001)], a_supply(), 1)
  estate.loads[0].name = "The borehole pump behind Block A, by the wall"
  tab = open_estate(estate)
  tab.resize(900, 1100)
  tab.set_printing(true)
  peak = tab.bounding_boxes(css("#switching-0 .peak"))[0]
  expect peak.y + peak.height <= tab.bounding_boxes(css("#switching-0 .start"))[1].y
}

test "a load that stays off isn't listed with one that's off for a moment" {
  expect steps(open_tab("/"), 23)[..2]
    == ["Switch off Street lights.", "Switch off Block B ACs (for a moment)."]
}

test "following the list is safe with a charger too, and gives the plan" (sample: Sample) {
  set_time_limit(120s)
  var estate = sample.estate_with_charger()
  estate.outage.length = estate.outage.length.ceil_div(4)
  estate.supply.generator.fuel /= 4
  estate.supply.battery.charge /= 4
  estate.loads[0].name = "the charger"
  expect_the_list_to_give_the_plan(estate)
}

const flats = Load { ..a_load(1, 900, priority: :important), name: "Flats" }

fn open_evening(loads: [Load], hours: Int) -> BrowserTab {
  open_estate(an_estate(loads, flat_with_a_charger, hours * 2, start: 44))
}

test "the list says when to switch the charger on and off, and what should be left" {
  tab = open_evening([flats], 12)
  expect tab.texts(css("#switching h3"))
    == ["22:00", "23:00", "02:30 on day 2", "05:00 on day 2", "10:00 on day 2"]
  expect steps(tab, 0)[3..]
    == ["Switch on Flats", "peak 900 W of 8 kW", "Switch on the charger", "peak 4.9 kW of 8 kW"]
  expect steps(tab, 2)[..2] == ["Switch off the charger.", "Switch every load off."]
  expect tab.texts(css(".what")).count(line => line.contains("charger")) == 1
  expect tab.texts(css(".fate")) == ["9½ h of 12 h: quiet hours"]
  expect tab.texts(css("#switching-end p")) == [
    "The grid is due back. There should be 92.2 L of fuel and 0.1 kWh of charge left. "
      + "Switch everything off before changing back to the grid. "
      + "If it's still out, plan again with the fuel and charge that are left.",
  ]
  expect tab.has_text(css(".assumptions"), "stores 90% of what it draws")
}

test "the charger is paused for a motor, and the flats stay on" {
  pump = Load { ..a_load(2, 1000, surge: 7000, daily_slots: 1, timing: :from(45)), name: "Pump" }
  tab = open_evening([flats, pump], 12)
  expect steps(tab, 1) == [
    "Switch off the charger (for a moment).",
    "Switch on Pump",
    "peak 7.9 kW of 8 kW",
    "Switch on the charger",
    "peak 5.9 kW of 8 kW",
  ]
  expect tab.texts(css("#load-1 .fate")) == ["9½ h of 12 h: quiet hours"]
}

test "the charger has a line of its own when it's paused with a load" {
  pump = a_load(2, 1000, surge: 7500, daily_slots: 1, timing: :from(45))
  expect steps(open_evening([flats, pump], 12), 1)[..3] == [
    "Switch off the charger (for a moment).",
    "Switch off Flats (for a moment).",
    "Switch on Load 2",
  ]
}

test "the charger starts after a lower column, which has only the room that it leaves" {
  (watts, peak, fate) =
    each((3500, "8 kW", "Gets all 1 h"), (3501, "4.5 kW", "0 h of 1 h: over the rating"))
  acs = a_load(2, watts, priority: :comfort, daily_slots: 2, timing: :from(44))
  tab = open_evening([a_load(1, 500), acs], 7)
  expect steps(tab, 0).reversed()[..2] == ["peak {peak} of 8 kW", "Switch on the charger"]
  expect tab.texts(css("#load-2 .fate")) == [fate]
}

test "the list starts the generator for the charger alone" {
  tab = open_evening([a_load(1, 500, daily_slots: 12, timing: :from(46))], 7)
  expect steps(tab, 0)[2..]
    == ["Start the generator, and change over to it.", "Switch on the charger", "peak 4 kW of 8 kW"]
  expect tab.has_text(css("#switching-end"), "98.1 L of fuel")
}

test "the list begins by switching off any charger, even one that the plan never uses" {
  var estate = example_estate()
  (estate.supply.generator.fuel, estate.outage.length) = each((35_000, 48), (100_000, 4))
  opening: List<Text> = ["Switch every load off.", "Start the generator, and change over to it."]
  expect steps(open_estate(estate), 0)[..2] == opening

  estate.supply.charger = 4000
  tab = open_estate(estate)
  expect steps(tab, 0)[0] == "Switch off the charger." and steps(tab, 0)[1..3] == opening
  expect tab.has_text(
    css(".assumptions"),
    "switches it on. The plan checks the starts on this list",
  )
}

// The slots in which the list switches the charger on.
fn charger_starts(tab: BrowserTab, estate: Estate) -> List<Int> {
  List
    .filled_by(estate.outage.length, at => at)
    .filter(at => steps(tab, at).has("Switch on the charger"))
}

const to_the_battery = "Switch the inverter on, change over to the battery, and stop the generator."

test "Comfort's charging doesn't take its own load's room" {
  loads = [
    a_load(1, 500),
    a_load(2, 500, priority: :important, daily_slots: 12, timing: :from(12)),
    a_load(3, 4000, priority: :comfort, daily_slots: 24, timing: :from(36)),
  ]
  supply = a_diesel(5000, 12, battery: a_battery(5000, 10_000), charger: 2000)
  estate = an_estate(loads, supply, 24, start: 44)
  tab = open_estate(estate)
  expect verdict(tab)[0] == "The essentials last the whole 12 h"
  expect (fate(tab, 2), fate(tab, 3)) == ("Gets all 4 h", "6½ h of 8 h: low energy")
  expect tab.texts(css("#switching h3"))[..3] == ["22:00", "03:30 on day 2", "04:30 on day 2"]
  expect steps(tab, 0).has("Switch on Load 3")
  expect steps(tab, 11).has(to_the_battery) and steps(tab, 11).has("Switch on Load 3")
  expect steps(tab, 13) == ["Switch off Load 3."]
  expect charger_starts(tab, estate).is_empty()
}

test "once Important is given up, the charging is the essentials'" {
  flat = a_battery(5000, 10_000, percent: 0)
  supply = a_diesel(5000, 8, battery: flat, charger: 3000, has_quiet_hours: true)
  estate = an_estate([a_load(1, 200), a_load(2, 3000, priority: :important)], supply, 24, start: 24)
  tab = open_estate(estate)
  expect verdict(tab)[0] == "The essentials last the whole 12 h"
  expect fate(tab, 2) == "3½ h of 12 h: low energy"
  expect tab.texts(css("#switching h3")) == ["12:00", "15:30", "16:30", "00:00 on day 2"]
  expect steps(tab, 7)[..2] == ["Switch off Load 2.", "Switch on the charger"]
  expect steps(tab, 9).has(to_the_battery)
  expect tab.has_text(css("#switching-end"), "be 0.3 L of fuel and 1 kWh of charge left")
}

test "an empty column may still charge" {
  flat = a_battery(2000, 5000, percent: 0)
  supply = a_diesel(5000, 20, battery: flat, charger: 3000, has_quiet_hours: true)
  estate = an_estate([a_load(1, 200), a_load(2, 4000, priority: :comfort)], supply, 48, start: 24)
  tab = open_estate(estate)
  expect verdict(tab)[0] == "The essentials last the whole 24 h"
  expect fate(tab, 2) == "8 h of 24 h: low energy"
  expect tab.texts(css("#switching h3")) == ["12:00", "20:00", "21:30", "23:00", "12:00 on day 2"]
  expect steps(tab, 16) == ["Switch off Load 2."] and charger_starts(tab, estate) == [19]
  expect steps(tab, 22)[..4]
    == ["Switch off the charger.", "Switch every load off.", to_the_battery, "Switch on Load 1"]
  expect tab.has_text(css("#switching-end"), "be 0.4 L of fuel and 1.1 kWh of charge left")
}

test "a charger with no battery is switched off, and stays off" {
  var estate = example_estate()
  (estate.supply.generator.fuel, estate.supply.battery.rating) = (10_000, 0)
  expect verdict(open_estate(estate))[0] == "The essentials would stop at 02:30 on day 2"

  estate.supply.charger = 4000
  tab = open_estate(estate)
  expect verdict(tab)[0] == "The essentials would stop at 02:30 on day 2"
  expect steps(tab, 0)[0] == "Switch off the charger." and charger_starts(tab, estate).is_empty()
}

// An 8 kW generator for 2 h from noon, with loads that are named A, B, C and so on.
fn at_noon(take loads: List<Load>) -> Estate {
  for index, edit load in loads { load.name = ["A", "B", "C", "D", "E", "F"][index] }
  an_estate(loads, a_diesel(8000, 100), 4, start: 24)
}

fn start_lines(tab: BrowserTab, at: Int) -> List<Text> { tab.texts(css("#switching-{at} .what")) }

test "the example's small loads share lines" {
  tab = open_tab("/")
  essentials = "Switch on together: Main gate, Clinic fridge, CCTV, Street lights"
  expect start_lines(tab, 0) == [
    "Switch on Borehole pump",
    essentials,
    "Switch on Sewage pump",
    "Switch on together: Shop freezers, Block A flats, Block B flats",
  ]
  expect start_lines(tab, 8) == [essentials, "Switch on together: Block A flats, Block B flats"]
  expect tab.texts(css("#switching-8 .peak")) == ["peak 2.45 kW of 5 kW", "peak 3.9 kW of 5 kW"]
  expect (tab.count(css(".sheet .start")), tab.count(css(".what b"))) == (18, 37)
  expect tab.texts(css("#switching .section-head p"))
    == ["Keep to the order, and let each line's motors get up to speed before the next line."]
}

test "with a charger, the example has 21 lines of starts, and longer times in its headings" {
  var estate = example_estate()
  estate.supply.charger = 4000
  tab = open_estate(estate)
  expect (tab.count(css(".sheet .start")), tab.count(css(".what b"))) == (21, 38)
  expect tab.texts(css(".lasts")) == [
    "enough for 81½ h",
    "enough for about 34½ h",
    "enough for about 24 h, but short from 04:00 on day 2 (quiet hours)",
  ]
}

test "four small loads share a line, and one that's left over reads as it would alone" {
  (count, second, peak) =
    each((6, "Switch on together: E, F", "600 W"), (5, "Switch on E", "500 W"))
  tab = open_estate(at_noon(List.filled_by(count, id => a_load(id, 100))))
  expect steps(tab, 0)[2..]
    == ["Switch on together: A, B, C, D", "peak 400 W of 8 kW", second, "peak {peak} of 8 kW"]
  expect tab.texts(css(".what b")).join("") == "ABCDEF".first_bytes(count)
}

test "a load of 1,000 W is small, and one of 1,001 W isn't" {
  tab = open_estate(at_noon([a_load(1, 1000), a_load(2, 1000), a_load(3, 1001), a_load(4, 100)]))
  expect steps(tab, 0)[2..] == [
    "Switch on together: A, B",
    "peak 2 kW of 8 kW",
    "Switch on C",
    "peak 3.001 kW of 8 kW",
    "Switch on D",
    "peak 3.101 kW of 8 kW",
  ]
}

test "each column has its own lines, in its color" {
  columns = [Priority.essential, :essential, :important, :important, :comfort]
  tab = open_estate(at_noon(List.filled_by(5, id => a_load(id, 100, priority: columns[id]))))
  expect tab.count(css(".sheet .start")) == 3
  lines = ["essential", "important", "comfort"].map(
    tone => tab.texts(css(".start[data-tone={tone}] :is(.what, .peak)")).join(" | ")
  )
  expect lines == [
    "Switch on together: A, B | peak 200 W of 8 kW",
    "Switch on together: C, D | peak 400 W of 8 kW",
    "Switch on E | peak 500 W of 8 kW",
  ]
}

test "a small charger follows a shared line on its own" {
  loads = [
    Load { ..a_load(1, 400, priority: :important), name: "Flats" },
    Load { ..a_load(2, 300, priority: :important), name: "Shop" },
  ]
  var estate = an_estate(loads, flat_with_a_charger, 24, start: 44)
  estate.supply.charger = 1000
  tab = open_estate(estate)
  both = "Switch on together: Flats, Shop"
  expect steps(tab, 0)[3..]
    == [both, "peak 700 W of 8 kW", "Switch on the charger", "peak 1.7 kW of 8 kW"]
  expect steps(tab, 2)[3..] == [both, "peak 700 W of 3 kW"]
}

test "small motors only share a line if their surges fit together" {
  tab = open_estate(at_noon(List.filled_by(3, id => a_load(id, 500, surge: 3000))))
  expect steps(tab, 0)[2..]
    == ["Switch on together: A, B", "peak 6 kW of 8 kW", "Switch on C", "peak 4 kW of 8 kW"]
  shared = "#switching-0 li:nth-child(3)"
  expect tab.attribute(css("{shared} .surge"), "style") == "width: 75%;"
  expect tab.attribute(css("{shared} .peak"), "data-tip") == "0 W running, and 6 kW to start"

  // One at a time, they'd peak at 4 kW.
  expect tab.texts(css(".gauge small"))[0] == "peak 6 kW of 8 kW"
  expect tab.texts(css(".chart small"))[0] == "peak 6 kW"
  expect tab.attribute(css(".power .surge"), "y2") == "6000"
}

test "a long shared line wraps on a phone and on paper, and keeps clear of its peak" {
  var estate = at_noon([a_load(1, 100), a_load(2, 200)])
  for edit load in estate.loads { load.name = "Lamp" }
  tab = open_estate(estate)
  (width, is_printing) = each((360, false), (720, true))
  tab.resize(width, 900)
  tab.set_printing(is_printing)
  expect steps(tab, 0)[2..] == [
    "Switch on together: Lamp (no. 1 in Essential: 100 W), Lamp (no. 2 in Essential: 200 W)",
    "peak 300 W of 8 kW",
  ]
  expect not tab.overflows_horizontally(css("html"))

  (words, peak) = (tab.bounding_box(css(".what")), tab.bounding_box(css(".peak")))
  expect words.height > peak.height * 1.5

  // The peak is no higher than the last row of words, and stays inside its own entry's steps.
  list = tab.bounding_box(css("#switching-0 ol"))
  expect peak.y + peak.height * 1.5 > words.y + words.height
  expect peak.y + peak.height <= list.y + list.height
}

// The highest of the figures, such as "peak 2 kW of 8 kW", that a selector finds.
fn highest_peak(tab: BrowserTab, selector: Str) -> Int? {
  tab.texts(css(selector))
    .filter_map(figure => watts_in(try figure.cut_text(" of ").0.strip_prefix("peak ")))
    .max()
}

test "any small motors' list is safe, and the player and the timeline have its peaks" (
  sample: Sample,
) {
  set_time_limit(120s)
  var estate = sample.estate_with_charger()
  estate.outage.length = estate.outage.length.ceil_div(20)
  for edit load in estate.loads {
    load.watts = min(load.watts, 1000)
    load.priority = Priority.all[Int(load.priority) / 3]
    load.daily_slots = max(load.daily_slots, 48 - load.daily_slots)
  }

  tab = open_estate(estate)
  _ = follow_the_list(tab, estate)
  expect highest_peak(tab, ".chart small") == (highest_peak(tab, ".sheet .peak") else 0)
  for at in 0..estate.outage.length {
    listed = highest_peak(tab, "#switching-{at} .peak") else continue
    tab.type("Time in the outage", "{at}")
    expect highest_peak(tab, ".gauge small") == listed
  }
}
