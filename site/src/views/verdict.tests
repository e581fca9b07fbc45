import test_tabs { BrowserTab, css, open_tab }
import ../example { example_estate }
import ../rules/testing/samples { a_battery, a_diesel, a_load, a_supply, an_estate }
import ./visits { enter, open_estate, verdict }

with test_tabs

// Each load burns a litre a slot, from 22:00.
fn open_with_litres(litres: Int) -> BrowserTab {
  loads = [
    a_load(1, 1000),
    a_load(2, 1000, priority: :important),
    a_load(3, 1000, priority: :comfort),
  ]
  var estate = an_estate(loads, a_supply(litres: litres), 8)
  estate.outage.start = 44
  open_estate(estate)
}

test "with fuel for everything, nothing goes short" {
  expect verdict(open_with_litres(24))
    == ["The essentials last the whole 4 h", "No other load goes short either."]
}

test "with fuel for just the essentials, they last" {
  expect verdict(open_with_litres(8)) == [
    "The essentials last the whole 4 h",
    "2 other loads go short, starting with Load 2 at 22:00.",
  ]
  expect verdict(open_with_litres(21))[1]
    == "1 other load goes short, starting with Load 3 at 00:30 on day 2."
}

test "a litre less, and the page says when they stop" {
  tab = open_with_litres(8)
  enter(tab, "Fuel in the tank", "7")
  expect verdict(tab) == [
    "The essentials would stop at 01:30 on day 2",
    "Load 1 goes first, 3½ h into the 4 h outage. The other columns stay off, since there's nothing to spare.",
  ]
}

test "an essential that can't be started is never called safe" {
  pump = a_load(2, 3000, surge: 12_000, daily_slots: 2, timing: :from(3))
  expect verdict(open_estate(an_estate([a_load(1, 10), pump], a_supply(), 8))) == [
    "Not every essential can run",
    "At 01:30, starting Load 2 would overload the supply. Demote an essential, or change its hours.",
  ]
}

test "an essential whose turn never comes is mentioned" {
  pump = a_load(2, 6000, daily_slots: 4, timing: :can_wait)
  tab = open_estate(an_estate([a_load(1, 6000), pump], a_supply(), 8))
  expect verdict(tab)[1].starts_with("Load 2 gets no turn before the grid is back.")
  expect tab.texts(css("#load-2 .fate")) == ["Waits for the grid"]
}

test "an empty board says what to do" {
  expect verdict(open_estate(an_estate([], a_supply(), 8)))[0] == "Nothing is essential yet"
}

test "loads in the lower columns don't count as essentials" {
  tab = open_estate(an_estate([a_load(1, 10, priority: :important)], a_supply(), 8))
  expect verdict(tab)[0] == "Nothing is essential yet"
}

test "the bars show how long each column could be carried, against the outage" {
  tab = open_with_litres(16)
  expect tab.texts(css(".reach .figure")) == ["8 h", "about 4 h", "about 2½ h"]
  expect tab.texts(css(".lasts"))
    == ["enough for 8 h", "enough for about 4 h", "enough for about 2½ h"]
  expect tab.texts(css(".reach .short")) == ["about 2½ h"]
  expect tab.attribute(css(".reach [data-tone=comfort] span"), "style") == "width: 31.25%;"
  expect tab.attribute(css(".reach [data-tone=comfort] i"), "style") == "left: 50%;"
}

test "running out doesn't hide an essential that can't be started" {
  tab = open_estate(an_estate([a_load(1, 1000), a_load(2, 11_000)], a_supply(litres: 3), 8))
  expect verdict(tab)[0] == "The essentials would stop at 01:30"
  expect verdict(tab)[1].ends_with("At 00:00, starting Load 2 would overload the supply.")
}

test "an essential that's dark for lack of fuel in the last half hour is never called safe" {
  loads = [a_load(1, 1000), a_load(2, 1000, daily_slots: 8, timing: :can_wait)]
  expect verdict(open_estate(an_estate(loads, a_supply(litres: 7), 4))) == [
    "The essentials would stop at 01:30",
    "Load 2 goes first, 1½ h into the 2 h outage. The other columns stay off, since there's nothing to spare.",
  ]
}

test "a pump that can wait isn't called safe when there's no fuel for it" {
  pump = a_load(1, 1000, surge: 4000, daily_slots: 8, timing: :can_wait)
  var estate = an_estate([pump], a_supply(litres: 0), 8)
  estate.outage.start = 24
  expect verdict(open_estate(estate))[0] == "The essentials would stop at 12:00"
}

test "an essential that's dark in quiet hours is never called safe" {
  var supply = a_supply(litres: 0, inverter: 2000, watt_hours: 10_000)
  (supply.generator.quiet_from, supply.generator.quiet_until) = (46, 10)
  tab = open_estate(an_estate([a_load(1, 1000, surge: 4000)], supply, 4))
  expect verdict(tab)[0] == "The essentials would stop at 00:00"
}

test "an essential that waits out the whole outage isn't said to last" {
  pump = a_load(2, 6000, daily_slots: 4, timing: :can_wait)
  var nothing = a_supply(litres: 0)
  nothing.generator.quiet_until = 10
  estate = each(an_estate([pump], nothing, 10), an_estate([a_load(1, 6000), pump], a_supply(), 22))
  expect verdict(open_estate(estate)) == [
    "Not every essential gets its turn",
    "Load 2 gets no turn before the grid is back. Give a load set hours if it can't wait that long. No other load goes short either.",
  ]
}

test "nor is one that gets far less than its daily hours come to" {
  lift = a_load(1, 6000, daily_slots: 47, timing: :from(1))
  pump = a_load(2, 6000, daily_slots: 16, timing: :can_wait)
  expect verdict(open_estate(an_estate([lift, pump], a_supply(), 16)))[1]
    .starts_with("Load 2 gets only ½ h before the grid is back.")
}

test "essentials that have had their turns last, even if they've more to come" {
  pumps = [1, 2].map(id => a_load(id, 6000, daily_slots: 24, timing: :can_wait))
  expect verdict(open_estate(an_estate(pumps, a_supply(), 8)))[0]
    == "The essentials last the whole 4 h"
}

test "the example's Important loads get through an outage as long as there's enough for" {
  tab = open_tab("/")
  enter(
    tab,
    "Outage lasts",
    tab.texts(css(".reach .figure"))[1].replace("about ", "").replace(" h", ""),
  )
  expect tab.value("Outage lasts") != "24" and tab.count(css("#column-comfort .fate.short")) > 0
  expect tab.count(css("#column-important .fate.short")) == 0
}

fn mood(tab: BrowserTab) -> Text? { tab.attribute(css(".verdict"), "data-mood") }

fn open_example_for(slots: Int) -> BrowserTab {
  var estate = example_estate()
  estate.outage.length = slots
  open_estate(estate)
}

const noisy_night = " The generator runs for 6 h in quiet hours, starting at 23:00."

test "the example's verdict says nothing of quiet hours while they're kept" {
  expect not verdict(open_example_for(each(48, 99))).join(" ").contains("quiet")
}

test "the verdict ends with a noisy night, whether the essentials last or not" {
  later_night = " The generator runs for 5½ h in quiet hours, starting at 02:00 on day 2."
  (slots, color, headline, noise) = each(
    (100, "good", "The essentials last the whole 50 h", noisy_night),
    (120, "bad", "The essentials would stop at 01:00 on day 4", later_night),
  )
  tab = open_example_for(slots)
  expect mood(tab) == color and verdict(tab)[0] == headline
  expect verdict(tab)[1].ends_with(noise)
}

test "a noisy night is printed" {
  tab = open_example_for(100)
  tab.set_printing(true)
  expect verdict(tab)[1].ends_with(noisy_night)
}

test "two pumps that need the night get it, and the verdict says so" {
  pumps = [1, 2].map(id => a_load(id, 4000, surge: 7000, daily_slots: 20, timing: :can_wait))
  tab = open_estate(an_estate(pumps, a_diesel(8000, 1000, has_quiet_hours: true), 24, start: 38))
  expect tab.texts(css(".fate")) == ["Gets 5 h in turns", "Gets 5 h in turns"]
  expect tab.texts(css("#column-essential .lasts")) == ["enough for 7 days+"]
  expect mood(tab) == "good" and verdict(tab)[1] == "No other load goes short either.{noisy_night}"
}

test "noise is added up over the nights, and its first moment has its day" {
  lights = a_load(1, 100, daily_slots: 3, timing: :from(9))
  tab = open_estate(an_estate([lights], a_diesel(8000, 99, has_quiet_hours: true), 144, start: 24))
  expect verdict(tab)[1].ends_with(" runs for 1½ h in quiet hours, starting at 04:30 on day 2.")
}

test "an amber verdict ends with the noise too" {
  loads = [a_load(1, 6000), a_load(2, 6000, daily_slots: 4, timing: :can_wait)]
  tab = open_estate(an_estate(loads, a_diesel(8000, 99, has_quiet_hours: true), 12, start: 46))
  expect mood(tab) == "wary" and verdict(tab)[1].ends_with(noisy_night)
}

test "an amber verdict names every essential that's left waiting" {
  var loads = [
    a_load(1, 2200, surge: 6600, daily_slots: 8, timing: :can_wait),
    a_load(2, 1500, surge: 6000, daily_slots: 6, timing: :can_wait),
  ]
  (loads[0].name, loads[1].name) = ("Borehole pump", "Sewage pump")
  tab = open_estate(an_estate(loads, a_diesel(12_800, 100, has_quiet_hours: true), 8, start: 46))
  expect mood(tab) == "wary"
  expect verdict(tab)[1]
    == "Borehole pump gets no turn before the grid is back. Sewage pump gets no turn before the grid is back. Give a load set hours if it can't wait that long. No other load goes short either."
}

test "it names them however many there are, and none that has had its turn" {
  count = each(1, 3, 9)
  pumps = List.filled_by(count, id => a_load(id + 1, 6000, daily_slots: 4, timing: :can_wait))
  small = a_load(20, 10, daily_slots: 4, timing: :can_wait)
  tab = open_estate(an_estate([a_load(0, 6000), small] + pumps, a_supply(), 8))
  expect verdict(tab)[1].cut_text("Give a load").0
    == pumps.map(pump => "{pump.name} gets no turn before the grid is back. ").join("")
}

// 10 L buys nine half hours of charging, which store 55 on the battery, and one more without.
test "the verdict and the heading count the charging, when that would help" {
  (litres, idle_burn, charger, headline, lasts) = each(
    (10, 900, 0, "The essentials would stop at 21:30", "9½ h"),
    (10, 900, 4000, "The essentials last the whole 24 h", "32½ h"),
    (2, 0, 0, "The essentials would stop at 03:30 on day 2", "15½ h"),
    (2, 0, 4000, "The essentials would stop at 03:30 on day 2", "15½ h"),
  )
  var supply =
    a_diesel(8000, litres, battery: a_battery(3000, 10_000, percent: 0), charger: charger)
  supply.generator.idle_burn = idle_burn
  tab = open_estate(an_estate([a_load(1, 500)], supply, 48, start: 24))
  expect verdict(tab)[0] == headline and tab.texts(css(".lasts"))[0] == "enough for {lasts}"
}

fn essentials_heading(tab: BrowserTab) -> Text { tab.texts(css("#column-essential .lasts"))[0] }

const gate = a_load(1, 200)

test "a larger inverter doesn't spend the battery on the pump" {
  pump = a_load(2, 1000, surge: 3000, daily_slots: 12, timing: :from(36))
  supply = a_diesel(5000, 23, battery: a_battery(each(2000, 3000, 5000), 10_000))
  tab = open_estate(an_estate([gate, pump], supply, 96, start: 24))
  expect verdict(tab)[0] == "The essentials last the whole 48 h"
  expect essentials_heading(tab) == "enough for 63½ h"
}

test "a larger inverter doesn't spend the battery on a pump that can wait" {
  pump = a_load(2, 1000, surge: 3000, daily_slots: 12, timing: :can_wait)
  supply = a_diesel(5000, 23, battery: a_battery(each(2000, 3000, 5000), 10_000))
  tab = open_estate(an_estate([gate, pump], supply, 96, start: 24))
  expect verdict(tab)[0] == "The essentials last the whole 48 h"
}

test "the battery carries the lightest hours, and the generator the lights" {
  lights = a_load(2, 800, daily_slots: 16, timing: :from(36))
  tab = open_estate(
    an_estate([gate, lights], a_diesel(8000, 12, battery: a_battery(3000, 10_000)), 64, start: 42)
  )
  expect verdict(tab)[0] == "The essentials last the whole 32 h"
  expect essentials_heading(tab) == "enough for 43 h"
}

test "the example's essentials last as long with a larger inverter" {
  var estate = example_estate()
  estate.supply.battery.rating = each(5000, 10_000)
  expect essentials_heading(open_estate(estate)) == "enough for 54 h"
}
