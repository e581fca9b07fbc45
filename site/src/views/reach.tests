// Each column's "enough for", in its heading and beside its bar.
import test_tabs { BrowserTab, css, open_tab }
import ../example { example_estate }
import ../rules/testing/drawn { Sample }
import ../rules/testing/samples { a_diesel, a_load, a_supply, an_estate }
import ./visits { open_estate }

with test_tabs

// The three headings, each with whether it's red. The figures beside the bars must say the same.
fn headings(tab: BrowserTab) -> List<(Text, Bool)> {
  ["essential", "important", "comfort"].map(column => {
    (heading, figure) = ("#column-{column} .lasts", ".reach [data-tone={column}] .figure")
    (words, is_red) = (tab.texts(css(heading))[0], tab.count(css("{heading}.short")) == 1)
    beside = if words == "enough for this outage" {
      words
    } else {
      words.replace("enough for ", "")
    }

    expect (tab.texts(css(figure))[0], tab.count(css("{figure}.short")) == 1) == (beside, is_red)
    (words, is_red)
  })
}

test "the lower columns' figures are given as estimates" {
  tab = open_tab("/")
  expect headings(tab) == [
    ("enough for 54 h", false),
    ("enough for about 28½ h", false),
    ("enough for about 22½ h", true),
  ]
  expect tab.texts(css("#demotions"))[0].split_text("estimate").list().size == 2
  expect tab.has_text(css("#demotions"), "The times for Important and Comfort are estimates.")
}

test "a heading owns up to flats that go dark in quiet hours" {
  var estate = example_estate()
  (estate.supply.generator.fuel, estate.supply.battery.charge) = (200_000, 40)
  tab = open_estate(estate)
  expect headings(tab) == [
    ("enough for 7 days+", false),
    ("enough for about 127½ h, but short from 00:00 on day 2 (quiet hours)", true),
    ("enough for about 97 h, but short from 00:00 on day 2 (quiet hours)", true),
  ]
  expect tab.is_visible("Demote Block A flats to Comfort: +11 h")
}

test "a heading owns up to a load that runs out of energy before the estimate does" {
  loads = [
    a_load(1, 800, surge: 3200, daily_slots: 24, timing: :can_wait),
    a_load(2, 3000, surge: 12_500, priority: :important, daily_slots: 8, timing: :can_wait),
  ]
  expect headings(open_estate(an_estate(loads, a_diesel(12_800, 19), 48, start: 12)))[..2] == [
    ("enough for 29 h", false),
    ("enough for about 25½ h, but short from 01:30 on day 2 (low energy)", true),
  ]
}

test "a low estimate isn't shown over loads that lack nothing" {
  loads = [
    a_load(1, 500, daily_slots: 18, timing: :from(16)),
    a_load(2, 1200, surge: 4800, priority: :important, daily_slots: 24, timing: :can_wait),
  ]
  battery = a_supply(rating: 0, litres: 0, inverter: 5000, watt_hours: 10_000)
  tab = open_estate(an_estate(loads, battery, 16, start: 24))
  expect headings(tab)[1..]
    == [("enough for this outage", false), ("enough for this outage", false)]
  for bar in [".reach [data-tone=important]", ".reach [data-tone=comfort]"] {
    expect tab.attribute(css("{bar} span"), "style")?.replace("width", "left")
      == tab.attribute(css("{bar} i"), "style")
  }
}

test "the shortfall takes the place of 'not all fit', and may be in a column to the left" {
  loads = [a_load(1, 11_000, daily_slots: 2, timing: :from(3)), a_load(2, 1, priority: :comfort)]
  expect headings(open_estate(an_estate(loads, a_supply(), 8))) == [
    ("enough for 7 days+, but not all fit", false),
    ("enough for 7 days+, but short from 01:30 (over the rating)", true),
    ("enough for 7 days+, but short from 01:30 (over the rating)", true),
  ]
}

test "'not all fit' stays if the outage ends first, or outlasts the figure" {
  loads = [
    a_load(1, 1000, priority: :important),
    a_load(2, 11_000, priority: :important, daily_slots: 2, timing: :from(4)),
  ]
  (length, is_red) = each((4, false), (11, true))
  expect headings(open_estate(an_estate(loads, a_supply(litres: 10), length)))[1]
    == ("enough for about 5 h, but not all fit", is_red)
}

test "a figure that's just as long as the outage covers it" {
  loads = [a_load(1, 1000), a_load(2, 11_000, priority: :comfort)]
  expect headings(open_estate(an_estate(loads, a_supply(litres: 10), 10))) == [
    ("enough for 5 h", false),
    ("enough for about 5 h", false),
    ("enough for about 5 h, but short from 00:00 (over the rating)", true),
  ]
}

test "a tie between shortfalls goes to the leftmost column, and then to the highest card" {
  (too_big, too_loud) = (11_000, 10)
  (first, second, reason) =
    each((too_big, too_loud, "over the rating"), (too_loud, too_big, "quiet hours"))
  loads = each(
    [a_load(2, first, priority: :comfort), a_load(1, second, priority: :comfort)],
    [a_load(1, second, priority: :comfort), a_load(2, first, priority: :important)],
  )
  estate = an_estate(loads, a_diesel(10_000, 1000, has_quiet_hours: true), 2)
  expect headings(open_estate(estate))[2].0 == "enough for 7 days+, but short from 00:00 ({reason})"
}

test "a lower heading is red just when a card under it or to its left is" (sample: Sample) {
  set_time_limit(120s)
  var estate = sample.estate()
  estate.outage.length = estate.outage.length.ceil_div(4)
  tab = open_estate(estate)
  for index, cards in ["#column-essential, #column-important", ".column"] {
    (words, is_red) = headings(tab)[index + 1]
    expect is_red == (tab.count(css(":is({cards}) .fate.short")) > 0)
    expect is_red or not words.contains("short")
  }
}
