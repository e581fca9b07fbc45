// A caretaker who knows the estate's equipment, and does just what the printed list says. Nothing
// here calls the planner, or the code that writes the words.
import test_tabs { BrowserTab, css }
import ../rules/estate/estate { Estate }
import ../rules/estate/load { Load }
import ../rules/estate/supply { Source }
import ../rules/schedule/schedule { Slot }
import ../rules/testing/samples { a_load }

// The caretaker treats the charger as one more load, which has no surge.
fn the_charger(estate: Estate) -> Load {
  Load { ..a_load(-1, max(estate.supply.charger, 1)), name: "the charger" }
}

// Nothing is known to be off when the grid fails. `paused` are the loads that must come back on.
data SwitchRoom {
  estate: Estate,
  on: List<Load>,
  paused: List<Load> = [],
  connected: Source? = none,
  is_generator_running: Bool = false,
  is_inverter_on: Bool = false,
}

// Follows the whole list, and fails the test at any step that's unsafe, can't be done or has a
// wrong figure. Returns what was on in each slot of the outage.
pub fn follow_the_list(tab: BrowserTab, estate: Estate) -> List<Slot> {
  var room = SwitchRoom { estate, on: estate.loads }, slots = List<Slot>()
  if estate.supply.charger > 0 { room.on.push(the_charger(estate)) }
  var names = tab.texts(css(".sheet li b")).reversed()
  for line in tab.texts(css(".sheet :is(h3, li)")) {
    if slot_named(line, estate) is some(at) {
      expect at > slots.size or (at == 0 and slots.is_empty())
      while slots.size < at { slots.push(room.slot()) }
    } else {
      room.obey(line, edit names)
    }
  }

  expect slots.size == estate.outage.length
  slots
}

// Reads a heading such as "00:30 on day 2".
fn slot_named(heading: Str, estate: Estate) -> Int? {
  (time, day) = heading.cut_text(" on day ")
  (hour, minute) = time.cut(':')
  minutes = (try hour.to_int()) * 60 + (try (try minute).to_int())
  ((try (day else "1").to_int()) - 1) * 48 + minutes / 30 - estate.outage.start
}

// Reads a figure such as "750 W" or "2.25 kW".
pub fn watts_in(figure: Str) -> Int? {
  if figure.strip_suffix(" W") is some(watts) { return watts.to_int() }
  ((try (try figure.strip_suffix(" kW")).replace(",", "").to_float()) * 1000.0).round().to_int()
}

// How things are left for half an hour.
fn SwitchRoom.slot(self) -> Slot {
  expect @paused.is_empty()
  expect @is_generator_running == (@connected == :generator)
  expect @on.is_empty() == (@connected is none)
  running = @on.filter(load => load != the_charger(@estate))
  is_charging = running.size < @on.size
  expect not is_charging or @connected == :generator

  // The list doesn't say which column the charging is for.
  Slot {
    source: @connected else :generator,
    running,
    charging: if is_charging { :off } else { none },
  }
}

// `names` has the bold names that are still to be read, with the next one last.
fn SwitchRoom.obey(edit self, line: Str, edit names: List<Text>) {
  if line.strip_prefix("Switch on ") is some(rest) { return @switch_on(rest, edit names) }
  if line.strip_prefix("Switch off ") is some(rest) { return @switch_off(rest, edit names) }
  for order in line.lower_ascii().replace(".", "").replace(" and ", " ").split_text(", ") {
    match order {
      "switch every load off" => @on.retain(load => load == the_charger(@estate))
      "start the generator" => @is_generator_running = true
      "switch the inverter on" => @is_inverter_on = true
      "change over to it" => @connect(:generator)
      "change over to the battery" => @connect(:battery)
      "stop the generator" => @shut_down(:generator)
      "switch the inverter off" => @shut_down(:battery)
      else => panic("the caretaker doesn't understand: {line}")
    }
  }
}

// Every load that's on would start at once on the new source.
fn SwitchRoom.connect(edit self, source: Source) {
  expect @on.is_empty()
  expect if source is :generator { @is_generator_running } else { @is_inverter_on }
  @connected = source
}

fn SwitchRoom.shut_down(edit self, source: Source) {
  expect @on.is_empty()
  if source is :generator { @is_generator_running = false } else { @is_inverter_on = false }
  if @connected == source { @connected = none }
}

// All the breakers on a line are thrown at once, so their loads surge at once.
fn SwitchRoom.switch_on(edit self, words: Str, edit names: List<Text>) {
  together = words.strip_prefix("together: ")
  (loads, figures) = @read_loads(together else words, edit names)
  expect if together is none { loads.size == 1 } else { @can_throw_together(loads) }
  (peak, some(rating)) =
    figures.replace("peak", "").trim().cut_text(" of ") else panic("no rating in: {words}")
  source = @connected else panic("there's no source for: {words}")
  supply = @estate.supply
  limit = if source is :generator { supply.generator.rating } else { supply.battery.rating }
  drawn = @on.sum(other => other.watts) + loads.sum(load => load.surge)
  expect drawn <= limit
  expect (watts_in(peak), watts_in(rating)) == (some(drawn), some(limit))
  for load in loads {
    expect not @on.has(load)
    expect @paused.is_empty() or load != the_charger(@estate) or @paused == [load]
    @on.push(load)
    @paused.retain(other => other != load)
  }
}

fn SwitchRoom.can_throw_together(self, loads: [Load]) -> Bool {
  2 <= loads.size <= 4
    and not loads.has(the_charger(@estate))
    and loads.all(load => load.watts <= 1000 and load.priority == loads[0].priority)
}

// A note at the end of a line may be taken to cover every name in it.
fn SwitchRoom.switch_off(edit self, words: Str, edit names: List<Text>) {
  (load, rest) = @read_load(words, edit names)
  expect @on.has(load)
  @on.retain(other => other != load)
  if rest.contains(" (for a moment)") {
    expect not @on.has(the_charger(@estate))
    @paused.push(load)
  }

  if rest.cut_text(", ").1 is some(more) { @switch_off(more, edit names) }
}

// The loads that some words begin by listing, and the words that follow.
fn SwitchRoom.read_loads(self, words: Str, edit names: List<Text>) -> (List<Load>, Text) {
  (load, rest) = @read_load(words, edit names)
  more = rest.strip_prefix(", ") else return ([load], rest)
  (others, after) = @read_loads(more, edit names)
  ([load] + others, after)
}

// The one load that some words begin by naming, and the words that follow.
fn SwitchRoom.read_load(self, words: Str, edit names: List<Text>) -> (Load, Text) {
  name = names.pop() else panic("no name in: {words}")
  rest = words.strip_prefix(name) else panic("{name} doesn't begin: {words}")
  if name == "the charger" { return (the_charger(@estate), rest) }
  [load] = @estate.loads.filter(load => @answers_to(load, name)) else panic("which load is {name}?")
  (load, rest)
}

fn SwitchRoom.answers_to(self, load: Load, name: Str) -> Bool {
  place = (@estate.column(load.priority).find(load) else 0) + 1
  name == load.name or name.starts_with("{load.name} (no. {place} in {load.priority.label}:")
}
