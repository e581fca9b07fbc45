// The estate, which is saved in the browser. Every change to it goes through this file.
import calls
import storage
import extra/undo
import ./example { example_estate }
import ./rules/estate/clock { OutageLength, TimeOfDay }
import ./rules/estate/estate { Estate }
import ./rules/estate/load { Load, Priority }
import ./rules/estate/supply { Millilitres, Percent, Supply }

var history = undo.History<Estate>.new(max_steps: 200)

// Earlier versions of the page kept the board here. It's only read, until the first change.
live old_store = storage.slot("estate", example_estate())

// This area outlasts a power cut. Undo would erase another tab's work, so it doesn't reach back
// past that.
live store =
  storage.slot("estate", @old_store.value, area: :unsent, on.outside_change: @history.clear())

pub live estate = @store.value
pub live is_unreadable = @store.is_unreadable or (@store.found is none and @old_store.is_unreadable)
pub live can_undo = @history.can_undo()
pub live can_redo = @history.can_redo()

fn change(make_change: pure fn(edit Estate)) {
  before = copy @estate
  @store.change(make_change)
  if @estate != before { @history.record(before) }
}

pub fn undo() {
  var shown = copy @estate
  if @history.undo(edit shown) { @store.set(shown) }
}

pub fn redo() {
  var shown = copy @estate
  if @history.redo(edit shown) { @store.set(shown) }
}

// A form sends every field, so it mustn't be saved over something that it never showed.
fn check_unchanged(is_unchanged: Bool) {
  if not is_unchanged {
    fail calls.invalid("This has been changed in another tab. Cancel, and open it again.")
  }
}

pub fn move_load(id: Int, to: Priority, before: Int?) {
  change(estate => estate.move(id, to, before))
}

// The id is chosen as the load is saved, since another tab may have added one meanwhile.
pub fn add_load(load: Load) {
  change(estate => estate.save(Load { ..load, id: estate.unused_id() }))
}

pub fn save_load(opened: Load, edited: Load) {
  check_unchanged(@estate.find(opened.id) == opened)
  change(estate => estate.save(edited))
}

pub fn remove_load(opened: Load) {
  check_unchanged(@estate.find(opened.id) == opened)
  change(estate => estate.remove(opened.id))
}

pub fn save_equipment(opened: Estate, name: Str, supply: Supply) {
  check_unchanged(@estate.name == opened.name and @estate.supply == opened.supply)
  change(estate => (estate.name, estate.supply) = (name, supply))
}

pub fn set_start(start: TimeOfDay) { change(estate => estate.outage.start = start) }
pub fn set_length(length: OutageLength) { change(estate => estate.outage.length = length) }
pub fn set_fuel(fuel: Millilitres) { change(estate => estate.supply.generator.fuel = fuel) }
pub fn set_charge(charge: Percent) { change(estate => estate.supply.battery.charge = charge) }

pub fn replace_estate(other: Estate) { change(estate => estate = other) }
