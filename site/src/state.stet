// The estate, which is saved in the browser. Every change to it goes through this file.
import storage
import ./example { example_estate }
import ./rules/clock { OutageLength, TimeOfDay }
import ./rules/load { Load, Priority }
import ./rules/supply { Millilitres, Percent, Supply }

live store = storage.slot("estate", example_estate())

pub live estate = @store.value

pub fn move_load(id: Int, to: Priority, before: Int?) {
  @store.change(estate => estate.move(id, to, before))
}

// The id is chosen as the load is saved, since another tab may have added one meanwhile.
pub fn add_load(load: Load) {
  @store.change(estate => estate.save(Load { ..load, id: estate.unused_id() }))
}

pub fn save_load(load: Load) { @store.change(estate => estate.save(load)) }

pub fn remove_load(id: Int) { @store.change(estate => estate.remove(id)) }

pub fn set_start(start: TimeOfDay) { @store.change(estate => estate.outage.start = start) }
pub fn set_length(length: OutageLength) { @store.change(estate => estate.outage.length = length) }
pub fn set_fuel(fuel: Millilitres) { @store.change(estate => estate.supply.generator.fuel = fuel) }

pub fn set_charge(charge: Percent) {
  @store.change(estate => estate.supply.battery.charge = charge)
}

pub fn set_equipment(name: Str, supply: Supply) {
  @store.change(estate => (estate.name, estate.supply) = (name, supply))
}
