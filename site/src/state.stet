// The estate, which is saved in the browser. Every change to it goes through this file.
import storage
import ./example { example_estate }
import ./rules/load { Priority }

live store = storage.slot("estate", example_estate())

pub live estate = @store.value

pub fn move_load(id: Int, to: Priority, before: Int?) {
  @store.change(estate => estate.move(id, to, before))
}
