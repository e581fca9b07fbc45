// The dialog for the estate's name, its generator, its battery bank and its charger.
import unicode
import widgets/dialog
import ../rules/estate/clock { TimeOfDay }
import ../rules/estate/estate { Estate }
import ../rules/estate/supply { Battery, Generator, Supply }
import ../state
import ./fields { NumberField, TimeOptions, from_thousandths, to_thousandths }

type Name = Text where not unicode.trim(it).is_empty(), "Give the estate a name."
type Kilowatts = F64 where 0.0 <= it <= 1000.0
type KilowattHours = F64 where 0.0 <= it <= 100_000.0
type IdleBurn = F64 where 0.0 <= it <= 100.0
type LoadBurn = F64 where 0.001 <= it <= 100.0

const takes_kilowatts = "Enter from 0 to 1,000 kW."
const takes_kilowatt_hours = "Enter from 0 to 100,000 kWh."
const takes_idle_burn = "Enter from 0 to 100 litres."
const takes_load_burn = "Enter from 0.001 to 100 litres."

data Entry {
  name: Name,
  rating: Kilowatts,
  idle_burn: IdleBurn,
  load_burn: LoadBurn,
  quiet_from: TimeOfDay,
  quiet_until: TimeOfDay,
  capacity: KilowattHours,
  inverter: Kilowatts,
  charger: Kilowatts,
}

// The fuel and the charge aren't on this form, so they stay as they were.
fn Entry.supply(self, before: Supply) -> Supply {
  Supply {
    generator: Generator {
      rating: to_thousandths(@rating),
      fuel: before.generator.fuel,
      idle_burn: to_thousandths(@idle_burn),
      load_burn: to_thousandths(@load_burn),
      quiet_from: @quiet_from,
      quiet_until: @quiet_until,
    },
    battery: Battery {
      rating: to_thousandths(@inverter),
      capacity: to_thousandths(@capacity),
      charge: before.battery.charge,
    },
    charger: to_thousandths(@charger),
  }
}

// `estate` is as it was when the form was opened.
pub view EquipmentForm(estate: Estate, on.close) {
  fn save(entry: Entry) {
    state.save_equipment(estate, unicode.trim(entry.name), entry.supply(estate.supply))
    on.close()
  }

  <dialog.AlertDialog aria-label="Estate and equipment" on.close={on.close()}>
    // allow(unchecked-edit): `save_equipment` refuses if these have changed since this opened.
    <form on.submit={save(form)}>
      <h2>"Estate and equipment"</h2>
      <label>"Estate" <input name="name" value={estate.name} autocomplete="off"/></label>
      <GeneratorFields generator={estate.supply.generator}/>
      <BatteryFields battery={estate.supply.battery}/>
      <NumberField
        label="Charger"
        unit="kW"
        name="charger"
        takes={takes_kilowatts}
        value={from_thousandths(estate.supply.charger)}
      >
        "What it draws from the generator, or 0 if there's none."
      </NumberField>
      <footer>
        <button type="button" on.click={on.close()}>"Cancel"</button>
        <button class="primary">"Save"</button>
      </footer>
    </form>
  </dialog.AlertDialog>
}

view GeneratorFields(generator: Generator) {
  <NumberField
    label="Generator rating"
    unit="kW"
    name="rating"
    takes={takes_kilowatts}
    value={from_thousandths(generator.rating)}
  >
    "Its kVA times 0.8, or 0 if there's no generator."
  </NumberField>
  <div class="field-pair">
    <NumberField
      label="Fuel burnt idling"
      unit="L/h"
      name="idle_burn"
      takes={takes_idle_burn}
      value={from_thousandths(generator.idle_burn)}
    >
      "About 0.07 for each kW of rating."
    </NumberField>
    <NumberField
      label="Fuel for the load"
      unit="L/kWh"
      name="load_burn"
      takes={takes_load_burn}
      value={from_thousandths(generator.load_burn)}
    >
      "About 0.25 for diesel, 0.45 for petrol."
    </NumberField>
  </div>
  <div class="field-pair">
    <label>
      "Quiet from"
      <select name="quiet_from" aria-label="Quiet from" value={generator.quiet_from}>
        <TimeOptions/>
      </select>
      <small>"Only an essential may start the generator then."</small>
    </label>
    <label>
      "Quiet until"
      <select name="quiet_until" aria-label="Quiet until" value={generator.quiet_until}>
        <TimeOptions/>
      </select>
      <small>"Make the two the same for no quiet hours."</small>
    </label>
  </div>
}

view BatteryFields(battery: Battery) {
  <div class="field-pair">
    <NumberField
      label="Battery capacity"
      unit="kWh"
      name="capacity"
      takes={takes_kilowatt_hours}
      value={from_thousandths(battery.capacity)}
    >
      "Only what's usable: half, for lead-acid."
    </NumberField>
    <NumberField
      label="Inverter rating"
      unit="kW"
      name="inverter"
      takes={takes_kilowatts}
      value={from_thousandths(battery.rating)}
    >
      "0 if there's no battery."
    </NumberField>
  </div>
}
