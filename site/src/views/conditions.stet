// The things that differ from one outage to the next, and a way in to those that don't.
import icons { Icon }
import ../rules/estate { Estate }
import ../rules/supply { Supply }
import ../state
import ../words
import ./equipment_form { EquipmentForm }
import ./fields { TimeOptions, from_thousandths, hours_in, is_half_hours, slots_in, to_thousandths }

type OutageHours = F64
  where 0.5 <= it <= 168.0 and is_half_hours(it), "Enter from 0.5 to 168, in half hours."

type Litres = F64 where 0.0 <= it <= 100_000.0, "Enter from 0 to 100,000 litres."
type Charge = Int where 0 <= it <= 100, "Enter from 0 to 100."

pub view Conditions() {
  var editing: Estate? = none
  live supply = state.estate.supply
  live hours: OutageHours = hours_in(state.estate.outage.length)
  live litres: Litres = from_thousandths(@supply.generator.fuel)
  live charge: Charge = @supply.battery.charge

  <section class="conditions panel screen-only" aria-label="The outage and the supply">
    <label>
      "Grid fails at"
      <select value={state.estate.outage.start} on.change={state.set_start(value)}>
        <TimeOptions/>
      </select>
    </label>
    <Measure label="Outage lasts" unit="h">
      <input
        inputmode="decimal"
        aria-label="Outage lasts"
        value={@hours}
        on.change={state.set_length(slots_in(value))}
      />
    </Measure>
    <Measure label="Fuel in the tank" unit="L">
      <input
        inputmode="decimal"
        aria-label="Fuel in the tank"
        value={@litres}
        on.change={state.set_fuel(to_thousandths(value))}
      />
    </Measure>
    <Measure label="Battery charge" unit="%">
      <input
        inputmode="numeric"
        aria-label="Battery charge"
        value={@charge}
        on.change={state.set_charge(value)}
      />
    </Measure>
    <div class="equipment">
      <Equipment supply={@supply}/>
      <button on.click={@editing = state.estate}><Icon name={icons.settings_2}/>"Equipment"</button>
    </div>
    if @editing is some(opened) {
      <EquipmentForm estate={opened} on.close={@editing = none}/>
    }
  </section>
}

view Measure(label: Str, unit: Str, children: view()) {
  <label>{label} <span class="input">children() <span class="muted">{unit}</span></span></label>
}

view Equipment(supply: Supply) {
  <ul>
    <li data-tone="generator"><Icon name={icons.fuel}/>{words.generator(supply.generator)}</li>
    <li data-tone="battery"><Icon name={icons.battery_medium}/>{words.battery(supply.battery)}</li>
  </ul>
}
