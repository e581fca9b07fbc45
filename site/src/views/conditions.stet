// The things that differ from one outage to the next, and a way in to those that don't.
import calls
import icons { Icon }
import notices { Notices }
import ../rules/estate/estate { Estate }
import ../rules/estate/supply { Supply }
import ../state
import ../words
import ./equipment_form { EquipmentForm }
import ./fields {
  TimeOptions, from_thousandths, hours_in, is_half_hours, refusal, slots_in, to_thousandths,
}

type OutageHours = F64 where 0.5 <= it <= 168.0 and is_half_hours(it)
type Litres = F64 where 0.0 <= it <= 100_000.0
type Charge = Int where 0 <= it <= 100

table Measure | label: Str         | unit: Str | takes: Str {
  length      | "Outage lasts"     | "h"       | "Enter from 0.5 to 168, in half hours."
  fuel        | "Fuel in the tank" | "L"       | "Enter from 0 to 100,000 litres."
  charge      | "Battery charge"   | "%"       | "Enter from 0 to 100. Use whole numbers."
}

// Stet would pass over a blank without a word.
fn Measure.require_entry<T: Copy>(self, entry: T?) -> T {
  entry else fail calls.invalid("{@label}: {@takes}")
}

fn Measure.field_id(self) -> HtmlName { "measure-{@name}" }

// Takes whatever is being typed in one of these fields, as Enter would. Just moving the focus would
// do that too, but a refusal wouldn't say what the field takes.
pub fn hand_in_entry() {
  for measure in Measure.all {
    has_focus = Window.find("#{measure.field_id()}", "id").any(((_, is_focused)) => is_focused)
    if has_focus { Window.report_change(measure.field_id()) }
  }
}

pub view Conditions() {
  var editing: Estate? = none
  live supply = state.estate.supply
  live hours: OutageHours? = hours_in(state.estate.outage.length)
  live litres: Litres? = from_thousandths(@supply.generator.fuel)
  live charge: Charge? = @supply.battery.charge

  <section class="conditions panel screen-only" aria-label="The outage and the supply">
    <label>
      "Grid fails at"
      <select value={state.estate.outage.start} on.change={state.set_start(value)}>
        <TimeOptions/>
      </select>
    </label>
    <Labeled measure={:length}>
      <input
        inputmode="decimal"
        id={Measure.length.field_id()}
        aria-label={Measure.length.label}
        value={@hours}
        on.change={state.set_length(slots_in(Measure.length.require_entry(value)))}
      />
    </Labeled>
    <Labeled measure={:fuel}>
      <input
        inputmode="decimal"
        id={Measure.fuel.field_id()}
        aria-label={Measure.fuel.label}
        value={@litres}
        on.change={state.set_fuel(to_thousandths(Measure.fuel.require_entry(value)))}
      />
    </Labeled>
    <Labeled measure={:charge}>
      <input
        inputmode="numeric"
        id={Measure.charge.field_id()}
        aria-label={Measure.charge.label}
        value={@charge}
        on.change={state.set_charge(Measure.charge.require_entry(value))}
      />
    </Labeled>
    <div class="equipment">
      <Equipment supply={@supply}/>
      <button on.click={@editing = state.estate}><Icon name={icons.settings_2}/>"Equipment"</button>
    </div>
    <Refusals/>
    if @editing is some(opened) {
      <EquipmentForm estate={opened} on.close={@editing = none}/>
    }
  </section>
}

view Labeled(measure: Measure, children: view()) {
  <label>
    {measure.label} <span class="input">children() <span class="muted">{measure.unit}</span></span>
  </label>
}

// These fields aren't in a form, so only its first words say which one a notice is about. Any other
// notice isn't drawn here, and Stet then shows it as usual.
view Refusals() {
  <Notices class="refusals">
    view show(notice) {
      (label, some(problem)) = notice.text.cut_text(": ") else return
      measure = Measure.all.first_where(it => it.label == label) else return
      <span class="field-error">"{label}: {refusal(problem, measure.takes)}"</span>
      <notices.Buttons notice={notice}/>
    }
  </Notices>
}

view Equipment(supply: Supply) {
  <ul>
    <li data-tone="generator"><Icon name={icons.fuel}/>{words.generator(supply.generator)}</li>
    <li data-tone="battery">
      <Icon name={icons.battery_medium}/>
      "{words.battery(supply.battery)}, {words.charger(supply.charger)}"
    </li>
  </ul>
}
