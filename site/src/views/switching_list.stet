// The sheet for the switch room. It's all that's printed, apart from the heading and the verdict.
import icons { Icon }
import ../outlook
import ../rules/estate/estate { Estate }
import ../rules/estate/load { Load, total_surge }
import ../rules/estate/supply { Source, charger_efficiency_percent, inverter_efficiency_percent }
import ../rules/reports/steps { Step }
import ../rules/reports/switching { is_charger }
import ../state
import ../words
import ./conditions { hand_in_entry }
import ./strip { percent }

pub view SwitchingList() {
  outage = outlook.plan.outage
  (fuel, charge) =
    (outlook.fuel_levels[outage.length].left, outlook.charge_levels[outage.length].left)

  <section id="switching" aria-labelledby="switching-title">
    <div class="section-head">
      <h2 id="switching-title">"Switching list"</h2>
      <p>"Keep to the order, and let each line's motors get up to speed before the next line."</p>
      <PrintButton/>
    </div>
    <p class="basis">{basis(state.estate)}</p>
    <div class="sheet panel">
      for entry in outlook.switching_list key entry.at {
        <article id="switching-{entry.at}">
          <h3>{words.moment(outage, entry.at)}</h3>
          <ol>
            for index, step in entry.steps key index { <Line step={step}/> }
          </ol>
        </article>
      }
      <article id="switching-end">
        <h3>{words.moment(outage, outage.length)}</h3>
        <p>
          "The grid is due back. There should be {words.fuel(fuel)} of fuel and {words.energy(charge)} of charge left. "
          "Switch everything off before changing back to the grid. "
          "If it's still out, plan again with the fuel and charge that are left."
        </p>
      </article>
    </div>
    <Assumptions/>
  </section>
}

// A field takes what was typed as it's left, and the new plan can move this button. So the press
// leaves the focus where it is, and the click hands in the entry, and prints once its list is
// drawn.
view PrintButton() {
  <button
    id="print"
    class="print screen-only"
    on.mousedown={event.prevent_default()}
    on.click={
      hand_in_entry()
      await next_draw()
      Window.focus("print")
      await next_draw()
      Window.print()
    }
  >
    <Icon name={icons.printer}/>"Print"
  </button>
}

view Assumptions() {
  <p class="assumptions">
    "The plan connects one source at a time, and allows {100 - inverter_efficiency_percent}% for the inverter's losses. "
    "A charger runs only on the generator, for whole half hours, and stores {charger_efficiency_percent}% of what it draws until the battery is full. "
    "Keep it off except where this list switches it on. "
    "The plan checks the starts on this list, and not those that a thermostat or a float switch makes by itself, so leave a margin in the ratings."
  </p>
}

// A printed list is only good for the conditions that it was made for.
fn basis(estate: Estate) -> Text {
  Estate { supply, outage, .. } = estate
  "For {words.hours(outage.length)} from {words.time_of_day(outage.start)}, with {words.fuel(supply.stock(:generator))} of fuel and {words.energy(supply.stock(:battery))} in the battery."
}

view Line(step: Step) {
  match step {
    :all_off => <li class="stop">"Switch every load off."</li>
    :switch_off(loads, restarted) => {
      <Stop loads={loads.filter(load => not restarted.has(load))}/>
      <Stop loads={loads.filter(load => restarted.has(load))} note=" (for a moment)"/>
    }
    :change_over(from, to) => <li class="changeover" data-tone={to}>
      {changeover(from, to) else panic("a changeover always changes the source")}
    </li>
    :switch_on(loads, running, rating) => <Start loads={loads} running={running} rating={rating}/>
  }
}

table changeover(from: Source?, to: Source?) -> Str? {
  none or :battery | :generator => "Start the generator, and change over to it."
  none             | :battery   => "Switch the inverter on, and change over to the battery."
  :generator       | :battery   => "Switch the inverter on, change over to the battery, and stop the generator."
  :generator       | none       => "Stop the generator."
  :battery         | none       => "Switch the inverter off."
  _                | _          => none
}

// The bold shows where each name ends, even if it has a comma in it.
view Names(loads: [Load]) {
  for index, load in loads {
    if index > 0 { ", " }
    <b>
      {if is_charger(load) { load.name } else { outlook.load_names.get(load.id) else load.name }}
    </b>
  }
}

// The note is about every load on the line.
view Stop(loads: [Load], note: Str = "") {
  if loads.is_empty() { return }

  <li class="stop">"Switch off " <Names loads={loads}/> "{note}."</li>
}

// The loads on a line are all of one column.
view Start(loads: [Load], running: Int, rating: Int) {
  (first, surge) = (loads[0], total_surge(loads))
  peak = running + surge

  <li class="start" data-tone={if is_charger(first) { "battery" } else { first.priority.name }}>
    <span class="what">
      if loads.size == 1 { "Switch on " } else { "Switch on together: " }
      <Names loads={loads}/>
    </span>
    <span class="peak" data-tip="{words.power(running)} running, and {words.power(surge)} to start">
      "peak {words.power(peak)} of {words.power(rating)}"
    </span>
    <span class="meter" aria-hidden="true">
      <span class="running" style.width="{percent(running, rating)}%"></span>
      <span class="surge" style.width="{percent(surge, rating)}%"></span>
    </span>
  </li>
}
