// The dialog for adding or changing a load.
import calls
import unicode
import widgets/dialog
import ../rules/estate/clock { TimeOfDay }
import ../rules/estate/load { Kind, Load, Priority, max_watts }
import ../state
import ./fields { NumberField, TimeOptions, hours_in, is_half_hours, slots_in }
import ./kinds { kind_label }

pub type Subject = new(Priority) | existing(Load)

type Name = Text where not unicode.trim(it).is_empty(), "Give the load a name."
type EnteredWatts = Int where 1 <= it <= max_watts
type DailyHours = F64 where 0.5 <= it <= 24.0 and is_half_hours(it)

const takes_watts = "Enter from 1 to 1,000,000 watts. Use whole numbers."
const takes_hours = "Enter from 0.5 to 24, in half hours."

// `start` is none for a load that can wait, whose form has no such field.
data Entry {
  name: Name,
  kind: Kind,
  priority: Priority,
  watts: EnteredWatts,
  surge: EnteredWatts?,
  hours: DailyHours,
  start: TimeOfDay?,
}

fn Entry.load(self, id: Int) -> Load {
  surge = @surge else @watts
  if surge < @watts {
    fail calls.invalid("The surge includes the running power, so it can't be less.", field: "surge")
  }

  Load {
    id,
    name: unicode.trim(@name),
    kind: @kind,
    priority: @priority,
    watts: @watts,
    surge,
    daily_slots: slots_in(@hours),
    timing: if @start is some(start) { :from(start) } else { :can_wait },
  }
}

pub view LoadForm(subject: Subject, on.close) {
  live original: Load? = if subject is :existing(load) { load } else { none }
  live title = if @original is none { "Add a load" } else { "Edit load" }

  fn save(entry: Entry) {
    match subject {
      :new(_) => state.add_load(entry.load(0))
      :existing(load) => {
        state.save_load(load, entry.load(load.id))

        // The focus can't go back to the button that opened this, if its card has moved.
        if entry.priority != load.priority { Window.focus("load-{load.id}") }
      }
    }

    on.close()
  }

  <dialog.AlertDialog aria-label={@title} on.close={on.close()}>
    // allow(unchecked-edit): `save_load` refuses if the load has changed since this opened.
    <form on.submit={save(form)}>
      <h2>{@title}</h2>
      <label>
        "Name" <input name="name" value={@original?.name else ""} autocomplete="off" autofocus/>
      </label>
      <Placing subject={subject}/>
      <Power original={@original}/>
      <Timing key={@original?.id else 0} original={@original}/>
      <footer>
        if @original is some(load) {
          <button
            type="button"
            class="ghost danger remove"
            on.click={
              state.remove_load(load)
              Window.focus("add-to-{load.priority.name}")
              on.close()
            }
          >
            "Remove"
          </button>
        }
        <button type="button" on.click={on.close()}>"Cancel"</button>
        <button class="primary">"Save"</button>
      </footer>
    </form>
  </dialog.AlertDialog>
}

view Placing(subject: Subject) {
  (kind, priority) = match subject {
    :new(priority) => (Kind.other, priority)
    :existing(load) => (load.kind, load.priority)
  }

  <div class="field-pair">
    <label>
      "Kind"
      <select name="kind" value={kind}>
        for choice in Kind.all {
          <option value={choice.name}>{kind_label(choice)}</option>
        }
      </select>
    </label>
    <label>
      "Column"
      <select name="priority" value={priority}>
        for choice in Priority.all { <option value={choice.name}>{choice.label}</option> }
      </select>
    </label>
  </div>
}

view Power(original: Load?) {
  surge = if original is some(load) and load.kick() > 0 { "{load.surge}" } else { "" }

  <div class="field-pair">
    <NumberField
      label="Running power"
      unit="W"
      name="watts"
      takes={takes_watts}
      value={original.map(load => "{load.watts}") else ""}
    >
      "A 1 hp motor draws about 1,000 W."
    </NumberField>
    <NumberField label="Starting surge" unit="W" name="surge" takes={takes_watts} value={surge}>
      "Its peak as it starts: often 3 to 6 times as much. Blank if it has no motor."
    </NumberField>
  </div>
}

view Timing(original: Load?) {
  var can_wait = original?.timing == :can_wait
  start = if original?.timing is some(:from(time)) { time } else { 36 }

  <div class="field-pair">
    <NumberField
      label="Daily hours"
      unit="h"
      name="hours"
      takes={takes_hours}
      value={hours_in(original?.daily_slots else 48)}
    />
    if not @can_wait {
      <label>"Starting at" <select name="start" value="{start}"><TimeOptions/></select></label>
    }
  </div>
  <label>
    <input type="checkbox" role="switch" checked={edit @can_wait}/>
    "It can wait its turn, like a pump that fills a tank"
  </label>
}
