// Pieces that the forms share.
import ../rules/clock { TimeOfDay }
import ../words

pub type Hours = Decimal(2)

pub fn is_half_hours(hours: Hours) -> Bool { hours.units % 50 == 0 }
pub fn slots_in(hours: Hours) -> Int { hours.units / 50 }

// The text for a field, such as "4" or "4.5".
pub fn hours_entry(slots: Int) -> Text {
  "{slots / 2}" + if slots % 2 == 1 { ".5" } else { "" }
}

pub view TimeOptions() {
  for time in 0..clock.slots_per_day { <option value="{time}">{words.time_of_day(time)}</option> }
}

// A field for a number, with its unit beside it. `children` is a hint.
pub view NumberField(label: Str, unit: Str, children: view(), ...input) {
  <label>
    {label}
    <span class="input">
      <input inputmode="decimal" autocomplete="off" aria-label={label} .../>
      <span class="muted">{unit}</span>
    </span>
    <small>children()</small>
  </label>
}
