// Pieces that the forms share.
import ../rules/clock { TimeOfDay }
import ../words

pub fn is_half_hours(hours: F64) -> Bool { (hours * 2.0).round() == hours * 2.0 }

pub fn slots_in(hours: F64) -> Int { whole(hours * 2.0) }
pub fn hours_in(slots: Int) -> F64 { F64(slots) / 2.0 }

// People enter kilowatts and litres, and the rules count watts and millilitres.
pub fn to_thousandths(entry: F64) -> Int { whole(entry * 1000.0) }
pub fn from_thousandths(count: Int) -> F64 { F64(count) / 1000.0 }

fn whole(number: F64) -> Int {
  number.round().to_int() else panic("a field's type has no limit")
}

pub view TimeOptions() {
  for time in 0..clock.slots_per_day { <option value="{time}">{words.time_of_day(time)}</option> }
}

// A field for a number, with its unit beside it. `children` is a hint.
pub view NumberField(label: Str, unit: Str, children: view(), ...input) {
  <label>
    {label}
    <span class="input">
      <input inputmode="decimal" autocomplete="off" aria-label={label} .../>
      <span class="muted">{unit}</span>
    </span>
    <small>children()</small>
  </label>
}
