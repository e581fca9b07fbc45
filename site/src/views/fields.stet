// Pieces that the forms share.
import notices { Notices }
import ../rules/estate/clock { TimeOfDay }
import ../words

pub fn is_half_hours(hours: F64) -> Bool { (hours * 2.0).round() == hours * 2.0 }

pub fn slots_in(hours: F64) -> Int { whole(hours * 2.0) }
pub fn hours_in(slots: Int) -> F64 { F64(slots) / 2.0 }

// People enter kilowatts and litres, and the rules count watts and millilitres.
pub fn to_thousandths(entry: F64) -> Int { whole(entry * 1000.0) }
pub fn from_thousandths(count: Int) -> F64 { F64(count) / 1000.0 }

fn whole(number: F64) -> Int {
  number.round().to_int() else panic("a field's type has no limit")
}

pub view TimeOptions() {
  for time in 0..clock.slots_per_day { <option value="{time}">{words.time_of_day(time)}</option> }
}

// Stet reads a number as the person's language writes it, but refuses one in words such as "This
// isn't valid." or "Enter a number.". Those give way to what the field takes. Any others say more,
// so they're kept before it.
pub fn refusal(problem: Str, takes: Str) -> Text {
  is_vague = problem.starts_with("This is") or problem.starts_with("Enter a")
  if is_vague { takes } else { "{problem} {takes}" }
}

// A form's field for a number, with its unit beside it. `children` is a hint.
pub view NumberField(
  label: Str,
  unit: Str,
  name: HtmlName,
  takes: Str,
  children: view(),
  ...input,
) {
  // In a row of fields, a refusal would otherwise take the next one's place.
  <div>
    <label>
      {label}
      <span class="input">
        <input inputmode="decimal" autocomplete="off" aria-label={label} name={name} .../>
        <span class="muted">{unit}</span>
      </span>
      <small>children()</small>
    </label>
    <Notices field={name}>
      view show(notice) {
        <small class="field-error">{refusal(notice.text, takes)}</small>
      }
    </Notices>
  </div>
}
