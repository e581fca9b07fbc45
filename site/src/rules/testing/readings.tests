// A plan as a line of text, with a character for each slot.
import ../planner/plan { Plan }

// The slots in which a load runs, as in "##..".
pub fn runs(plan: Plan, id: Int) -> Text {
  plan.schedule.slots.map(slot => if slot.has(id) { "#" } else { "." }).join("")
}

// A slot is "G" on the generator, "C" if that's charging too, "B" on the battery, and "-" if
// nothing is on.
pub fn sources(plan: Plan) -> Text {
  plan.schedule.slots
    .map(slot => {
      if slot.charging is not none { return "C" }
      slot.live_source()?.label.first_bytes(1) else "-"
    })
    .join("")
}
