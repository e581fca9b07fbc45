// When a plan runs the generator in its quiet hours, which the verdict has to own up to.
import ../estate/clock { time_after }
import ../planner/plan { Plan }
import ../specs/hours { is_quiet }

// The slots in which it does, from the earliest.
pub fn noisy_slots(plan: Plan) -> List<Size> {
  claim every at, slot in plan.schedule.slots {
    is_running =
      slot.source is :generator and (not slot.running.is_empty() or slot.charging is not none)
    result.has(at)
      == (is_running and is_quiet(plan.schedule.supply.generator, plan.outage.start, at))
  }

  claim every at in result { at < plan.schedule.slots.size }
  claim every index in 1..result.size { result[index - 1] < result[index] }

  var noisy = List<Size>()
  for at, slot in plan.schedule.slots {
    is_quiet_now = plan.schedule.supply.generator.is_quiet_at(time_after(plan.outage.start, at))
    if is_quiet_now and slot.live_source() == :generator { noisy.push(at) }
  }

  noisy
}
