// How each load fares through a plan.
import ../estate/load { Load }
import ../planner/plan { Plan }
import ../planner/slot/rota { Reason }
import ./switching { charger }

pub type Status = running | resting | missed(Reason)

// The slots from `from` up to `until`, which all have the same status.
pub data Span { from: Size, until: Size, status: Status }

// `statuses` has an item for each slot of the outage.
pub data Track { load: Load, statuses: List<Status> }

pub fn Track.new(plan: Plan, load: Load) -> Track {
  claim result.load == load and result.statuses.size == plan.schedule.slots.size

  // A load is shown going short just where that's reported, and is only shown on where it runs.
  claim every at, status in result.statuses {
    misses = plan.misses.filter(miss => miss.load.id == load.id and miss.at == at)
    match status {
      :missed(reason) => misses.any(miss => miss.reason == reason)
      :running => misses.is_empty() and plan.schedule.slots[at].has(load.id)
      :resting => misses.is_empty() and not plan.schedule.slots[at].has(load.id)
    }
  }

  var statuses =
    plan.schedule.slots.map(slot => if slot.has(load.id) { Status.running } else { :resting })
  for miss in plan.misses {
    if miss.load.id == load.id { statuses[miss.at] = :missed(miss.reason) }
  }

  Track { load, statuses }
}

// When the charger runs. It's never short, since it's only there for the loads.
pub fn charger_track(plan: Plan) -> Track {
  require plan.schedule.supply.has_charger()

  statuses =
    plan.schedule.slots.map(slot => if slot.charging is none { Status.resting } else { :running })
  Track { load: charger(plan.schedule.supply.charger), statuses }
}

pub fn Track.ran(self) -> Size { @statuses.count(status => status is :running) }

// The slots that the load would have had with no limit on the supply.
pub fn Track.wanted(self) -> Size { @statuses.count(status => status is not :resting) }

// The commonest reason that the load goes short, if it ever does.
pub fn Track.main_reason(self) -> Reason? {
  Reason.all
    .filter(reason => @statuses.has(:missed(reason)))
    .max_by(reason => @statuses.count(status => status == :missed(reason)))
}

// The stretches in which the load runs or goes short.
pub fn Track.spans(self) -> List<Span> {
  var spans = List<Span>()
  for at, status in @statuses {
    if status is :resting { continue }
    if edit spans.last() is some(last) and last.until == at and last.status == status {
      last.until += 1
    } else {
      spans.push(Span { from: at, until: at + 1, status })
    }
  }

  spans
}
