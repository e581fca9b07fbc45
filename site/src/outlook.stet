// All that's worked out from the estate. None of it is stored.
import ./rules/estate/load { Priority }
import ./rules/planner/plan { plan_for }
import ./rules/reports/endurance { demotions_from }
import ./rules/reports/levels { levels }
import ./rules/reports/prognosis { prognosis_for }
import ./rules/reports/reach { reach_of }
import ./rules/reports/steps
import ./rules/reports/switching { switchings_for }
import ./rules/reports/track { Track }
import ./state
import ./words

pub live plan = plan_for(state.estate)
pub live prognosis = prognosis_for(@plan, state.estate.column(:essential))
pub live switchings = switchings_for(@plan.schedule)
pub live switching_list = steps.switching_list(@plan.schedule)
pub live load_names = words.load_names(state.estate)
live both_levels = levels(@plan)
pub live fuel_levels = @both_levels.map(moment => moment.fuel)
pub live charge_levels = @both_levels.map(moment => moment.charge)

// A track for each load, in the board's order.
pub live tracks =
  Priority.all.flat_map(priority => state.estate.column(priority)).map(load => Track(@plan, load))

pub live track_by_id = Map.of(@tracks, track => (track.load.id, track))

pub live reaches =
  [Priority.essential, :important, :comfort].map(through => reach_of(state.estate, @plan, through))

pub live demotions = Priority.all.flat_map(priority => demotions_from(state.estate, priority))
pub live demotion_by_id = Map.of(@demotions, demotion => (demotion.load.id, demotion))
