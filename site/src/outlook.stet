// All that's worked out from the estate. None of it is stored.
import ./rules/endurance { demotions_from }
import ./rules/levels { levels }
import ./rules/load { Priority }
import ./rules/plan { plan_for }
import ./rules/prognosis { prognosis_for }
import ./rules/reach { reach_of }
import ./rules/steps
import ./rules/switching { switchings_for }
import ./rules/track { Track }
import ./state
import ./words

pub live plan = plan_for(state.estate)
pub live prognosis = prognosis_for(@plan, state.estate.column(:essential))
pub live switchings = switchings_for(@plan.schedule)
pub live switching_list = steps.switching_list(@plan.schedule)
pub live load_names = words.load_names(state.estate)
live both_levels = levels(@plan)
pub live fuel_levels = @both_levels.map(moment => moment.fuel)
pub live charge_levels = @both_levels.map(moment => moment.charge)

// A track for each load, in the board's order.
pub live tracks =
  Priority.all.flat_map(priority => state.estate.column(priority)).map(load => Track(@plan, load))

pub live track_by_id = Map.of(@tracks, track => (track.load.id, track))

pub live reaches =
  [Priority.essential, :important, :comfort].map(through => reach_of(state.estate, @plan, through))

pub live demotions = Priority.all.flat_map(priority => demotions_from(state.estate, priority))
pub live demotion_by_id = Map.of(@demotions, demotion => (demotion.load.id, demotion))
