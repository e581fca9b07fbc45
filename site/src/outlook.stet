// All that's worked out from the estate. None of it is stored.
import ./rules/load { Priority }
import ./rules/plan { plan_for }
import ./rules/track { Track }
import ./state

pub live plan = plan_for(state.estate)

// A track for each load, in the board's order.
pub live tracks =
  Priority.all.flat_map(priority => state.estate.column(priority)).map(load => Track(@plan, load))

pub live track_by_id = Map.of(@tracks, track => (track.load.id, track))
