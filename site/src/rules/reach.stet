// What each column's heading says of the chosen outage.
import ./endurance { Endurance, endurance }
import ./estate { Estate }
import ./load { Priority }
import ./plan { Plan }

// How long a column and those to its left could be carried. It's shown in red if `is_short`.
pub data Reach { through: Priority, lasts: Endurance, is_short: Bool }

pub fn reach_of(estate: Estate, plan: Plan, through: Priority) -> Reach {
  // The harm: a lower column never looks covered while the plan leaves it or one to its left short,
  // and is never red while they lack nothing.
  claim if through is not :essential {
    result.is_short == any miss in plan.misses { Int(miss.load.priority) <= Int(through) }
  }

  lasts = endurance(estate, through)
  Reach { through, lasts, is_short: lasts.slots < plan.outage.length }
}
