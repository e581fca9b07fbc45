// What each column's heading says of the chosen outage. A lower column's endurance is only an
// estimate, so wherever the two disagree, the plan has the last word.
import ../estate/estate { Estate }
import ../estate/load { Priority }
import ../planner/plan { Plan }
import ../planner/slot/rota { Miss }
import ./endurance { Endurance, endurance }

// In the last two, the plan overrules the estimate.
pub type Cover = enough | too_little | short_from(Miss) | this_outage

// How long a column and those to its left could be carried.
pub data Reach { through: Priority, lasts: Endurance, cover: Cover }

// Whether it's shown in red.
pub fn Reach.is_short(self) -> Bool { @cover is :too_little | :short_from(_) }

pub fn reach_of(estate: Estate, plan: Plan, through: Priority) -> Reach {
  spec is_long_enough = result.lasts.slots >= plan.outage.length
  claim result.through == through and result.lasts == endurance(estate, through)

  // The harm: a lower column never looks covered while the plan leaves it or one to its left short,
  // and is never red while they lack nothing.
  claim if through is not :essential {
    result.is_short() == any miss in plan.misses { Int(miss.load.priority) <= Int(through) }
  }

  claim is_long_enough == (result.cover is :enough | :short_from(_))
  claim if through is :essential { result.cover is :enough | :too_little }
  claim if result.cover is :short_from(first) {
    plan.misses.has(first)
      and Int(first.load.priority) <= Int(through)
      and every miss in plan.misses {
        Int(miss.load.priority) > Int(through) or first.at <= miss.at
      }
  }

  lasts = endurance(estate, through)
  covers = lasts.slots >= plan.outage.length
  if through is :essential {
    return Reach { through, lasts, cover: if covers { :enough } else { :too_little } }
  }

  // A tie goes to the first listed, which is the leftmost column's highest card.
  first =
    plan.misses.filter(miss => Int(miss.load.priority) <= Int(through)).min_by(miss => miss.at)
  cover: Cover = match first {
    some(miss) => if covers { :short_from(miss) } else { :too_little }
    none => if covers { :enough } else { :this_outage }
  }

  Reach { through, lasts, cover }
}
