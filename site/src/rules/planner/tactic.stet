// The kinds of draft. A column is drafted in several of these ways, and takes the best.
import ../estate/estate { Outage }
import ../estate/supply { Supply }
import ./slot/leeway { Leeway }

pub type Tactic =
  // It never charges. Every column is drafted in this way first.
  | plain
  // It never charges, and shares the earlier slots out again when it would first lack energy. This
  // is for the essentials, with no charger.
  | rearranging
  // It charges for a load that would go short, and for quiet hours.
  | charging
  // It does that too, and from this slot on it's thrifty: it rests the generator in light hours,
  // and charges for them, to save fuel.
  | thrifty(from: Size)
  // The slots before this one have been given their sources and charging already, and the rest are
  // as for `charging`. This is for Important.
  | prearranged(until: Size)

// A draft of the essentials also treats quiet hours in one of three ways. A lower column always
// keeps them.
pub type QuietHours =
  // The loads avoid them where they can, and so does the charger.
  | kept
  // The loads are planned as if there were none, but the charger still avoids them. This looks for
  // a quieter way to do as well as another draft.
  | kept_by_charger
  // Neither avoids them. This is just the draft that an estate with no quiet hours would have,
  // which is why they never cost the essentials anything.
  | given_up

pub spec fn Tactic.suits(self, supply: Supply) -> Bool {
  self is not :rearranging or not supply.has_charger()
}

// `has_lacked` is whether one of the column's loads has lacked energy in an earlier slot.
pub fn Tactic.leeway_at(self, at: Size, has_lacked: Bool) -> Leeway {
  match self {
    :plain => :relieve
    :rearranging => if has_lacked { :relieve } else { :rearrange }
    :charging => :charge
    :thrifty(from) => if at < from { :charge } else { :thrift }
    :prearranged(until) => if at < until { :fixed } else { :charge }
  }
}

// Thrift costs changeovers, so it's tried for none of an outage, then for its last twelve hours,
// its last day and so on, and then for all of it.
pub fn charging_tactics(outage: Outage) -> List<Tactic> {
  claim every tactic in result { tactic is :charging | :thrifty(_) }

  spans = [24, 48, 96, 192].filter(span => span < outage.length)
  [Tactic.charging] + spans.map(span => Tactic.thrifty(outage.length - span)) + [Tactic.thrifty(0)]
}
