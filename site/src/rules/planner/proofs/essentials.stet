// Shows that the essentials do as well with quiet hours as without them.
part of essentials

pub proof fn quiet_hours_never_cost(supply: Supply, outage: Outage, essentials: [Load]) {
  spec loud = supply.without_quiet_hours()

  require are_essentials(essentials)
  require plan_essentials(supply, outage, essentials) returns _
  require plan_essentials(loud, outage, essentials) returns _

  claim plan_essentials(supply, outage, essentials).hardship()
    <= plan_essentials(loud, outage, essentials).hardship()

  (plan, other) =
    (plan_essentials(supply, outage, essentials), plan_essentials(loud, outage, essentials))
  if plan.hardship() == no_hardship { return }
  prove loud.without_charger() == supply.without_charger().without_quiet_hours()
  if has_hardship_of(other, loud.without_charger(), essentials, :plain) {
    loud_is_tried(supply.without_charger(), outage, essentials, :plain)
  } else if has_hardship_of(other, loud.without_charger(), essentials, :rearranging) {
    loud_is_tried(supply.without_charger(), outage, essentials, :rearranging)
  } else {
    loud_is_tried(supply, outage, essentials, :thrifty(0))
  }
}

proof fn loud_is_tried(supply: Supply, outage: Outage, essentials: [Load], tactic: Tactic) {
  spec loud = supply.without_quiet_hours()

  require are_essentials(essentials) and tactic.suits(supply)
  require plan_by(supply, outage, essentials, tactic) returns _
  require plan_by(loud, outage, essentials, tactic) returns _

  claim plan_by(supply, outage, essentials, tactic).hardship()
    <= plan_by(loud, outage, essentials, tactic).hardship()
}
