import ../estate/estate { Estate }
import ../testing/drawn { Sample }
import ../testing/readings { runs, sources }
import ../testing/samples { a_load, a_supply, an_estate }
import ./plan { plan_for }

// The generator rests for the first six hours.
fn quiet_night(loads: [Load], take supply: Supply) -> Estate {
  supply.generator.quiet_until = 12
  an_estate(loads, supply, 24)
}

test "essentials don't wait out quiet hours if there won't be room for them all afterward" {
  pumps = [1, 2].map(id => a_load(id, 6000, daily_slots: 16, timing: :can_wait))
  plan = plan_for(quiet_night(pumps, a_supply()))
  expect plan.misses.is_empty()
  expect (runs(plan, 1), runs(plan, 2)) == ("####....####............", "....####....####........")
}

test "quiet hours don't use up the charge for an essential that only the inverter can start" {
  pump = a_load(2, 900, surge: 4000, daily_slots: 2, timing: :from(14))
  supply = a_supply(rating: 2000, inverter: 5000, watt_hours: 5000)
  plan = plan_for(quiet_night([a_load(1, 900), pump], supply))
  expect plan.misses.is_empty() and sources(plan) == "GGGGGGGGGGGGGGBBGGGGGGGG"
}

test "quiet hours are kept if giving them up wouldn't help" {
  supply = a_supply(inverter: 2000, watt_hours: 50_000)
  plan = plan_for(quiet_night([a_load(1, 900), a_load(2, 11_000)], supply))
  expect sources(plan) == "BBBBBBBBBBBBGGGGGGGGGGGG"
}

test "a lower column still keeps the quiet hours that the essentials have given up" {
  pumps = [1, 2].map(id => a_load(id, 6000, daily_slots: 16, timing: :can_wait))
  var estate = quiet_night(pumps + [a_load(3, 100, priority: :important)], a_supply())
  estate.supply.generator.quiet_until = 20
  expect runs(plan_for(estate), 3) == "################....####"
}

test "the generator never runs just to charge in quiet hours, unless the essentials need it to" (
  sample: Sample,
) {
  estate = sample.estate_with_charger()
  plan = plan_for(estate)
  is_alone = noisy_slots(plan).any(at => plan.schedule.slots[at].column(:essential).is_empty())
  quiet =
    draft_essentials(estate.supply, estate.outage, estate.column(:essential), :thrifty(0), :kept)
  expect not is_alone
    or plan.hardship() < min(quiet.hardship(), plan_for(estate.without_charger()).hardship())
}
