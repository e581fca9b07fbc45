// What README.md gives as the planner's limits, so that a change to one is noticed.
import ../estate/load { Priority }
import ../reports/prognosis { prognosis_for }
import ../testing/drawn { typical_estate }
import ../testing/samples { a_battery, a_diesel, a_load, an_estate }
import ./plan { Plan, plan_for }

fn ran(plan: Plan, id: Int) -> Size { plan.schedule.slots.count(slot => slot.has(id)) }

test "if one essential lacks charge, the other columns stay off, however much fuel there is" {
  loads = [
    a_load(1, 200),
    a_load(2, 1000, surge: 4000, daily_slots: 2, timing: :from(14)),
    a_load(3, 1000, priority: :important),
  ]
  supply = a_diesel(3000, 100, battery: a_battery(5000, 5000, percent: 0))
  plan = plan_for(an_estate(loads, supply, 48, start: 36))
  expect (ran(plan, 3), plan.schedule.spare_fuel) == (0, 77_200)
}

test "energy isn't held back for the top essential" {
  loads = [
    a_load(1, 150, surge: 750),
    a_load(2, 2200, surge: 4000, daily_slots: 24, timing: :from(24)),
  ]
  supply = a_diesel(8000, 5, battery: a_battery(5000, 5000))
  plan = plan_for(an_estate(loads, supply, 48, start: 24))
  expect (ran(plan, 1), ran(plan, 2)) == (22, 9)
}

test "a running motor is stopped if it couldn't be started again" {
  loads = [
    a_load(1, 600, daily_slots: 24, timing: :from(36)),
    a_load(2, 1000, surge: 4800, priority: :important, daily_slots: 8, timing: :from(34)),
  ]
  plan = plan_for(an_estate(loads, a_diesel(5000, 100), 8, start: 34))
  expect ran(plan, 2) == 2 and plan.misses.all(miss => miss.reason is :no_room)
}

test "an essential that can wait, and never fits, is only left waiting by a short outage" {
  loads = [a_load(1, 3000), a_load(2, 2500, daily_slots: 8, timing: :can_wait)]
  plan = plan_for(an_estate(loads, a_diesel(5000, 100), 16, start: 24))
  expect prognosis_for(plan, loads) == :waiting([loads[1]])
}

test "a charger keeps quiet hours, even if a lower column loses its night by that" {
  loads = [
    a_load(1, 500, daily_slots: 24, timing: :from(46)),
    a_load(2, 1500, priority: :important),
  ]
  (charger, slots) = each((0, 12), (4000, 0))
  flat = a_battery(1000, 5000, percent: 0)
  supply = a_diesel(5000, 100, battery: flat, charger: charger, has_quiet_hours: true)
  expect ran(plan_for(an_estate(loads, supply, 12, start: 44)), 2) == slots
}

test "a load that can wait may use up the fuel of a higher card that's due later" {
  loads = [
    a_load(1, 200),
    a_load(2, 1000, priority: :important, daily_slots: 12, timing: :from(36)),
    a_load(3, 2000, priority: :important, daily_slots: 12, timing: :can_wait),
  ]
  plan = plan_for(an_estate(loads, a_diesel(8000, 13), 24, start: 24))
  expect (ran(plan, 2), ran(plan, 3)) == (0, 6)
}

test "a plan that lacks nothing may have a changeover every half hour" {
  loads = [a_load(1, 200), a_load(2, 1000, surge: 4000, daily_slots: 24, timing: :can_wait)]
  supply = a_diesel(3000, 100, battery: a_battery(5000, 10_000, percent: 20), charger: 2000)
  plan = plan_for(an_estate(loads, supply, 48, start: 12))
  expect plan.misses.is_empty() and plan.schedule.changeovers() == 25
}

// The first slot in which a column goes short, or else the end of the outage.
fn lasts(plan: Plan, column: Priority) -> Int {
  plan.misses.filter(miss => miss.load.priority == column).map(miss => Int(miss.at)).min()
    else plan.outage.length
}

// How many of the first drawn estates fare worse with more. The essentials may stop sooner, having
// all had room or not. If they fare the same, Important may go short sooner, or for longer.
data Harm {
  stops_sooner: Int = 0,
  stops_with_more_room: Int = 0,
  short_sooner: Int = 0,
  short_longer: Int = 0,
}

fn harm_of(litres: Int, kilowatts: Int, estates: Int) -> Harm {
  var harm = Harm {}
  for seed in 0..estates {
    var estate = typical_estate(seed)
    before = plan_for(estate)
    estate.supply.generator.fuel += 1000 * litres
    estate.supply.battery.rating += 1000 * kilowatts
    after = plan_for(estate)
    if after.hardship().slots_cut_short > before.hardship().slots_cut_short {
      had_room = before.hardship().times_crowded_out == 0
      if had_room { harm.stops_sooner += 1 } else { harm.stops_with_more_room += 1 }
    } else if after.hardship() == before.hardship() {
      harm.short_sooner += Int(lasts(after, :important) < lasts(before, :important))
      harm.short_longer += Int(shortfall(after) > shortfall(before))
    }
  }

  harm
}

fn shortfall(plan: Plan) -> Size { plan.misses.count(miss => miss.load.priority is :important) }

// README.md has the counts for 10,000 estates, which take a minute or so with `stet eval --for 5m`.
test "more fuel or a larger inverter seldom makes a drawn estate worse" {
  set_time_limit(120s)
  expect harm_of(2, 0, 500) == Harm { short_sooner: 1, short_longer: 2 }
  expect harm_of(0, 2, 500) == Harm { stops_with_more_room: 7, short_sooner: 2, short_longer: 8 }
}
