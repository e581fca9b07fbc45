import ../planner/plan { plan_for }
import ../testing/samples { a_load, a_supply, an_estate }

test "a track joins slots that fare alike, and leaves out rests" {
  fan = a_load(1, 1000, priority: :comfort, daily_slots: 6, timing: :from(1))
  pump = a_load(2, 9500, daily_slots: 1, timing: :from(2))
  track = Track(plan_for(an_estate([fan, pump], a_supply(litres: 13), 8)), fan)
  expect track.spans().map(span => (span.from, span.until, span.status))
    == [(1, 2, :running), (2, 3, :missed(:no_room)), (3, 5, :running), (5, 7, :missed(:no_energy))]
  expect (track.ran(), track.wanted(), track.main_reason()) == (3, 6, :no_energy)
}
