import ./fixtures { between, hall_with, no_gap, planned }
import ./pair { Cable, Status }

// Each cable is missing, or in either of two trays.
fn any_cable() -> Cable? { each(none, some(planned("A1 E1")), some(planned("A3 E3"))) }

table cables_shown(status: Status) -> Int {
  :no_cables                           => 0
  :one_cable                           => 1
  :exposed or :too_close or :protected => 2
}

test "whatever cables a pair had and has, a notice tells of harm exactly when its status shows it" {
  var before = hall_with("A2 E2", ["A1 E1", "A3 E3"]), after = copy before
  before.pairs[1] = between("A2", "E2", any_cable(), any_cable())
  after.pairs[1] = between("A2", "E2", any_cable(), any_cable())
  (was, now) = (before.pairs[1].status(no_gap), after.pairs[1].status(no_gap))
  harm = describe_harm(before, after)
  expect harm.contains("Lost a route") == (cables_shown(now) < cables_shown(was))
  expect harm.contains("No longer protected") == (was is :protected and now is not :protected)
}
