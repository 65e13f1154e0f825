import ./fixtures { at, between, carrying, hall_with, installed, planned }

fn two_trays(capacity: Int = 2) -> Hall { hall_with("A2 E2", ["A1 E1", "A3 E3"], capacity) }

test "a tray may be full, but not overfull" {
  separate = between("A2", "E2", installed("A1 E1"), planned("A3 E3"))
  expect Plan.of(carrying(two_trays(), [separate, separate])).loads.get(at("C3")) == 2
  expect Plan.of(carrying(two_trays(), [separate, separate, separate])) fails :overfull(_, 3)
}

test "both cables of one pair count toward a tray's capacity" {
  together = between("A2", "E2", planned("A1 E1"), planned("A1 E1"))
  expect Plan.of(carrying(two_trays(capacity: 1), [together])) fails :overfull(_, 2)
}

test "a cable may be exactly as long as its route, but not a millimeter less" {
  exact = Cable { ..planned("A1 E1"), length: 6200 }
  _ = Plan.of(carrying(two_trays(), [between("A2", "E2", none, exact)]))
  short = Cable { ..exact, length: 6199 }
  expect Plan.of(carrying(two_trays(), [between("A2", "E2", none, short)])) fails :too_short(1, :b)
}

test "a pair needs its racks, and a cable needs its trays" {
  expect Plan.of(carrying(two_trays(), [between("A2", "D2")])) fails :missing_rack(1)
  off_the_trays = between("A2", "E2", planned("A2 E2"))
  expect Plan.of(carrying(two_trays(), [off_the_trays])) fails :broken_route(1, :a)
}

test "trays are overhead" {
  var hall = two_trays()
  hall.settings.tray_height = 1999
  expect Plan.of(hall) fails :panel_above_trays(_)
}
