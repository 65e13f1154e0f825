import ./fixtures { at, between, installed, line, no_gap, planned }

test "a pair is protected only if it has two routes that never meet" {
  expect between("A2", "E2", planned("A1 E1"), planned("A3 E3")).status(no_gap) == :protected
  expect between("A2", "E2", planned("A1 E1"), planned("A1 E1")).status(no_gap) == :exposed
  expect between("A2", "E2", planned("A1 E1"), none).status(no_gap) == :one_cable
  expect between("A2", "E2", none, planned("A1 E1")).status(no_gap) == :one_cable
  expect between("A2", "E2", none, none).status(no_gap) == :no_cables
}

test "separate routes are too close if their clearance is less than the pair's gap, or the hall's" {
  pair = between("A2", "J2", planned("A1 J1"), planned("A3 J3"))
  expect pair.status(Settings { gap: 1200 }) == :protected
  expect pair.status(Settings { gap: 1201 }) == :too_close
  expect Pair { ..pair, own_gap: 1201 }.status(no_gap) == :too_close
  expect Pair { ..pair, own_gap: 0 }.status(Settings { gap: 1201 }) == :protected
  expect pair.status(Settings { gap: 10_000_000, approach: 3000 }) == :protected
}

test "a segment that's shared within the approach still exposes a pair" {
  pair = between("A2", "E2", planned("A1 E1"), planned("A1 A3 E3"))
  expect pair.status(Settings { gap: 2000, approach: 9000 }) == :exposed
}

test "routes that only cross still share a segment" {
  crossed = between("A2", "E2", planned("A2 E2"), planned("C1 C3"))
  expect crossed.status(no_gap) == :exposed and crossed.shared_segments() == line("C2")
  expect crossed.impact(at("C2")) == :loses_service
  expect crossed.impact(at("B2")) == :loses_one_link
  expect crossed.impact(at("A1")) == :untouched
}

test "a pair with one cable loses service anywhere along it" {
  expect between("A2", "E2", none, planned("A1 E1")).impact(at("B1")) == :loses_service
}

test "a cable that's only planned keeps nobody in service" {
  half_done = between("A2", "E2", installed("A1 E1"), planned("A3 E3"))
  expect half_done.impact(at("B1")) == :loses_service_for_now
  expect half_done.impact(at("B3")) == :loses_one_link
  expect between("A2", "E2", installed("A1 E1"), installed("A3 E3")).impact(at("B1"))
    == :loses_one_link
}
