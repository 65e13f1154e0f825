import ./fixtures { at, between, planned }

test "a clearance is measured in a straight line, and rounded down" {
  pair = between("A1", "Z1", planned("H5 K5"), planned("N7 L7"))
  expect text(of(pair, Settings {})) == "1.341 m, at K5 and L7"
  expect text(of(pair, Settings { tile_size: 1, approach: 0 })) == "0.002 m, at K5 and L7"
}

test "a segment that's just the approach from either rack isn't counted" {
  (from, to) = each(("A2", "Z2"), ("Z2", "A2"))
  pair = between(from, to, planned("A1 A9"), planned("B2 J2"))
  expect of(pair, Settings { approach: 1199 })?.b == at("C2")
  expect of(pair, Settings { approach: 1200 })?.b == at("D2")
}

test "there's nothing to measure unless both cables have a segment that's counted" {
  pair = between("A2", "Z2", planned("A1 Z1"), each(none, planned("A3 C3")))
  expect text(of(pair, Settings {})) == "nothing to measure"
}

test "the largest tiles can be measured across the whole floor" {
  pair = between("B1", "C1", planned("A1"), planned("ZZ999"))
  expect of(pair, Settings { tile_size: 10_000_000 })?.length == 12_195_921_449
}
