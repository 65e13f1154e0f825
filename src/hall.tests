import ./fixtures { at, between, hall_with, line }

test "a route follows joined trays from one rack to the other" {
  hall = hall_with("A2 E2", ["A1 E1", "A3 B3", "C3 E3"])
  pair = between("A2", "E2")
  expect hall.can_pull(pair, line("A1 E1"))

  expect not hall.can_pull(pair, line("E1 A1"))
  expect not hall.can_pull(pair, line("B1 E1"))
  expect not hall.can_pull(pair, line("A1 D1"))
  expect not hall.can_pull(pair, line("A2 E2"))
  expect not hall.can_pull(pair, [at("A1"), at("E1")])

  // B3 and C3 touch, but were drawn as two trays.
  expect not hall.can_pull(pair, line("A3 E3"))
}

test "trays that lie side by side aren't joined, whichever way they run" {
  hall = hall_with("", each(["A1 B1", "A2 B2"], ["A1 A2", "B1 B2"]))
  joined = [("A1", "B1"), ("A1", "A2"), ("A1", "B2"), ("A1", "A1")].count(
    ((one, other)) => hall.are_joined(at(one), at(other))
  )
  expect joined == 1
}

test "a cable drops from over its rack or beside it, but not across a corner" {
  around = line("A1 C1 C3 A3 A2 B2").filter(segment => can_drop(segment, at("B2"), at("C2")))
  expect around == [at("B1"), at("B3"), at("A2"), at("B2")]
}

test "a route of one segment needs a tray there" {
  expect hall_with("A1 C1", ["B1"]).can_pull(between("A1", "C1"), line("B1"))
  expect not hall_with("A1 C1", []).can_pull(between("A1", "C1"), line("B1"))
}

test "one tray over two neighboring racks is one route" {
  hall = hall_with("B1 C1", ["A1 D1"])
  expect hall.can_pull(between("B1", "C1"), line("B1 C1"))
  expect not hall.can_pull(between("B1", "C1"), line(each("B1", "C1")))
}

test "a length has the run, the drop at each end and the slack" {
  var hall = hall_with("A2 E2", ["A1 E1", "A2 E2"])
  hall.racks[at("E2")].panel_height = 1500
  overhead = hall.measure(between("A2", "E2"), line("A2 E2"))
  expect overhead == Measure { rise: 800, run: 2400, drop: 1300, slack: 1000 }
  expect overhead.total() == 5500

  // From a tray beside the racks, it also has to reach across a tile at each end.
  expect hall.measure(between("A2", "E2"), line("A1 E1")).total() == 6700
}

test "the stock length is the shortest that reaches, in whatever order they're listed" {
  settings = Settings { stock: [10_000, 3000, 5000] }
  expect settings.stock_for(5000) == 5000 and settings.stock_for(5001) == 10_000
  expect settings.stock_for(10_001) is none and Settings { stock: [] }.stock_for(1) is none
}
