import random
import ./fixtures { at, between, hall_with, line }
import ./hall { Rack, Tray }

test "two cables go opposite ways round a ring" {
  search = Search.new(hall_with("A2 E2", ["A1 E1 E3 A3 A1"]))
  routes = search.two_routes(between("A2", "E2"))
  expect routes.size == 2 and not routes[0].any(segment => routes[1].has(segment))
}

test "both routes are found where the shortest would block a second" {
  // The shortest way cuts across from the start of one long way round to the end of the other.
  hall = hall_with("A4 I4", ["B4 H4", "C4 C1 I1 I3", "A5 A7 G7 G4"])
  search = Search.new(hall)
  pair = between("A4", "I4")
  expect search.one_route(pair) == line("B4 H4")
  expect search.two_routes(pair).sorted_by(route => route[0].row)
    == [line("B4 C4 C1 I1 I3"), line("A5 A7 G7 G4 H4")]
}

test "a full tray is avoided until a cable leaves it" {
  var search = Search.new(hall_with("A2 E2", ["A1 E1", "A3 A4 E4 E3"], capacity: 1))
  pair = between("A2", "E2")
  search.occupy(line("C1"))
  expect search.two_routes(pair) == [line("A3 A4 E4 E3")] and not search.has_room(line("A1 E1"))
  search.vacate(line("C1"))
  expect search.one_route(pair) == line("A1 E1")
  expect search.one_route(pair, avoiding: line("C1")) == line("A3 A4 E4 E3")
}

test "a cable drops straight down where a tray passes over its rack" {
  expect Search.new(hall_with("B1 E1", ["A1 F1"])).one_route(between("B1", "E1")) == line("B1 E1")
}

// Every route that goes on from this start without crossing itself.
fn all_routes(hall: Hall, pair: Pair, start: List<Tile>) -> List<List<Tile>> {
  last = start[start.size - 1]
  var found = List<List<Tile>>()
  if hall.can_pull(pair, start) { found.push(start) }
  for next, _ in hall.trays {
    if hall.are_joined(last, next) and not start.has(next) {
      found.append(all_routes(hall, pair, start + [next]))
    }
  }

  found
}

// How many cables there aren't, how many segments are shared, and the length in all.
fn score(hall: Hall, pair: Pair, routes: [List<Tile>]) -> (Int, Int, Int) {
  shared = if routes is [a, b] { a.count(segment => b.has(segment)) } else { 0 }
  (2 - routes.size, shared, routes.sum(route => hall.measure(pair, route).total()))
}

type Spot = Int where 0 <= it < 12

test "the routes are as good as the best of all pairs of routes" (seed: u64, from: Spot, to: Spot) {
  if from == to { return }
  var rng = random.new(seed), hall = Hall {}
  tiles = List.filled_by(12, i => Tile { column: i % 4, row: i / 4 })
  pair = Pair { customer: "Acme", from: tiles[from], to: tiles[to] }
  for rack in [pair.from, pair.to] { hall.racks[rack] = Rack { name: "R", panel_height: 2000 } }
  for segment in tiles {
    if rng.below(6) == 0 { continue }
    hall.trays[segment] = Tray {
      capacity: 1 + rng.below(3),
      joins_east: rng.below(4) > 0,
      joins_south: rng.below(4) > 0,
    }
  }

  starts = hall.trays.keys().filter(segment => segment.distance(pair.from) <= 1)
  candidates = starts.flat_map(start => all_routes(hall, pair, [start]))
  var best = score(hall, pair, [])
  for i, a in candidates {
    if score(hall, pair, [a]) < best { best = score(hall, pair, [a]) }
    for b in candidates[i..] {
      if a.any(segment => b.has(segment) and hall.capacity(segment) < 2) { continue }
      if score(hall, pair, [a, b]) < best { best = score(hall, pair, [a, b]) }
    }
  }

  found = Search.new(hall).two_routes(pair).map(route => copy route[..])
  expect found.all(route => candidates.has(route))
  expect score(hall, pair, found) == best
}

test "the segments near a tile are found, in a small circle or a large one" {
  search = Search.new(hall_with("", ["A1 Z1 Z3 A3 A5 Z5", "ZZ999 ZZ990"]))
  (middle, square) = (at(each("A1", "M2", "ZZ999")), each(0..30))
  var near = List<Tile>()
  search.for_each_near(middle, square, position => near.push(search.segments.key_at(position)))
  expected = search.segments.keys().filter(segment => segment.squared_distance(middle) < square)
  expect near.size == expected.size and Set.of(near) == Set.of(expected)
}
