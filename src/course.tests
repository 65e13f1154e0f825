import random
import ./brute_force { all_ways }
import ./fixtures { between, hall_with, line }
import ./random_halls { any_hall, any_uneven_hall }

test "every route that a cable reaches along passes the choke points" (seed: u64) {
  var rng = random.new(seed)
  hall = if each(true, false) { any_hall(edit rng) } else { any_uneven_hall(edit rng) }
  pair = hall.pairs[1]
  ways = all_ways(hall, pair)
  for length in Set.of(ways.flat_map(way => [way.needed - 1, way.needed])) {
    reached = ways.filter(way => way.needed <= length)
    chokes = Course(hall, Search.new(hall), pair, length).choke_points()
    expect (chokes is none) == reached.is_empty()
    for segment in chokes else [] { expect reached.all(way => way.route.has(segment)) }
  }
}

test "a way round that's too long doesn't clear a choke point" {
  hall = hall_with("A2 G2", ["A1 G1", "C1 C4 E4 E1"])
  (search, pair) = (Search.new(hall), between("A2", "G2"))
  expect Course(hall, search, pair, 11_000).choke_points() == line("G1 E1") + line("C1 A1")
  expect Course(hall, search, pair, 10_999).choke_points() == line("G1 A1")
}
