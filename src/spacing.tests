import random
import ./brute_force { all_ways, any_hall_with_gap, best_score, score_of, way_along }
import ./fixtures { between, hall_with, line }
import ./pair { Cable }

// The shortest route, by row 3, is too close to both of the others.
fn three_ways() -> Hall {
  var hall = hall_with("A3 I3", ["A1 I1 I5 A5 A1", "A3 I3"])
  hall.settings.gap = 2400
  hall
}

test "both cables give up the shortest route if that's what the gap takes" {
  (hall, pair) = (three_ways(), between("A3", "I3"))
  :found([a, b]) = missing_routes(hall, Search.new(hall), pair, 9800) else panic("there are two")
  expect [a, b].sorted_by(route => route[0].row) == [line("A2 A1 I1 I2"), line("A4 A5 I5 I4")]
  expect missing_routes(hall, Search.new(hall), pair, 9799) == :impossible
  expect missing_routes(hall, Search.new(hall), Pair { ..pair, own_gap: 2401 }, 50_000)
    == :impossible
}

test "a search that's cut short doesn't say that there are no routes" {
  hall = three_ways()
  (effort, search) = (each(0..20), Search.new(hall))
  outcome = missing_routes(hall, search, between("A3", "I3"), 9800, effort)
  expect outcome is not :impossible and (effort > 2 or outcome is :gave_up)
}

test "it agrees with brute force, for every length of cable" (seed: u64) {
  var rng = random.new(seed)
  hall = any_hall_with_gap(edit rng)
  pair = hall.pairs[1]
  ways = all_ways(hall, pair)
  for length in Set.of(ways.map(way => way.needed)) {
    reached = ways.filter(way => way.needed <= length)
    scores = reached.flat_map(a => reached.map(b => score_of(a, b)).filter(it => it.is_protected()))
    outcome = missing_routes(hall, Search.new(hall), pair, length)
    :found([a, b]) = outcome else {
      expect outcome == :impossible and scores.is_empty()
      continue
    }

    (first, second) = (way_along(hall, pair, a), way_along(hall, pair, b))
    expect reached.has(first) and reached.has(second) and first.needed <= second.needed
    expect score_of(first, second) == scores.min()
  }
}

test "beside any route, it finds the shortest that keeps away" (seed: u64) {
  var rng = random.new(seed), hall = any_hall_with_gap(edit rng)
  fixed = rng.choice(all_ways(hall, hall.pairs[1])) else return
  hall.pairs[1].a = Cable { route: fixed.route, length: fixed.needed, is_installed: true }
  (pair, length) = (hall.pairs[1], 5000 + 600 * rng.below(12))
  best = best_score(hall, 1, length)
  outcome = missing_routes(hall, Search.new(hall), pair, length)
  if outcome is :found([route]) {
    expect best.is_protected() and score_of(fixed, way_along(hall, pair, route)) == best
  } else {
    expect outcome == :impossible and not best.is_protected()
  }
}
