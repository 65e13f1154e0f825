import random
import ./brute_force { all_ways, best_score, way_along }
import ./fixtures { between, hall_with, line, uneven_trays }
import ./random_halls { any_hall, any_uneven_hall }

test "the routes may be as long as the cable, but not a millimeter more" {
  hall = hall_with("B3 F6", uneven_trays)
  (search, pair) = (Search.new(hall), between("B3", "F6"))
  :found([a, b]) = routes(hall, search, pair, 8000, :separate) else panic("there are two")
  expect [a, b].sorted_by(route => route[0].column) == [line("A3 A6 E6"), line("C3 G3 G5 F5")]
  expect routes(hall, search, pair, 7999, :separate) == :impossible
}

test "a search that's cut short doesn't say that there are no routes" {
  hall = hall_with("B3 F6", uneven_trays)
  outcome =
    routes(hall, Search.new(hall), between("B3", "F6"), 8000, :separate, effort: each(0..=10))
  expect outcome == :gave_up
}

test "it agrees with brute force, for every length of cable" (seed: u64, goal: Goal) {
  var rng = random.new(seed)
  hall = if each(true, false) { any_hall(edit rng) } else { any_uneven_hall(edit rng) }
  pair = hall.pairs[1]
  ways = all_ways(hall, pair)
  for length in Set.of(ways.map(way => way.needed)) {
    best = best_score(hall, 1, length)
    is_possible = if goal is :separate { best.is_protected() } else { best.missing == 0 }
    outcome = routes(hall, Search.new(hall), pair, length, goal)
    :found([a, b]) = outcome else {
      expect outcome == :impossible and not is_possible
      continue
    }

    (first, second) = (way_along(hall, pair, a), way_along(hall, pair, b))
    expect ways.has(first) and ways.has(second) and first.needed <= second.needed <= length
    for segment in a.filter(each => b.has(each)) {
      expect goal is :any_two and hall.trays[segment].capacity >= 2
    }

    if goal is :separate { expect first.needed + second.needed == best.needed }
  }
}
