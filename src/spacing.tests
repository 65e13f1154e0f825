import graph { UnionFind }
import random
import ./brute_force { all_ways, best_score, score_of, way_along }
import ./fixtures { between, hall_with, line }
import ./hall { Tray }
import ./pair { Cable }
import ./random_halls { any_hall_with_gap }

// The shortest route, by row 3, is too close to both of the others.
fn three_ways() -> Hall {
  var hall = hall_with("A3 I3", ["A1 I1 I5 A5 A1", "A3 I3"])
  hall.settings.gap = 2400
  hall
}

test "both cables give up the shortest route if that's what the gap takes" {
  (hall, pair) = (three_ways(), between("A3", "I3"))
  :found([a, b]) = missing_routes(hall, Search.new(hall), pair, 9800) else panic("there are two")
  expect [a, b].sorted_by(route => route[0].row) == [line("A2 A1 I1 I2"), line("A4 A5 I5 I4")]
  expect missing_routes(hall, Search.new(hall), pair, 9799) == :impossible
  expect missing_routes(hall, Search.new(hall), Pair { ..pair, own_gap: 2401 }, 50_000)
    == :impossible
}

test "a search that's cut short doesn't say that there are no routes" {
  hall = three_ways()
  (effort, search) = (each(0..20), Search.new(hall))
  outcome = missing_routes(hall, search, between("A3", "I3"), 9800, effort)
  expect outcome is not :impossible and (effort > 2 or outcome is :gave_up)
}

// Trays all over the floor, joined at random, where the first routes that are tried are often not
// the best. It has only a few loops, since each doubles the routes that the model has to try.
fn any_maze(edit rng: random.Rng) -> Hall {
  var hall = hall_with("B2 F5", []), joints = List<(Int, Int)>()
  for i in 0..42 {
    hall.trays[Tile { column: i % 7, row: i / 7 }] = Tray { capacity: 1 }
    if i % 7 < 6 { joints.push((i, i + 1)) }
    if i / 7 < 5 { joints.push((i, i + 7)) }
  }

  rng.shuffle(edit joints)
  var joined = UnionFind.new(), loops = 0
  for (one, other) in joints {
    if not joined.union(one, other) {
      if loops == 7 { continue }
      loops += 1
    }

    edit tray = hall.trays[hall.trays.key_at(one)]
    if other == one + 1 { tray.joins_east = true } else { tray.joins_south = true }
  }

  hall.pairs[1] = between("B2", "F5")
  hall.settings.gap = 601 + rng.below(1400)
  hall.settings.approach = 300 * rng.below(6)
  hall
}

test "it agrees with brute force, for every length of cable" (seed: u64) {
  var rng = random.new(seed)
  expect_best(if each(true, false) { any_hall_with_gap(edit rng) } else { any_maze(edit rng) })
}

// Few mazes show it if the search drops a choice, or prunes a little too much. These do.
test "it agrees with brute force in some hard mazes" {
  var rng = random.new(each(40, 17336422573333376777, 1049560150128523749))
  expect_best(any_maze(edit rng))
}

fn expect_best(hall: Hall) {
  pair = hall.pairs[1]
  ways = all_ways(hall, pair)

  // The least total of two routes that protect the pair, for each length of the longer one.
  var totals = Map<Int, Int>()
  for a in ways {
    for b in ways {
      if a.needed > b.needed or not score_of(a, b).is_protected() { continue }
      edit total = totals.get_or_insert(b.needed, a.needed + b.needed)
      total = min(total, a.needed + b.needed)
    }
  }

  for length in Set.of(ways.map(way => way.needed)) {
    least = totals.filter_map((longer, total) => if longer <= length { total } else { none }).min()
    outcome = missing_routes(hall, Search.new(hall), pair, length)
    :found([a, b]) = outcome else {
      expect outcome == :impossible and least is none
      continue
    }

    (first, second) = (way_along(hall, pair, a), way_along(hall, pair, b))
    expect ways.has(first) and ways.has(second) and first.needed <= second.needed <= length
    expect score_of(first, second).is_protected() and first.needed + second.needed == least
  }
}

test "beside any route, it finds the shortest that keeps away" (seed: u64) {
  var rng = random.new(seed), hall = any_hall_with_gap(edit rng)
  fixed = rng.choice(all_ways(hall, hall.pairs[1])) else return
  hall.pairs[1].a = Cable { route: fixed.route, length: fixed.needed, is_installed: true }
  (pair, length) = (hall.pairs[1], 5000 + 600 * rng.below(12))
  best = best_score(hall, 1, length)
  outcome = missing_routes(hall, Search.new(hall), pair, length)
  if outcome is :found([route]) {
    expect best.is_protected() and score_of(fixed, way_along(hall, pair, route)) == best
  } else {
    expect outcome == :impossible and not best.is_protected()
  }
}
