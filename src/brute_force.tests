// A slow model of routing, which tries every route on a small floor. It's written from the notes,
// and calls none of the code that it checks.
import ./fixtures { between, hall_with }
import ./hall { Hall, PairId }
import ./pair { Pair }
import ./tile { Tile }

// The floor is this many tiles each way, so that a u64 has a bit for each.
pub const floor_size = 7

// `segments` has a bit for each tile of the route, and `too_near` for each where the other cable
// would break the gap. `needed` is the length of cable that it takes.
pub data Way { route: List<Tile>, segments: u64, too_near: u64, needed: Int }

fn bit(segment: Tile) -> u64 { u64(1) << (segment.row * floor_size + segment.column) }

pub fn steps_between(one: Tile, other: Tile) -> Int {
  (one.column - other.column).abs() + (one.row - other.row).abs()
}

pub fn way_along(hall: Hall, pair: Pair, route: [Tile]) -> Way {
  steps = steps_between(pair.from, route[0])
    + route.size
    - 1
    + steps_between(route[route.size - 1], pair.to)
  ends = [pair.from, pair.to].sum(
    rack => hall.settings.tray_height - hall.racks[rack].panel_height + hall.settings.slack
  )
  Way {
    route,
    segments: route.sum(bit),
    too_near: too_near(hall, pair, route),
    needed: steps * hall.settings.tile_size + ends,
  }
}

fn millimeters(hall: Hall, one: Tile, other: Tile) -> F64 {
  across = F64((one.column - other.column) * hall.settings.tile_size)
  down = F64((one.row - other.row) * hall.settings.tile_size)
  (across * across + down * down).sqrt()
}

fn too_near(hall: Hall, pair: Pair, route: [Tile]) -> u64 {
  promised = pair.own_gap else hall.settings.gap
  if promised == 0 { return 0 }
  counted = hall.trays.keys().filter(segment => {
    [pair.from, pair.to].all(rack => millimeters(hall, segment, rack) > F64(hall.settings.approach))
  })

  own = route.filter(segment => counted.has(segment))
  counted.filter(there => own.any(here => millimeters(hall, here, there) < F64(promised))).sum(bit)
}

// Every route between a pair's racks that doesn't cross itself, however full the trays are.
pub fn all_ways(hall: Hall, pair: Pair) -> List<Way> {
  var next_to = Map<Tile, List<Tile>>(), open = List<List<Tile>>(), found = List<Way>()
  for here, _ in hall.trays {
    next_to[here] =
      hall.trays.keys().filter(next => leads(hall, here, next) or leads(hall, next, here))
    if steps_between(here, pair.from) <= 1 and here != pair.to { open.push([here]) }
  }

  while open.pop() is some(route) {
    last = route[route.size - 1]
    if steps_between(last, pair.to) <= 1 and last != pair.from {
      found.push(way_along(hall, pair, route))
    }

    for next in next_to[last] {
      if not route.has(next) { open.push(route + [next]) }
    }
  }

  found
}

fn leads(hall: Hall, here: Tile, next: Tile) -> Bool {
  step = (next.column - here.column, next.row - here.row)
  (step == (1, 0) and hall.trays[here].joins_east)
    or (step == (0, 1) and hall.trays[here].joins_south)
}

// The room in a segment that the other pairs leave for this one.
pub fn room_for(hall: Hall, id: PairId, segment: Tile) -> Int {
  others = hall.pairs.filter_map((other, pair) => if other == id { none } else { pair })
  cables = others.flat_map(pair => [pair.a, pair.b].filter_map(cable => cable))
  hall.trays[segment].capacity - cables.count(cable => cable.route.has(segment))
}

// How many cables a pair lacks, how many segments they share, whether separate ones are too close,
// and their length in all. Less is better, in that order.
pub data Score { missing: Int, shared: Int, is_too_close: Bool = false, needed: Int }

pub Score is Ordered

pub fn Score.is_protected(self) -> Bool { @missing == 0 and @shared == 0 and not @is_too_close }

// Stands for a side that has no cable.
const no_way = Way { route: [], segments: 0, too_near: 0, needed: 0 }

pub fn score_of(a: Way, b: Way) -> Score {
  Score {
    missing: Int(a.segments == 0) + Int(b.segments == 0),
    shared: (a.segments & b.segments).count_ones(),
    is_too_close: (a.segments & b.segments) == 0 and (a.too_near & b.segments) != 0,
    needed: a.needed + b.needed,
  }
}

pub fn score(hall: Hall, id: PairId) -> Score {
  pair = hall.pairs[id]
  ways = [pair.a, pair.b].map(cable => if cable is some(laid) {
    way_along(hall, pair, laid.route)
  } else {
    no_way
  })

  score_of(ways[0], ways[1])
}

// The best that could be done for a pair, with no new cable above `longest`, if its installed
// cables and all the other pairs' cables stay where they are.
pub fn best_score(hall: Hall, id: PairId, longest: Int) -> Score {
  pair = hall.pairs[id]
  var full = u64(0), fits_one = u64(0)
  for segment, _ in hall.trays {
    room = room_for(hall, id, segment)
    if room <= 0 { full |= bit(segment) }
    if room == 1 { fits_one |= bit(segment) }
  }

  open = all_ways(hall, pair).filter(way => way.needed <= longest and (way.segments & full) == 0)
  choices = [pair.a, pair.b].map(cable => if cable is some(laid) and laid.is_installed {
    [way_along(hall, pair, laid.route)]
  } else {
    open + [no_way]
  })

  var best = Score { missing: 3, shared: 0, needed: 0 }
  for a in choices[0] {
    for b in choices[1] {
      if (a.segments & b.segments & fits_one) == 0 and score_of(a, b) < best {
        best = score_of(a, b)
      }
    }
  }

  best
}

pub fn longest_stock(hall: Hall) -> Int { hall.settings.stock.max() else 0 }

test "the model finds what can be seen by eye" {
  var hall = hall_with("A2 E2", ["A1 E1", "A3 A4 E4 E3"])
  hall.pairs[1] = between("A2", "E2")
  expect best_score(hall, 1, 7400) == Score { missing: 0, shared: 0, needed: 6200 + 7400 }
  expect best_score(hall, 1, 7399) == Score { missing: 0, shared: 5, needed: 6200 + 6200 }
  expect best_score(hall, 1, 6199) == Score { missing: 2, shared: 0, needed: 0 }
}

test "the model measures a gap as the eye does" {
  var hall = hall_with("A2 G2", ["A1 G1", "A3 G3", "A3 A4 G4 G3"])
  hall.pairs[1] = between("A2", "G2")
  bests = [1200, 1201, 1801].map(promised => {
    hall.settings.gap = promised
    best = best_score(hall, 1, 20_000)
    (best.is_protected(), best.needed)
  })

  expect bests == [(true, 7400 + 7400), (true, 7400 + 8600), (false, 7400 + 7400)]
}
