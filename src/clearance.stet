// How near a pair's two cables come to each other. Distances are straight lines between the middles
// of tiles. They're compared by their squares, which are whole numbers, so that nothing is rounded.
import ./hall { Settings }
import ./pair { Cable, Pair, is_cut }
import ./tile { Tile }
import ./units { PositiveLength, meters }

// The cables have to meet at their racks, so what's within the approach of either doesn't count.
pub fn is_counted(pair: Pair, settings: Settings, segment: Tile) -> Bool {
  claim result == counts(pair, settings, segment)

  approach = (settings.approach * settings.approach) / (settings.tile_size * settings.tile_size)
  segment.squared_distance(pair.from) > approach and segment.squared_distance(pair.to) > approach
}

fn counted_segments(pair: Pair, settings: Settings, cable: Cable?) -> List<Tile> {
  claim every segment: Tile {
    result.has(segment) == (is_cut(cable, segment) and counts(pair, settings, segment))
  }

  laid = cable else return []
  laid.route.filter(segment => is_counted(pair, settings, segment))
}

// Two counted segments are too close if the square of their distance, in tiles, is less than this.
pub fn least_square(pair: Pair, settings: Settings) -> Int {
  claim every one: Tile, other: Tile {
    (one.squared_distance(other) >= result)
      == are_apart(settings, one, other, pair.own_gap else settings.gap)
  }

  gap = pair.gap(settings)
  (gap * gap).ceil_div(settings.tile_size * settings.tile_size)
}

pub fn keeps_gap(pair: Pair, settings: Settings) -> Bool {
  claim result == stays_apart(pair, settings, pair.own_gap else settings.gap)

  least = least_square(pair, settings)
  if least == 0 { return true }
  under_b = counted_segments(pair, settings, pair.b)
  counted_segments(pair, settings, pair.a)
    .all(a => under_b.all(b => a.squared_distance(b) >= least))
}

// `length` is rounded down to the millimeter. It's between cable A at `a` and cable B at `b`.
pub data Clearance { length: Int, a: Tile, b: Tile }

// Returns none if there's nothing to measure. Of equal places, it gives the first along A.
pub fn of(pair: Pair, settings: Settings) -> Clearance? {
  claim (result is none) == every a: Tile, b: Tile { not are_measured(pair, settings, a, b) }
  claim if result is some(least) {
    are_measured(pair, settings, least.a, least.b)
      and not are_apart(settings, least.a, least.b, least.length + 1)
      and stays_apart(pair, settings, least.length)
  }

  under_a = counted_segments(pair, settings, pair.a)
  under_b = counted_segments(pair, settings, pair.b)
  (a, b) = try nearest(under_a, under_b)
  prove every one in under_a {
    every other in under_b {
      square_between(a, b, settings.tile_size) <= square_between(one, other, settings.tile_size)
    }
  } by {
    nearer_in_tiles(a, b, one, other, settings.tile_size)
  }

  Clearance { length: millimeters_between(a, b, settings.tile_size), a, b }
}

fn nearest(ones: [Tile], others: [Tile]) -> (Tile, Tile)? {
  claim (result is none) == (ones.is_empty() or others.is_empty())
  claim if result is some((a, b)) {
    ones.has(a) and others.has(b) and every one in ones {
      every other in others { a.squared_distance(b) <= one.squared_distance(other) }
    }
  }

  var best = (try ones.first(), try others.first())
  for one in ones {
    near = others.min_by(each => one.squared_distance(each)) else panic("it has a first")
    if one.squared_distance(near) < best.0.squared_distance(best.1) { best = (one, near) }
  }

  best
}

// With the largest tiles, the square of this is too much for an Int, and so for `isqrt`.
fn millimeters_between(one: Tile, other: Tile, tile_size: PositiveLength) -> Int {
  claim 0 <= result
  claim result * result <= square_between(one, other, tile_size) < (result + 1) * (result + 1)

  square = i128(one.squared_distance(other)) * tile_size * tile_size
  var low = 0, high = (tile.column_count + tile.row_count) * tile_size
  while high - low > 1 {
    invariant 0 <= low < high and low * low <= square < high * high

    middle = (low + high) / 2
    if i128(middle) * middle <= square { low = middle } else { high = middle }
  }

  low
}

// How the screen and the sheets put a clearance.
pub fn text(least: Clearance?) -> Text {
  found = least else return "nothing to measure"
  "{meters(found.length)} m, at {found.a} and {found.b}"
}

proof fn nearer_in_tiles(a: Tile, b: Tile, one: Tile, other: Tile, tile_size: Int) {
  claim if a.squared_distance(b) <= one.squared_distance(other) {
    square_between(a, b, tile_size) <= square_between(one, other, tile_size)
  }
}

// Rounding never makes the figure that she sees disagree with the verdict beside it.
pub proof fn shown_clearance_decides(pair: Pair, settings: Settings) {
  claim keeps_gap(pair, settings) == match of(pair, settings) {
    some(least) => least.length >= pair.gap(settings)
    none => true
  }
}

// The claims' own account, in square millimeters. It calls none of the code above.
spec fn square_between(one: Tile, other: Tile, tile_size: Int) -> Int {
  (across, down) = (one.column - other.column, one.row - other.row)
  (across * across + down * down) * (tile_size * tile_size)
}

spec fn are_apart(settings: Settings, one: Tile, other: Tile, distance: Int) -> Bool {
  square_between(one, other, settings.tile_size) >= distance * distance
}

spec fn counts(pair: Pair, settings: Settings, segment: Tile) -> Bool {
  approach = settings.approach * settings.approach
  square_between(segment, pair.from, settings.tile_size) > approach
    and square_between(segment, pair.to, settings.tile_size) > approach
}

spec fn are_measured(pair: Pair, settings: Settings, a: Tile, b: Tile) -> Bool {
  is_cut(pair.a, a)
    and is_cut(pair.b, b)
    and counts(pair, settings, a)
    and counts(pair, settings, b)
}

// Every counted segment of one cable is at least this far from every one of the other.
pub spec fn stays_apart(pair: Pair, settings: Settings, distance: Int) -> Bool {
  every a: Tile, b: Tile {
    if are_measured(pair, settings, a, b) { are_apart(settings, a, b, distance) }
  }
}
