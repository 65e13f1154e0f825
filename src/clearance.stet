// How near a pair's two cables come to each other. Distances are straight lines between the middles
// of tiles. They're compared by their squares, which are whole numbers, so that nothing is rounded.
import ./hall { Settings }
import ./pair { Cable, Pair }
import ./tile { Tile }
import ./units { PositiveLength, meters }

// The cables have to meet at their racks, so what's within the approach of either doesn't count.
pub fn is_counted(pair: Pair, settings: Settings, segment: Tile) -> Bool {
  approach = (settings.approach * settings.approach) / (settings.tile_size * settings.tile_size)
  segment.squared_distance(pair.from) > approach and segment.squared_distance(pair.to) > approach
}

fn counted_segments(pair: Pair, settings: Settings, cable: Cable?) -> List<Tile> {
  laid = cable else return []
  laid.route.filter(segment => is_counted(pair, settings, segment))
}

// Two counted segments are too close if the square of their distance, in tiles, is less than this.
pub fn least_square(pair: Pair, settings: Settings) -> Int {
  gap = pair.gap(settings)
  (gap * gap).ceil_div(settings.tile_size * settings.tile_size)
}

pub fn keeps_gap(pair: Pair, settings: Settings) -> Bool {
  least = least_square(pair, settings)
  if least == 0 { return true }
  under_b = counted_segments(pair, settings, pair.b)
  counted_segments(pair, settings, pair.a)
    .all(a => under_b.all(b => a.squared_distance(b) >= least))
}

// `length` is rounded down to the millimeter. It's between cable A at `a` and cable B at `b`.
pub data Clearance { length: Int, a: Tile, b: Tile }

// Returns none if there's nothing to measure. Of equal places, it gives the first along A.
pub fn of(pair: Pair, settings: Settings) -> Clearance? {
  under_b = counted_segments(pair, settings, pair.b)
  var nearest: (Tile, Tile)? = none
  for a in counted_segments(pair, settings, pair.a) {
    b = try under_b.min_by(each => a.squared_distance(each))
    if nearest is some(best) and best.0.squared_distance(best.1) <= a.squared_distance(b) {
      continue
    }

    nearest = (a, b)
  }

  (a, b) = try nearest
  Clearance { length: millimeters_between(a, b, settings.tile_size), a, b }
}

// With the largest tiles, the square of this is too much for an Int, and so for `isqrt`.
fn millimeters_between(one: Tile, other: Tile, tile_size: PositiveLength) -> Int {
  square = i128(one.squared_distance(other)) * tile_size * tile_size
  var low = 0, high = (tile.column_count + tile.row_count) * tile_size
  while high - low > 1 {
    middle = (low + high) / 2
    if i128(middle) * middle <= square { low = middle } else { high = middle }
  }

  low
}

// How the screen and the sheets put a clearance.
pub fn text(least: Clearance?) -> Text {
  found = least else return "nothing to measure"
  "{meters(found.length)} m, at {found.a} and {found.b}"
}
