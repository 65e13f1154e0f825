// What's in a data hall, and how long a cable a route through it needs. A Hall may be a draft that
// breaks the rules. Only a Plan is known to keep them.
import json { Json }
import ./pair { Pair, Route }
import ./tile { Tile, apart }
import ./units { Length, Name, PositiveLength }

pub data Settings {
  tile_size: PositiveLength = 600,
  tray_height: PositiveLength = 2800,
  // Added at each end of a cable, for bends and dressing.
  slack: Length = 500,
  // The lengths that can be ordered.
  stock: List<PositiveLength> = [3, 5, 7, 10, 15, 20, 25, 30, 40, 50, 75, 100].map(m => m * 1000),
  // How far apart a pair's cables have to stay, unless it has a gap of its own.
  gap: Length = 0,
  // Within this distance of either of its racks, a pair's cables may come together.
  approach: Length = 1500,
}

// `panel_height` is how far above the floor its cables plug in.
pub data Rack { name: Name, panel_height: Length }

pub type Capacity = Int where it >= 1

// The segment of tray over one tile. Segments that lie side by side aren't joined unless they were
// drawn that way. Each joint is stored once, by the segment to its west or north.
pub data Tray { capacity: Capacity, joins_east: Bool = false, joins_south: Bool = false }

pub type PairId = Int where it >= 1

pub fn pair_numbers(ids: [PairId]) -> Text {
  "{if ids.size == 1 { "pair" } else { "pairs" }} {ids.map(id => "{id}").join(", ")}"
}

pub data Hall {
  settings: Settings = Settings {},
  racks: Map<Tile, Rack> = Map(),
  trays: Map<Tile, Tray> = Map(),
  pairs: Map<PairId, Pair> = Map(),
  // A pair's number is on its cables' labels, so it isn't used again after the pair is removed.
  next_pair_id: PairId = 1,
}

pub Hall is Json { is_saved = true }

// How many cables fit over a tile, which is none if it has no tray.
pub fn Hall.capacity(self, segment: Tile) -> Int {
  if @trays.get(segment) is some(tray) { tray.capacity } else { 0 }
}

pub fn Hall.are_joined(self, one: Tile, other: Tile) -> Bool {
  claim result == has_joint(@trays, one, other)

  // No cable has to cross bare floor, and a joint works in both directions.
  claim if result {
    apart(one, other) == 1 and @trays.has(one) and @trays.has(other)
  }

  claim result == has_joint(@trays, other, one)

  (some(first), some(second)) = (@trays.get(one), @trays.get(other)) else return false
  match (other.column - one.column, other.row - one.row) {
    (1, 0) => first.joins_east
    (0, 1) => first.joins_south
    (-1, 0) => second.joins_east
    (0, -1) => second.joins_south
    else => false
  }
}

// A cable drops to a rack from the segment over it, or from one of the four beside that. It can't
// use the one over its other rack, or a single tray over two neighbors would count as two routes.
pub fn can_drop(segment: Tile, rack: Tile, other_rack: Tile) -> Bool {
  claim result == serves(segment, rack, other_rack)

  segment.distance(rack) <= 1 and segment != other_rack
}

// Whether installers could pull a cable for this pair along this route.
pub fn Hall.can_pull(self, pair: Pair, route: Route) -> Bool {
  claim result == @is_pullable(pair, route)

  @racks.has(pair.from)
    and @racks.has(pair.to)
    and @trays.has(route[0])
    and can_drop(route[0], pair.from, pair.to)
    and can_drop(route[route.size - 1], pair.to, pair.from)
    and every i in 1..route.size { @are_joined(route[i - 1], route[i]) }
}

// The claims' own account of a route that can be pulled. It calls none of the code above, so that a
// slip there can't change it too.
pub spec fn Hall.is_pullable(self, pair: Pair, route: Route) -> Bool {
  @racks.has(pair.from)
    and @racks.has(pair.to)
    and serves(route[0], pair.from, pair.to)
    and serves(route[route.size - 1], pair.to, pair.from)
    and (every i in 0..route.size { @trays.has(route[i]) })
    and every i in 1..route.size { has_joint(@trays, route[i - 1], route[i]) }
}

pub spec fn has_joint(trays: Map<Tile, Tray>, one: Tile, other: Tile) -> Bool {
  leads_on(trays, one, other) or leads_on(trays, other, one)
}

spec fn leads_on(trays: Map<Tile, Tray>, first: Tile, next: Tile) -> Bool {
  tray = trays.get(first) else return false
  is_east = next.row == first.row and next.column == first.column + 1
  is_south = next.column == first.column and next.row == first.row + 1
  trays.has(next) and ((is_east and tray.joins_east) or (is_south and tray.joins_south))
}

spec fn serves(segment: Tile, rack: Tile, other_rack: Tile) -> Bool {
  is_in_row = segment.row == rack.row and -1 <= segment.column - rack.column <= 1
  is_in_column = segment.column == rack.column and -1 <= segment.row - rack.row <= 1
  (is_in_row or is_in_column) and segment != other_rack
}

// The parts of a route's length, in millimeters.
pub data Measure { rise: Int, run: Int, drop: Int, slack: Int }

pub fn Measure.total(self) -> Int { @rise + @run + @drop + @slack }

// The run goes from the middle of one rack's tile to the middle of the other's.
pub fn Hall.measure(self, pair: Pair, route: Route) -> Measure {
  require @racks.has(pair.from), @racks.has(pair.to)

  steps = pair.from.distance(route[0]) + route.size - 1 + route[route.size - 1].distance(pair.to)
  Measure {
    rise: @settings.tray_height - @racks[pair.from].panel_height,
    run: steps * @settings.tile_size,
    drop: @settings.tray_height - @racks[pair.to].panel_height,
    slack: 2 * @settings.slack,
  }
}

// How many tiles a cable of this length can run, once its drops and slack are taken off.
pub fn Hall.max_steps(self, pair: Pair, length: Int) -> Int {
  require @racks.has(pair.from), @racks.has(pair.to)

  panels = @racks[pair.from].panel_height + @racks[pair.to].panel_height
  ends = 2 * (@settings.tray_height + @settings.slack) - panels
  (length - ends).floor_div(@settings.tile_size)
}

// The shortest stock length that reaches.
pub fn Settings.stock_for(self, needed: Int) -> PositiveLength? {
  claim (result is none) == every length in @stock { length < needed }
  claim if result is some(chosen) { chosen >= needed and @stock.has(chosen) }
  claim if result is some(chosen) {
    every length in @stock { length < needed or chosen <= length }
  }

  @stock.filter(length => length >= needed).min()
}

// With no stock this is 0, which reaches along no route.
pub fn Settings.longest_stock(self) -> Length { @stock.max() else 0 }
