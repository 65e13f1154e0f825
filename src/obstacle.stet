// Why a pair isn't protected, so that the engineer knows what to change.
import ./hall { Hall, PairId }
import ./pair { Route, Side }
import ./search { Search }
import ./tile { Tile }
import ./units { meters }

pub type Obstacle =
  | no_tray(rack: Text)
  | not_connected
  | bottleneck(Tile)
  | full(Tile)
  | no_stock(needed: Int)
  | installed
  // Only a file that was edited by hand leaves a pair like this.
  | not_routed

pub Obstacle is Shown {
  fn text(self) -> Text {
    match self {
      :no_tray(rack) => "No tray is over or beside rack {rack}."
      :not_connected => "The trays at its two racks aren't joined."
      :bottleneck(segment) => "Every route passes {segment}. Draw another way."
      :full(segment) => "The tray at {segment} is full."
      :no_stock(needed) => "Separate routes need a {meters(needed)} m cable."
      :installed => "An installed cable would have to move."
      :not_routed => "Press o to route it."
    }
  }
}

// Tries the empty trays, then the other pairs' cables, and then the stock, to see which is at
// fault.
pub fn find(hall: Hall, id: PairId) -> Obstacle? {
  pair = hall.pairs[id]
  if pair.status() is :protected { return none }
  for (rack, other_rack) in [(pair.from, pair.to), (pair.to, pair.from)] {
    if not search.drops(rack, other_rack).any(segment => hall.trays.has(segment)) {
      return :no_tray(hall.racks[rack].name)
    }
  }

  var roomy = copy hall
  for _, edit tray in roomy.trays { tray.capacity = 2 }
  ideal = Search.new(roomy).two_routes(pair)
  [a, b] = ideal else return :not_connected
  if first_shared(a, b) is some(segment) { return :bottleneck(segment) }

  var crowded = Search.new(hall)
  for other, neighbor in hall.pairs {
    for side in Side.all {
      if other != id and neighbor.cable(side) is some(cable) { crowded.occupy(cable.route) }
    }
  }

  possible = crowded.two_routes(pair)
  if not (possible is [first, second] and first_shared(first, second) is none) {
    blocked = (a[..] + b[..]).first_where(segment => not crowded.has_room([segment]))
    return :full(blocked else panic("the ideal routes would do if they had room"))
  }

  needed = max(hall.measure(pair, possible[0]).total(), hall.measure(pair, possible[1]).total())
  if hall.settings.stock_for(needed) is none { return :no_stock(needed) }
  if pair.is_installed(:a) or pair.is_installed(:b) { :installed } else { :not_routed }
}

fn first_shared(a: Route, b: Route) -> Tile? {
  under_b = Set.of(b)
  a.first_where(segment => under_b.has(segment))
}
