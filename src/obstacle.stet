// Why a pair isn't protected, so that the engineer knows what to change.
import ./course { Outcome }
import ./fitting
import ./hall { Hall, PairId }
import ./pair { Pair, Route, Side }
import ./search { Search }
import ./spacing
import ./tile { Tile }
import ./units { meters }

// No route needs this much cable. It crosses each tile once at most, and no tile is larger than
// `max_length`. Doubling that leaves ample room for the drops and the slack.
const any_length = 2 * tile.column_count * tile.row_count * units.max_length

pub type Obstacle =
  | no_tray(rack: Text)
  | over_other_rack(rack: Text)
  | not_connected
  | bottleneck(Tile)
  // The trays have separate routes, but none that keep the gap.
  | too_narrow
  | full(Tile)
  // No shorter cable would do, in the room that the other pairs leave.
  | no_stock(needed: Int)
  | no_stock_for_gap(needed: Int)
  // The search was cut short, so a shorter cable than this might do too.
  | gave_up(enough: Int)
  | gave_up_on_gap
  | installed
  // Nothing else is in the way.
  | held
  // Only a file that was edited by hand, or routed by an earlier version, leaves a pair like this.
  | not_routed

pub Obstacle is Shown {
  fn text(self) -> Text {
    match self {
      :no_tray(rack) => "No tray is over or beside rack {rack}."
      :over_other_rack(rack) => "The only tray beside rack {rack} is over its other rack."
      :not_connected => "The trays at its two racks aren't joined."
      :bottleneck(segment) => "Every route passes {segment}. Draw another way."
      :too_narrow => "The trays as drawn can't keep its gap. Draw another way."
      :full(segment) => "The tray at {segment} is full."
      :no_stock(needed) => "Separate routes need a {meters(needed)} m cable."
      :no_stock_for_gap(needed) => "Keeping its gap needs a {meters(needed)} m cable."
      :gave_up(enough) => "The search gave up. A {meters(enough)} m cable would do."
      :gave_up_on_gap => "The search gave up. There may still be routes that keep its gap."
      :installed => "An installed cable would have to move."
      :held => "It's held by its printed sheet. Press o to protect it."
      :not_routed => "Press o to route it."
    }
  }
}

// Tries the empty trays, then the other pairs' cables, and then the stock, to see which is at
// fault.
pub fn find(hall: Hall, id: PairId) -> Obstacle? {
  pair = hall.pairs[id]
  if pair.status(hall.settings) is :protected { return none }
  for (rack, other_rack) in [(pair.from, pair.to), (pair.to, pair.from)] {
    if not search.drops(rack, other_rack).any(segment => hall.trays.has(segment)) {
      name = hall.racks[rack].name
      is_beside = rack.distance(other_rack) == 1 and hall.trays.has(other_rack)
      return if is_beside { :over_other_rack(name) } else { :no_tray(name) }
    }
  }

  var roomy = copy hall
  for _, edit tray in roomy.trays { tray.capacity = 2 }
  empty = Search.new(roomy)
  [a, b] = empty.two_routes(pair) else return :not_connected
  if first_shared(a, b) is some(segment) { return :bottleneck(segment) }

  crowded = Search.around(hall, (other, _, _) => other != id)
  if spacing.is_needed(pair, hall.settings) { return for_gap(hall, empty, crowded, pair) }
  match Side.all.filter(side => pair.is_installed(side)).filter_map(side => pair.cable(side)) {
    [] => for_both_cables(hall, crowded, pair, ideal: a[..] + b[..])
    [cable] => for_second_cable(hall, empty, crowded, pair, cable.route)
    else => :installed
  }
}

// The reason for a pair that routing afresh would protect.
fn left_as_it_is(pair: Pair) -> Obstacle {
  if pair.is_held { :held } else { :not_routed }
}

fn for_both_cables(hall: Hall, crowded: Search, pair: Pair, ideal: [Tile]) -> Obstacle {
  [a, b] = crowded.two_routes(pair) else return first_full(crowded, ideal)
  if first_shared(a, b) is not none { return first_full(crowded, ideal) }

  enough = length_for(hall, pair, [a, b])
  longest = hall.settings.longest_stock()
  if enough <= longest { return left_as_it_is(pair) }

  // Two routes of more even lengths may need less. The router looks for them in the same way.
  match fitting.routes(hall, crowded, pair, longest, :separate) {
    :found(_) => return left_as_it_is(pair)
    :gave_up => return :gave_up(enough)
    :impossible => {}
  }

  least = least_length(
    hall,
    pair,
    enough,
    length => fitting.routes(hall, crowded, pair, length, :separate),
  )
  if least is some(needed) { :no_stock(needed) } else { :gave_up(enough) }
}

fn for_second_cable(
  hall: Hall,
  empty: Search,
  crowded: Search,
  pair: Pair,
  installed: Route,
) -> Obstacle {
  ideal = apart_from(empty, pair, installed) else return :installed
  possible = apart_from(crowded, pair, installed) else return first_full(crowded, ideal)
  needed = hall.measure(pair, possible).total()
  if hall.settings.stock_for(needed) is none { :no_stock(needed) } else { left_as_it_is(pair) }
}

fn apart_from(search: Search, pair: Pair, installed: Route) -> Route? {
  route = try search.one_route(pair, avoiding: installed)
  if first_shared(route, installed) is none { route } else { none }
}

// A search may give up, so this starts with the router's own, and then lifts one limit at a time.
// The last one that has to go is the first at fault.
fn for_gap(hall: Hall, empty: Search, crowded: Search, pair: Pair) -> Obstacle {
  bare = pair.without_planned_cables()
  if Side.all.any(side => not pair.is_installed(side)) {
    match spacing.missing_routes(hall, crowded, bare, hall.settings.longest_stock()) {
      :found(_) => return left_as_it_is(pair)
      :gave_up => return :gave_up_on_gap
      :impossible => {}
    }

    match spacing.missing_routes(hall, crowded, bare, any_length) {
      :found(routes) => {
        enough = length_for(hall, bare, routes)
        least = least_length(
          hall,
          bare,
          enough,
          length => spacing.missing_routes(hall, crowded, bare, length),
        )
        return if least is some(needed) { :no_stock_for_gap(needed) } else { :gave_up_on_gap }
      }
      :gave_up => return :gave_up_on_gap
      :impossible => {}
    }

    match spacing.missing_routes(hall, empty, bare, any_length) {
      :found(routes) => return first_full(crowded, routes.flat_map(route => route[..]))
      :gave_up => return :gave_up_on_gap
      :impossible => {}
    }
  }

  match spacing.missing_routes(hall, empty, Pair { ..pair, a: none, b: none }, any_length) {
    :found(_) => :installed
    :gave_up => :gave_up_on_gap
    :impossible => :too_narrow
  }
}

// The shortest cable for which `routes_within` finds routes, or none if it gives up. `enough` is
// known to do, but two routes of more even lengths may need less.
fn least_length(hall: Hall, pair: Pair, enough: Int, routes_within: fn(Int) -> Outcome) -> Int? {
  var needed = enough
  loop {
    match routes_within(needed - 1) {
      :found(routes) => needed = length_for(hall, pair, routes)
      :gave_up => return none
      :impossible => return needed
    }
  }
}

// The length of cable that reaches along any of these routes.
fn length_for(hall: Hall, pair: Pair, routes: [Route]) -> Int {
  routes.map(route => hall.measure(pair, route).total()).max() else panic("a route was found")
}

fn first_full(crowded: Search, ideal: [Tile]) -> Obstacle {
  blocked = ideal.first_where(segment => not crowded.has_room([segment]))
  :full(blocked else panic("the ideal routes would do if they had room"))
}

fn first_shared(a: Route, b: Route) -> Tile? {
  under_b = Set.of(b)
  a.first_where(segment => under_b.has(segment))
}
