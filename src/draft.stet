// One pair as the router works on it, and the search for its best cables in the room that's left.
import ./course { Course }
import ./fitting { Goal }
import ./hall { Hall }
import ./pair { Cable, Pair, Route, Side }
import ./search { Search }
import ./spacing
import ./tile { Tile }

// `fixed` has the sides that were fixed at the start. So a cable that a held pair gains is movable
// until the router has finished.
pub type Draft { pub readonly pair: Pair, fixed: List<Side> }

pub fn Draft.new(take pair: Pair) -> Draft {
  fixed = Side.all.filter(side => pair.is_fixed(side))
  Draft { pair, fixed }
}

fn Draft.is_all_fixed(self) -> Bool { @fixed.size == Side.all.size }

fn Draft.for_movable_routes(self, action: fn(Route)) {
  for side in Side.all {
    if not @fixed.has(side) and @pair.cable(side) is some(cable) { action(cable.route) }
  }
}

// The pair with only its fixed cables.
fn Draft.bare(self) -> Pair {
  var bare = copy @pair
  for side in Side.all {
    if not @fixed.has(side) { bare.set_cable(side, none) }
  }

  bare
}

// Takes room for each movable cable whose route is still open, and drops the others. The stock
// length is picked again.
pub fn Draft.keep_open_routes(edit self, hall: Hall, edit search: Search) {
  for side in Side.all {
    if @fixed.has(side) { continue }
    route = (@pair.cable(side) else continue).route
    kept = if hall.can_pull(@pair, route) { cable_along(hall, @pair, route) } else { none }
    stays = kept is not none and search.occupy_if_room(route)
    @pair.set_cable(side, if stays { kept } else { none })
  }
}

// Whether it's worth waiting for room. `roomiest` has all the room that could ever come free, and
// even that may not help a pair that's too close.
pub fn Draft.may_improve(self, hall: Hall, roomiest: Search) -> Bool {
  match @pair.status(hall.settings) {
    :protected => false
    :too_close if @is_all_fixed() => false
    :too_close => {
      longest = hall.settings.longest_stock()
      spacing.missing_routes(hall, roomiest, @bare(), longest) is not :impossible
    }
    :exposed | :one_cable | :no_cables => true
  }
}

// The segments of its movable cables that have no room for another pair, and the room in each.
pub fn Draft.tight_spots(self, search: Search) -> List<(Tile, Int)> {
  var found = List<(Tile, Int)>()
  @for_movable_routes(route => {
    for segment in route {
      if search.segments[segment] < 2 { found.push((segment, search.segments[segment])) }
    }
  })

  found
}

// Moves its movable cables, if that gives it more cables, fewer shared segments or its gap.
pub fn Draft.improve(edit self, hall: Hall, edit search: Search) -> Bool {
  if @is_all_fixed() { return false }

  before = shortfall(hall, @pair)
  if @least_shortfall(hall, edit search) >= before { return false }
  @replan(hall, edit search, candidate => shortfall(hall, candidate) < before)
  shortfall(hall, @pair) < before
}

// No new routes could do better than this. Waiting pairs are tried often, so it saves many
// searches.
fn Draft.least_shortfall(self, hall: Hall, edit search: Search) -> Shortfall {
  // A fixed cable may be longer than the stock, and its companion takes only one search.
  if not @fixed.is_empty() { return Shortfall {} }

  // Separate routes have no choke points to find.
  if @pair.status(hall.settings) is :too_close { return Shortfall {} }

  @for_movable_routes(route => search.vacate(route))
  least = match Course(hall, search, @pair, hall.settings.longest_stock()).choke_points() {
    none => Shortfall { missing: 2 }
    some(shared) if shared.all(segment => search.segments[segment] >= 2) => Shortfall {
      shared: shared.size,
    }
    some(_) => Shortfall { missing: 1 }
  }

  @for_movable_routes(route => search.occupy(route))
  least
}

// Moves its movable cables, if that protects it better, or as well with shorter routes.
pub fn Draft.reroute(edit self, hall: Hall, edit search: Search) {
  if @is_all_fixed() { return }

  before = (shortfall(hall, @pair), total_length(hall, @pair))
  @replan(hall, edit search, candidate => {
    (shortfall(hall, candidate), total_length(hall, candidate)) < before
  })
}

fn Draft.replan(edit self, hall: Hall, edit search: Search, is_wanted: fn(Pair) -> Bool) {
  @for_movable_routes(route => search.vacate(route))
  bare = @bare()
  if spaced(hall, search, bare) is some(candidate) {
    if is_wanted(candidate) { @pair = candidate }
  } else if @pair.status(hall.settings) is not :too_close {
    candidate = with_best_cables(hall, edit search, bare)
    if is_wanted(candidate) { @pair = candidate }
  }

  @for_movable_routes(route => search.occupy(route))
}

// What a pair lacks, with the worst first.
data Shortfall { missing: Int = 0, shared: Int = 0, is_too_close: Bool = false }

Shortfall is Ordered

fn shortfall(hall: Hall, pair: Pair) -> Shortfall {
  Shortfall {
    missing: pair.missing_cables(),
    shared: pair.shared_segments().size,
    is_too_close: pair.status(hall.settings) is :too_close,
  }
}

fn total_length(hall: Hall, pair: Pair) -> Int {
  Side.all
    .filter_map(side => pair.cable(side))
    .sum(cable => hall.measure(pair, cable.route).total())
}

// Fills in the sides that have no cable so as to keep the gap, if the pair has one and that can be
// done.
fn spaced(hall: Hall, search: Search, pair: Pair) -> Pair? {
  if not spacing.is_needed(pair, hall.settings) { return none }
  longest = hall.settings.longest_stock()
  :found(routes) = spacing.missing_routes(hall, search, pair, longest) else return none
  var filled = copy pair
  for i, side in Side.all.filter(each => pair.cable(each) is none) {
    filled.set_cable(side, cable_along(hall, pair, routes[i]))
  }

  filled
}

// Fills in the sides that have no cable, whatever the gap. It leaves `search` as it found it.
fn with_best_cables(hall: Hall, edit search: Search, pair: Pair) -> Pair {
  if pair.a is some(a) { return Pair { ..pair, b: companion(hall, search, pair, a) } }
  if pair.b is some(b) { return Pair { ..pair, a: companion(hall, search, pair, b) } }

  routes = search.two_routes(pair).sorted_by(route => hall.measure(pair, route).total())
  cables = routes.filter_map(route => cable_along(hall, pair, route))
  if cables.size == routes.size { return Pair { ..pair, a: cables.get(0), b: cables.get(1) } }

  // No stock length reaches along one of those, so start again from the shortest route of all.
  shortest = search.one_route(pair) else return pair
  a = cable_along(hall, pair, shortest) else return pair

  // The stock may still reach along two separate routes of more even lengths.
  if routes is [one, other] and not one.any(segment => other.has(segment)) {
    if fitted(hall, search, pair, :separate) is some(protected) { return protected }
  }

  search.occupy(a.route)
  b = companion(hall, search, pair, a)
  search.vacate(a.route)

  // The shortest route may take the room that a second cable needs.
  if b is none and fitted(hall, search, pair, :any_two) is some(served) { return served }
  Pair { ..pair, a, b }
}

fn fitted(hall: Hall, search: Search, pair: Pair, goal: Goal) -> Pair? {
  longest = hall.settings.longest_stock()
  :found([a, b]) = fitting.routes(hall, search, pair, longest, goal) else return none
  Pair { ..pair, a: cable_along(hall, pair, a), b: cable_along(hall, pair, b) }
}

// A second cable that keeps away from the first, or takes the shortest route if that's too far.
fn companion(hall: Hall, search: Search, pair: Pair, first: Cable) -> Cable? {
  apart = try search.one_route(pair, avoiding: first.route)
  cable_along(hall, pair, apart) else cable_along(hall, pair, try search.one_route(pair))
}

fn cable_along(hall: Hall, pair: Pair, route: Route) -> Cable? {
  Cable { route, length: try hall.settings.stock_for(hall.measure(pair, route).total()) }
}
