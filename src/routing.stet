// Gives every pair the best cables that there's room for, and disturbs as few as it can. Earlier
// pairs come first. This is a search, so its answer is only used once `Plan.of` has accepted it.
import ./course { Course }
import ./fitting { Goal }
import ./hall { Hall, PairId }
import ./pair { Cable, Pair, Route, Side }
import ./search { Search }
import ./spacing
import ./tile { Tile }
import ./units { PositiveLength }

// The hall's racks, and its installed and held cables, have to keep the rules already. The pair
// `afresh` is searched for again even if it's protected, in case there's a shorter way.
pub fn settle(edit hall: Hall, afresh: PairId? = none) {
  claim every id, before in (old hall).pairs {
    hall.pairs.get(id) is some(after) and after.keeps_installed(before)
  }

  claim every id, before in (old hall).pairs {
    if before.is_held { hall.pairs[id].is_held and hall.pairs[id].keeps_hold(before) }
  }

  claim every id, before in (old hall).pairs {
    hall.pairs.get(id) is some(after) and after == Pair { ..before, a: after.a, b: after.b }
  }

  claim identical(hall, Hall { ..old hall, pairs: hall.pairs })

  proposals = propose(hall, afresh)
  for id, edit pair in hall.pairs { pair.adopt(proposals[id]) }
}

// The held pairs with a cable that has lost its tray or its room, has become too short, or has a
// length that was in `old_stock` and is gone. Installed cables get the room first, then earlier
// pairs.
pub fn dislodged(hall: Hall, old_stock: [PositiveLength]) -> List<PairId> {
  var search = around_installed(hall, hall.pairs), found = List<PairId>()
  dropped = old_stock.filter(length => not hall.settings.stock.has(length))
  for id, pair in hall.pairs {
    if not pair.is_held { continue }
    cables = Side.all.filter_map(side => pair.cable(side)).filter(cable => not cable.is_installed)
    can_stay = cables.all(cable => {
      hall.can_pull(pair, cable.route)
        and cable.length >= hall.measure(pair, cable.route).total()
        and not dropped.has(cable.length)
    })

    if not (can_stay and search.occupy_if_room(cables.flat_map(cable => cable.route[..]))) {
      found.push(id)
    }
  }

  found
}

// Whether routing a pair afresh would move it, if it weren't held. The hall has to keep the rules.
pub fn has_better_routes(hall: Hall, id: PairId) -> Bool {
  var search = around_installed(hall, hall.pairs), moved = copy hall.pairs[id]
  for _, pair in hall.pairs {
    for_cables(pair, is_installed: false, route => search.occupy(route))
  }

  reroute(hall, edit search, edit moved)
  moved != hall.pairs[id]
}

fn around_installed(hall: Hall, pairs: Map<PairId, Pair>) -> Search {
  var search = Search.new(hall)
  for _, pair in pairs {
    for_cables(pair, is_installed: true, route => search.occupy(route))
  }

  search
}

// The search treats a held cable as installed, since it may be by now.
fn pin_held_cables(edit pair: Pair) {
  if not pair.is_held { return }
  if edit pair.a is some(cable) { cable.is_installed = true }
  if edit pair.b is some(cable) { cable.is_installed = true }
}

fn propose(
  hall: Hall,
  afresh: PairId?,
  spare_searches: Int = usual_spare_searches,
) -> Map<PairId, Pair> {
  var pairs = copy hall.pairs
  for _, edit pair in pairs { pin_held_cables(edit pair) }
  roomiest = around_installed(hall, pairs)
  var search = copy roomiest
  for _, edit pair in pairs {
    for side in Side.all { keep_if_possible(hall, edit search, edit pair, side) }
  }

  if afresh is some(id) { reroute(hall, edit search, edit pairs[id]) }

  var queue = Queue {
    waiting: Set.of(pairs.keys().filter(id => may_improve(hall, roomiest, pairs[id]))),
    spare_searches,
  }

  // Each move improves a pair, so this ends.
  while queue.serve(hall, edit search, edit pairs) and not queue.resting.is_empty() {
    queue.resting.clear()
  }

  pairs
}

// A new gap can move most of a large hall's pairs, and each move may start the queue again. So
// after this many searches that fail, a pair that stays too close rests until the others have
// moved.
const usual_spare_searches = 2000

type Queue { waiting: Set<PairId>, spare_searches: Int, resting: Set<PairId> = Set() }

// Moves the waiting pairs until none can do better, and returns whether any did.
fn Queue.serve(edit self, hall: Hall, edit search: Search, edit pairs: Map<PairId, Pair>) -> Bool {
  var moves = 0
  loop {
    moves_before = moves
    for id, edit pair in pairs {
      if not @waiting.has(id) or @resting.has(id) { continue }
      tight = tight_spots(search, pair)
      if not improve(hall, edit search, edit pair) {
        if pair.status(hall.settings) is :too_close {
          if @spare_searches > 0 { @spare_searches -= 1 } else { @resting.add(id) }
        }

        continue
      }

      moves += 1
      if pair.status(hall.settings) is :protected { @waiting.swap_remove(id) }

      // Room that it leaves is offered from the front of the queue.
      if tight.any(((segment, room)) => search.segments[segment] > room) { break }
    }

    if moves == moves_before { return moves > 0 }
  }
}

// A pair that's too close doesn't wait for room if no amount of it would help.
fn may_improve(hall: Hall, roomiest: Search, pair: Pair) -> Bool {
  match pair.status(hall.settings) {
    :protected => false
    :too_close if Side.all.all(side => pair.is_installed(side)) => false
    :too_close => {
      (bare, longest) = (pair.without_planned_cables(), hall.settings.longest_stock())
      spacing.missing_routes(hall, roomiest, bare, longest) is not :impossible
    }
    :exposed | :one_cable | :no_cables => true
  }
}

// The segments of a pair's planned cables that have no room for another pair, and the room in each.
fn tight_spots(search: Search, pair: Pair) -> List<(Tile, Int)> {
  var found = List<(Tile, Int)>()
  for_cables(pair, is_installed: false, route => {
    for segment in route {
      if search.segments[segment] < 2 { found.push((segment, search.segments[segment])) }
    }
  })

  found
}

fn for_cables(pair: Pair, is_installed: Bool, action: fn(Route)) {
  for side in Side.all {
    if pair.cable(side) is some(cable) and cable.is_installed == is_installed {
      action(cable.route)
    }
  }
}

// A planned cable stays on its route while that's open, though its stock length is picked again.
fn keep_if_possible(hall: Hall, edit search: Search, edit pair: Pair, side: Side) {
  cable = pair.cable(side) else return
  if cable.is_installed { return }
  kept = if hall.can_pull(pair, cable.route) { cable_along(hall, pair, cable.route) } else { none }
  stays = kept is not none and search.occupy_if_room(cable.route)
  pair.set_cable(side, if stays { kept } else { none })
}

// Moves a pair's planned cables, if that gives it more cables, fewer shared segments or its gap.
fn improve(hall: Hall, edit search: Search, edit pair: Pair) -> Bool {
  if Side.all.all(side => pair.is_installed(side)) { return false }

  before = shortfall(hall, pair)
  if least_shortfall(hall, edit search, pair) >= before { return false }
  replan(hall, edit search, edit pair, candidate => shortfall(hall, candidate) < before)
  shortfall(hall, pair) < before
}

// No new routes could do better than this. Waiting pairs are tried often, so it saves many
// searches.
fn least_shortfall(hall: Hall, edit search: Search, pair: Pair) -> Shortfall {
  // An installed cable may be longer than the stock, and its companion takes only one search.
  if Side.all.any(side => pair.is_installed(side)) { return Shortfall {} }

  // Separate routes have no choke points to find.
  if pair.status(hall.settings) is :too_close { return Shortfall {} }

  for_cables(pair, is_installed: false, route => search.vacate(route))
  least = match Course(hall, search, pair, hall.settings.longest_stock()).choke_points() {
    none => Shortfall { missing: 2 }
    some(shared) if shared.all(segment => search.segments[segment] >= 2) => Shortfall {
      shared: shared.size,
    }
    some(_) => Shortfall { missing: 1 }
  }

  for_cables(pair, is_installed: false, route => search.occupy(route))
  least
}

// Moves a pair's planned cables, if that protects it better, or as well with shorter routes.
fn reroute(hall: Hall, edit search: Search, edit pair: Pair) {
  if Side.all.all(side => pair.is_installed(side)) { return }

  before = (shortfall(hall, pair), total_length(hall, pair))
  replan(hall, edit search, edit pair, candidate => {
    (shortfall(hall, candidate), total_length(hall, candidate)) < before
  })
}

fn total_length(hall: Hall, pair: Pair) -> Int {
  Side.all
    .filter_map(side => pair.cable(side))
    .sum(cable => hall.measure(pair, cable.route).total())
}

fn replan(hall: Hall, edit search: Search, edit pair: Pair, is_wanted: fn(Pair) -> Bool) {
  for_cables(pair, is_installed: false, route => search.vacate(route))
  bare = pair.without_planned_cables()
  if spaced(hall, search, bare) is some(candidate) {
    if is_wanted(candidate) { pair = candidate }
  } else if pair.status(hall.settings) is not :too_close {
    candidate = with_best_cables(hall, edit search, bare)
    if is_wanted(candidate) { pair = candidate }
  }

  for_cables(pair, is_installed: false, route => search.occupy(route))
}

// What a pair lacks, with the worst first.
data Shortfall { missing: Int = 0, shared: Int = 0, is_too_close: Bool = false }

Shortfall is Ordered

fn shortfall(hall: Hall, pair: Pair) -> Shortfall {
  Shortfall {
    missing: pair.missing_cables(),
    shared: pair.shared_segments().size,
    is_too_close: pair.status(hall.settings) is :too_close,
  }
}

// Fills in the sides that have no cable so as to keep the gap, if the pair has one and that can be
// done.
fn spaced(hall: Hall, search: Search, pair: Pair) -> Pair? {
  if not spacing.is_needed(pair, hall.settings) { return none }
  longest = hall.settings.longest_stock()
  :found(routes) = spacing.missing_routes(hall, search, pair, longest) else return none
  var filled = copy pair
  for i, side in Side.all.filter(each => pair.cable(each) is none) {
    filled.set_cable(side, cable_along(hall, pair, routes[i]))
  }

  filled
}

// Fills in the sides that have no cable, whatever the gap. It leaves `search` as it found it.
fn with_best_cables(hall: Hall, edit search: Search, pair: Pair) -> Pair {
  if pair.a is some(a) { return Pair { ..pair, b: companion(hall, search, pair, a) } }
  if pair.b is some(b) { return Pair { ..pair, a: companion(hall, search, pair, b) } }

  routes = search.two_routes(pair).sorted_by(route => hall.measure(pair, route).total())
  cables = routes.filter_map(route => cable_along(hall, pair, route))
  if cables.size == routes.size { return Pair { ..pair, a: cables.get(0), b: cables.get(1) } }

  // No stock length reaches along one of those, so start again from the shortest route of all.
  shortest = search.one_route(pair) else return pair
  a = cable_along(hall, pair, shortest) else return pair

  // The stock may still reach along two separate routes of more even lengths.
  if routes is [one, other] and not one.any(segment => other.has(segment)) {
    if fitted(hall, search, pair, :separate) is some(protected) { return protected }
  }

  search.occupy(a.route)
  b = companion(hall, search, pair, a)
  search.vacate(a.route)

  // The shortest route may take the room that a second cable needs.
  if b is none and fitted(hall, search, pair, :any_two) is some(served) { return served }
  Pair { ..pair, a, b }
}

fn fitted(hall: Hall, search: Search, pair: Pair, goal: Goal) -> Pair? {
  longest = hall.settings.longest_stock()
  :found([a, b]) = fitting.routes(hall, search, pair, longest, goal) else return none
  Pair { ..pair, a: cable_along(hall, pair, a), b: cable_along(hall, pair, b) }
}

// A second cable that keeps away from the first, or takes the shortest route if that's too far.
fn companion(hall: Hall, search: Search, pair: Pair, first: Cable) -> Cable? {
  apart = try search.one_route(pair, avoiding: first.route)
  cable_along(hall, pair, apart) else cable_along(hall, pair, try search.one_route(pair))
}

fn cable_along(hall: Hall, pair: Pair, route: Route) -> Cable? {
  Cable { route, length: try hall.settings.stock_for(hall.measure(pair, route).total()) }
}
