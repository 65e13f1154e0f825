// A hall that keeps the rules. The screen, the file and the pull sheets only ever show a Plan, so
// the code that edits and routes a Hall doesn't have to be trusted with them.
import unicode
import ./hall { Hall, PairId, Rack }
import ./pair { Cable, Pair, Side }
import ./tile { Tile, apart }
import ./units { Name }

// `loads` says how many cables lie in each segment that has any.
pub type Plan { pub readonly hall: Hall, pub readonly loads: Map<Tile, Int> }
  claim every segment: Tile { (@loads.get(segment) else 0) == cables_in(@hall, segment) }
  // No tray holds more cables than its capacity, and no cable lies where there's no tray.
  claim trays_have_room(@hall)
  // Every pair joins two different racks. Its cables can be pulled, and are long enough.
  claim every _, pair in @hall.pairs { is_sound(@hall, pair) }
  // The trays are overhead, so no drop takes anything off a route's length.
  claim every _, rack in @hall.racks { rack.panel_height <= @hall.settings.tray_height }
  // Installers find a rack by its name, so no two have the same.
  claim names_differ(@hall.racks)

// A way in which a hall breaks the rules.
pub type Fault =
  | panel_above_trays(rack: Tile)
  | name_taken(Name)
  | missing_rack(PairId)
  | same_rack(PairId)
  | broken_route(PairId, Side)
  | too_short(PairId, Side)
  | overfull(segment: Tile, cables: Int)

pub Fault is Shown {
  fn text(self) -> Text {
    match self {
      :panel_above_trays(rack) => "the panel of the rack at {rack} would be above the trays"
      :name_taken(name) => "two racks would be called {name}"
      :missing_rack(id) => "pair {id} would have no rack at one end"
      :same_rack(id) => "pair {id} would have the same rack at both ends"
      :broken_route(id, side) => "cable {id}{side.letter} would have no tray to follow"
      :too_short(id, side) => "cable {id}{side.letter} would be shorter than its route"
      :overfull(segment, cables) => "the tray at {segment} would be too small for {cables} cables"
    }
  }
}

pub fn Plan.empty() -> Plan { Plan { hall: Hall {}, loads: Map() } }

pub fn Plan.of(take hall: Hall) -> Plan {
  // A hall that keeps the rules is never refused.
  claim if keeps_rules(hall) { succeeds }
  claim if succeeds { identical(result.hall, hall) }

  for place, rack in hall.racks {
    if rack.panel_height > hall.settings.tray_height { fail Fault.panel_above_trays(place) }
  }

  check_names(hall.racks)
  for id, pair in hall.pairs { check_pair(hall, id, pair) }
  loads = count_loads(hall)
  for segment, cables in loads {
    if cables > hall.capacity(segment) { fail Fault.overfull(segment, cables) }
  }

  Plan { hall, loads }
}

fn check_names(racks: Map<Tile, Rack>) {
  claim succeeds == names_differ(racks)

  var places = Map<Text, Tile>()
  for place, rack in racks {
    invariant every done, each in racks {
      _rest.has(done) or places.get(unicode.name_key(each.name)) == done
    }

    invariant every key, done in places {
      not _rest.has(done) and racks.get(done) is some(each) and unicode.name_key(each.name) == key
    }

    key = unicode.name_key(rack.name)
    if places.has(key) { fail Fault.name_taken(rack.name) }
    places[key] = place
  }
}

fn check_pair(hall: Hall, id: PairId, pair: Pair) {
  claim succeeds == is_sound(hall, pair)

  if not (hall.racks.has(pair.from) and hall.racks.has(pair.to)) { fail Fault.missing_rack(id) }
  if pair.from == pair.to { fail Fault.same_rack(id) }
  check_cable(hall, id, pair, :a)
  check_cable(hall, id, pair, :b)
}

fn check_cable(hall: Hall, id: PairId, pair: Pair, side: Side) {
  claim succeeds == reaches(hall, pair, pair.cable(side))

  cable = pair.cable(side) else return
  if not hall.can_pull(pair, cable.route) { fail Fault.broken_route(id, side) }
  if cable.length < hall.measure(pair, cable.route).total() { fail Fault.too_short(id, side) }
}

fn count_loads(hall: Hall) -> Map<Tile, Int> {
  claim every segment: Tile { (result.get(segment) else 0) == cables_in(hall, segment) }

  var counts = Map<Tile, Int>()
  for _, pair in hall.pairs {
    count_cable(edit counts, pair.a)
    count_cable(edit counts, pair.b)
  }

  counts
}

fn count_cable(edit counts: Map<Tile, Int>, cable: Cable?) {
  claim every segment: Tile {
    (counts.get(segment) else 0) == ((old counts).get(segment) else 0) + times_in(cable, segment)
  }

  if cable is some(laid) {
    for at, here in laid.route {
      invariant every segment: Tile {
        (counts.get(segment) else 0)
          == ((old counts).get(segment) else 0) + laid.route[..at].count(each => each == segment)
      }

      counts.get_or_insert(here, 0) += 1
    }
  }
}

spec fn keeps_rules(hall: Hall) -> Bool {
  trays_have_room(hall)
    and names_differ(hall.racks)
    and (every _, pair in hall.pairs { is_sound(hall, pair) })
    and every _, rack in hall.racks { rack.panel_height <= hall.settings.tray_height }
}

spec fn names_differ(racks: Map<Tile, Rack>) -> Bool {
  every place, rack in racks {
    every other, each in racks {
      place == other or unicode.name_key(rack.name) != unicode.name_key(each.name)
    }
  }
}

spec fn trays_have_room(hall: Hall) -> Bool {
  every segment: Tile {
    cables_in(hall, segment) <= (hall.trays.get(segment)?.capacity else 0)
  }
}

spec fn cables_in(hall: Hall, segment: Tile) -> Int {
  hall.pairs.values().sum(pair => times_in(pair.a, segment) + times_in(pair.b, segment))
}

spec fn times_in(cable: Cable?, segment: Tile) -> Int {
  if cable is some(laid) { laid.route.count(each => each == segment) } else { 0 }
}

spec fn is_sound(hall: Hall, pair: Pair) -> Bool {
  hall.racks.has(pair.from)
    and hall.racks.has(pair.to)
    and pair.from != pair.to
    and reaches(hall, pair, pair.a)
    and reaches(hall, pair, pair.b)
}

// Up from one panel, along the trays a tile at a time, and down to the other, with slack to spare.
spec fn reaches(hall: Hall, pair: Pair, cable: Cable?) -> Bool {
  laid = cable else return true
  (some(from), some(to)) = (hall.racks.get(pair.from), hall.racks.get(pair.to)) else return false
  route = laid.route
  tiles = apart(pair.from, route[0]) + (route.size - 1) + apart(route[route.size - 1], pair.to)
  heights = 2 * hall.settings.tray_height - from.panel_height - to.panel_height
  hall.is_pullable(pair, route)
    and laid.length >= tiles * hall.settings.tile_size + heights + 2 * hall.settings.slack
}
