// Everything that the engineer can do to a plan.
import unicode
import ./hall { Capacity, Hall, PairId, Rack, Settings, Tray }
import ./pair { Cable, Pair, Side }
import ./plan { Fault, Plan }
import ./routing
import ./tile { Tile }
import ./units { Name }

pub type Change =
  | put_rack(Tile, Rack)
  | remove_rack(Tile)
  // Joins each tile to the one before it. A segment that's already there keeps its capacity.
  | lay_tray(List<Tile>, Capacity)
  | set_capacity(List<Tile>, Capacity)
  | remove_tray(List<Tile>)
  | set_settings(Settings)
  | add_pair(customer: Name, from: Tile, to: Tile)
  | rename_customer(PairId, Name)
  | remove_pair(PairId)
  | reroute(PairId)
  | install(PairId, Side)
  | uninstall(PairId, Side)
  | mark_printed

pub type Refusal =
  // The racks and installed cables would break a rule, wherever the planned cables went.
  | breaks_rule(Fault)
  | name_taken(Name)
  | no_rack(Tile)
  | same_rack
  | no_pair(PairId)
  | no_cable(PairId, Side)
  | has_installed_cable(PairId)

pub Refusal is Shown {
  fn text(self) -> Text {
    match self {
      :breaks_rule(:panel_above_trays(rack)) => "{Fault.panel_above_trays(rack)}"
      :breaks_rule(:missing_rack(id)) => "pair {id} ends at that rack"
      :breaks_rule(fault) => "{fault}, and installed cables stay put"
      :name_taken(name) => "another rack is called {name}"
      :no_rack(place) => "there's no rack at {place}"
      :same_rack => "a pair needs two different racks"
      :no_pair(id) => "there's no pair {id}"
      :no_cable(id, side) => "cable {id}{side.letter} has no route"
      :has_installed_cable(id) => "pair {id} has an installed cable"
    }
  }
}

// Returns the plan after the change, with its planned cables routed.
pub fn apply(plan: Plan, change: Change) -> Plan fails Refusal {
  claim if succeeds { leaves_installed_cables(plan.hall, change, result.hall) }

  var draft = copy plan.hall
  edit_hall(edit draft, change)
  _ = Plan.of(as_built(draft)) catch fault { fail Refusal.breaks_rule(fault) }
  routing.settle(edit draft, afresh: if change is :reroute(id) { id } else { none })
  Plan.of(draft) catch fault { panic("the router broke a rule: {fault}") }
}

// Each installed cable is just as it was, unless the change is to say that it isn't installed.
spec fn leaves_installed_cables(before: Hall, change: Change, after: Hall) -> Bool {
  every id, was in before.pairs {
    every side: Side {
      not was.is_installed(side)
        or (change is :uninstall(named, named_side) and named == id and named_side == side)
        or (after.pairs.get(id) is some(now)
          and now.from == was.from
          and now.to == was.to
          and now.cable(side) == was.cable(side))
    }
  }
}

fn as_built(take hall: Hall) -> Hall {
  for _, edit pair in hall.pairs { pair = pair.without_planned_cables() }
  hall
}

fn edit_hall(edit hall: Hall, change: Change) {
  claim if succeeds { leaves_installed_cables(old hall, change, hall) }

  match change {
    :put_rack(place, rack) => put_rack(edit hall.racks, place, rack)
    :remove_rack(place) => _ = hall.racks.swap_remove(place) else fail Refusal.no_rack(place)
    :lay_tray(tiles, capacity) => lay_tray(edit hall.trays, tiles, capacity)
    :set_capacity(tiles, capacity) => for segment in tiles {
      if edit hall.trays.get(segment) is some(tray) { tray.capacity = capacity }
    }
    :remove_tray(tiles) => for segment in tiles { remove_segment(edit hall.trays, segment) }
    :set_settings(settings) => hall.settings = settings
    :add_pair(customer, from, to) => add_pair(edit hall, Pair { customer, from, to })
    :rename_customer(id, customer) => {
      edit pair = hall.pairs.get(id) else fail Refusal.no_pair(id)
      pair.customer = customer
    }
    :remove_pair(id) => {
      pair = hall.pairs.get(id) else fail Refusal.no_pair(id)
      if pair.is_installed(:a) or pair.is_installed(:b) { fail Refusal.has_installed_cable(id) }
      hall.pairs.retain((other, _) => other != id)
    }
    :reroute(id) => if not hall.pairs.has(id) { fail Refusal.no_pair(id) }
    :install(id, side) => mark(edit hall, id, side, is_installed: true)
    :uninstall(id, side) => mark(edit hall, id, side, is_installed: false)
    :mark_printed => for _, edit pair in hall.pairs {
      pair.sheet = if pair.has_planned_cable() { :current } else { :unprinted }
    }
  }
}

// Installers find a rack by its name, so no two may have the same.
fn put_rack(edit racks: Map<Tile, Rack>, place: Tile, rack: Rack) {
  key = unicode.name_key(rack.name)
  if racks.any((other, each) => other != place and unicode.name_key(each.name) == key) {
    fail Refusal.name_taken(rack.name)
  }

  racks[place] = rack
}

fn lay_tray(edit trays: Map<Tile, Tray>, tiles: [Tile], capacity: Capacity) {
  for segment in tiles { _ = trays.get_or_insert(segment, Tray { capacity }) }
  for i in 1..tiles.size {
    for (one, other) in [(tiles[i - 1], tiles[i]), (tiles[i], tiles[i - 1])] {
      if one.neighbor(:east) == other { trays[one].joins_east = true }
      if one.neighbor(:south) == other { trays[one].joins_south = true }
    }
  }
}

// Its joints go too, so that a tray that's drawn here later isn't joined to these by accident.
fn remove_segment(edit trays: Map<Tile, Tray>, segment: Tile) {
  trays.swap_remove(segment)
  if segment.neighbor(:west) is some(west) and trays.has(west) { trays[west].joins_east = false }
  if segment.neighbor(:north) is some(north) and trays.has(north) {
    trays[north].joins_south = false
  }
}

fn add_pair(edit hall: Hall, take pair: Pair) {
  if pair.from == pair.to { fail Refusal.same_rack }
  for end in [pair.from, pair.to] {
    if not hall.racks.has(end) { fail Refusal.no_rack(end) }
  }

  // A file that was edited by hand may have used the next number.
  var id = hall.next_pair_id
  while hall.pairs.has(id) { id += 1 }
  hall.pairs[id] = pair
  hall.next_pair_id = id + 1
}

fn mark(edit hall: Hall, id: PairId, side: Side, is_installed: Bool) {
  edit pair = hall.pairs.get(id) else fail Refusal.no_pair(id)
  cable = pair.cable(side) else fail Refusal.no_cable(id, side)
  pair.set_cable(side, Cable { ..cable, is_installed })
}
