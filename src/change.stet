// Everything that the engineer can do to a plan.
import ./flagging
import ./hall { Capacity, Hall, PairId, Rack, Settings, Tray, has_joint }
import ./pair { Cable, Pair, Side }
import ./plan { Fault, Plan }
import ./routing
import ./tile { Tile, apart }
import ./units { Length, Name }

pub type Change =
  | put_rack(Tile, Rack)
  | remove_rack(Tile)
  // Its pairs come with it, and are routed afresh.
  | move_rack(from: Tile, to: Tile)
  // Joins each tile to the one before it. A segment that's already there keeps its capacity.
  | lay_tray(List<Tile>, Capacity)
  | set_capacity(List<Tile>, Capacity)
  | remove_tray(List<Tile>)
  | set_settings(Settings)
  | add_pair(customer: Name, from: Tile, to: Tile)
  | rename_customer(PairId, Name)
  // With none, the pair has the hall's gap.
  | set_gap(PairId, Length?)
  | remove_pair(PairId)
  | reroute(PairId)
  | install(PairId, Side)
  | uninstall(PairId, Side)
  | mark_printed

pub type Refusal =
  // The racks and installed cables would break a rule, wherever the planned cables went.
  | breaks_rule(Fault)
  | no_rack(Tile)
  | tile_taken(Tile)
  | no_pair(PairId)
  | no_cable(PairId, Side)
  | has_installed_cable(PairId)
  | no_numbers_left
  // It can be done once she agrees to release these pairs.
  | held(List<PairId>)
  // It can be done once she agrees to remove this pair, which also ends any hold.
  | unconfirmed_removal(PairId)

pub Refusal is Shown {
  fn text(self) -> Text {
    match self {
      :breaks_rule(:panel_above_trays(rack)) => "{Fault.panel_above_trays(rack)}"
      :breaks_rule(:missing_rack(id)) => "pair {id} ends at that rack"
      :breaks_rule(:name_taken(name)) => "another rack is called {name}"
      :breaks_rule(:same_rack(_)) => "a pair needs two different racks"
      :breaks_rule(fault) => "{fault}, and installed cables stay put"
      :no_rack(place) => "there's no rack at {place}"
      :tile_taken(place) => "there's already a rack at {place}"
      :no_pair(id) => "there's no pair {id}"
      :no_cable(id, side) => "cable {id}{side.letter} has no route"
      :has_installed_cable(id) => "pair {id} has an installed cable"
      :no_numbers_left => "there are no pair numbers left"
      :held(ids) => "printed sheets hold {ids.size.with_noun("pair", "pairs")}"
      :unconfirmed_removal(id) => "removing pair {id} takes a yes"
    }
  }
}

// Returns the plan after the change, with its planned cables routed. `agreed` has the pairs that
// she has said may be released or removed.
pub fn apply(plan: Plan, change: Change, agreed: [PairId] = []) -> Plan fails Refusal {
  claim if succeeds { leaves_installed_cables(plan.hall, change, result.hall) }
  claim if succeeds { leaves_held_cables(plan.hall, agreed, result.hall) }
  claim if succeeds { keeps_pairs(plan.hall, agreed, result.hall) }
  claim if succeeds and change is :mark_printed { holds_all_with_work(result.hall) }
  claim if succeeds { joins_as_drawn(plan.hall.trays, change, result.hall.trays) }
  claim if succeeds { flagging.flags_moved_cables(plan.hall, result.hall) }
  claim if succeeds and change is :move_rack(from, to) {
    moves_one_rack(plan.hall, from, to, result.hall) and keeps_connections(plan.hall, result.hall)
  }

  var draft = copy plan.hall
  edit_hall(edit draft, change, agreed)
  _ = Plan.of(as_built(draft)) catch fault { fail Refusal.breaks_rule(fault) }

  if is_routed(change) {
    in_the_way = held_in_the_way(plan.hall, change, draft)
    release(edit draft.pairs, in_the_way, agreed)
    prove leaves_installed_cables(plan.hall, change, draft)
    prove leaves_held_cables(plan.hall, agreed, draft)
    routing.settle(edit draft, afresh: if change is :reroute(id) { id } else { none })
  }

  prove leaves_installed_cables(plan.hall, change, draft)
  prove leaves_held_cables(plan.hall, agreed, draft)
  prove if change is :move_rack(from, to) { is_move(plan.hall, from, to, draft) }
  flagging.flag_outdated(plan.hall, edit draft)
  prove if change is :move_rack(from, to) { is_move(plan.hall, from, to, draft) }
  prove leaves_installed_cables(plan.hall, change, draft)
  Plan.of(draft) catch fault { panic("the router broke a rule: {fault}") }
}

// Printing records the routes that are on paper, so it mustn't move them. Nor may putting a rack
// back where it was, even if the router could better the routes that a file had.
fn is_routed(change: Change) -> Bool {
  match change {
    :mark_printed => false
    :move_rack(from, to) => from != to
    else => true
  }
}

// Each installed cable is just as it was, unless the change is to say that it isn't installed.
spec fn leaves_installed_cables(before: Hall, change: Change, after: Hall) -> Bool {
  every id, was in before.pairs {
    every side: Side {
      not was.is_installed(side)
        or (change is :uninstall(named, named_side) and named == id and named_side == side)
        or (after.pairs.get(id) is some(now)
          and now.from == was.from
          and now.to == was.to
          and now.cable(side) == was.cable(side))
    }
  }
}

// A held pair stays as it is, unless she has agreed to release it.
spec fn leaves_held_cables(before: Hall, agreed: [PairId], after: Hall) -> Bool {
  every id, was in before.pairs {
    not was.is_held or agreed.has(id) or (after.pairs.get(id) is some(now) and now.keeps_hold(was))
  }
}

// No pair is lost, held or not, unless she has agreed to that.
spec fn keeps_pairs(before: Hall, agreed: [PairId], after: Hall) -> Bool {
  every id, _ in before.pairs { agreed.has(id) or after.pairs.has(id) }
}

// The rack is on its new tile, and the other racks, the trays and the settings are as they were.
spec fn moves_one_rack(before: Hall, from: Tile, to: Tile, after: Hall) -> Bool {
  after.racks.get(to) == before.racks.get(from)
    and (to == from or not after.racks.has(from))
    and (every place: Tile {
      place == from or place == to or after.racks.get(place) == before.racks.get(place)
    })
    and identical(after, Hall { ..before, racks: after.racks, pairs: after.pairs })
}

// No rack or pair is lost, and each pair joins the same two racks, wherever they stand. No two
// racks of a plan have the same name, so one can't pass for another.
spec fn keeps_connections(before: Hall, after: Hall) -> Bool {
  keeps_racks = every _, rack in before.racks {
    any _, each in after.racks { each == rack }
  }

  keeps_racks and every id, was in before.pairs {
    after.pairs.get(id) is some(now)
      and after.racks.get(now.from) == before.racks.get(was.from)
      and after.racks.get(now.to) == before.racks.get(was.to)
      and now.customer == was.customer
      and now.own_gap == was.own_gap
  }
}

spec fn holds_all_with_work(hall: Hall) -> Bool {
  every _, pair in hall.pairs { pair.is_held == (is_planned(pair.a) or is_planned(pair.b)) }
}

spec fn is_planned(cable: Cable?) -> Bool { cable is some(it) and not it.is_installed }

// Only a line that's drawn through two segments joins them, and only erasing one parts them.
spec fn joins_as_drawn(before: Map<Tile, Tray>, change: Change, after: Map<Tile, Tray>) -> Bool {
  every one: Tile, other: Tile {
    has_joint(after, one, other) == match change {
      :lay_tray(line, _) => has_joint(before, one, other) or is_step(line, one, other)
      :remove_tray(line) => has_joint(before, one, other) and not (line.has(one) or line.has(other))
      else => has_joint(before, one, other)
    }
  }
}

spec fn has_same_joints(after: Map<Tile, Tray>, before: Map<Tile, Tray>) -> Bool {
  every one: Tile, other: Tile {
    has_joint(after, one, other) == has_joint(before, one, other)
  }
}

spec fn is_step(line: [Tile], one: Tile, other: Tile) -> Bool {
  any i in 1..line.size { links(line[i - 1], line[i], one, other) }
}

spec fn links(start: Tile, end: Tile, one: Tile, other: Tile) -> Bool {
  apart(start, end) == 1 and ((start, end) == (one, other) or (start, end) == (other, one))
}

fn held_in_the_way(before: Hall, change: Change, draft: Hall) -> List<PairId> {
  :reroute(id) = change else return routing.dislodged(draft, before.settings.stock)
  if draft.pairs[id].is_held and routing.has_better_routes(draft, id) { [id] } else { [] }
}

fn release(edit pairs: Map<PairId, Pair>, ids: [PairId], agreed: [PairId]) {
  claim every id, was in old pairs {
    pairs.get(id) is some(now) and now.keeps_installed(was) and (agreed.has(id) or now == was)
  }

  claim every id, was in old pairs {
    pairs.get(id) is some(now) and now == Pair { ..was, is_held: now.is_held }
  }

  claim if succeeds {
    every id in ids { agreed.has(id) }
  }

  if not ids.all(id => agreed.has(id)) { fail Refusal.held(ids) }
  for id in ids { pairs[id].is_held = false }
}

fn as_built(take hall: Hall) -> Hall {
  for _, edit pair in hall.pairs { pair = pair.without_planned_cables() }
  hall
}

fn edit_hall(edit hall: Hall, change: Change, agreed: [PairId]) {
  claim if succeeds { leaves_installed_cables(old hall, change, hall) }
  claim if succeeds { leaves_held_cables(old hall, agreed, hall) }
  claim if succeeds { keeps_pairs(old hall, agreed, hall) }
  claim if change is :mark_printed { holds_all_with_work(hall) }
  claim if succeeds { joins_as_drawn((old hall).trays, change, hall.trays) }
  claim if succeeds and change is :move_rack(from, to) { is_move(old hall, from, to, hall) }

  match change {
    :put_rack(place, rack) => hall.racks[place] = rack
    :remove_rack(place) => {
      if not hall.racks.has(place) { fail Refusal.no_rack(place) }
      hall.racks.retain((other, _) => other != place)
    }
    :move_rack(from, to) => move_rack(edit hall, from, to, agreed)
    :lay_tray(tiles, capacity) => lay_tray(edit hall.trays, tiles, capacity)
    :set_capacity(tiles, capacity) => set_capacity(edit hall.trays, tiles, capacity)
    :remove_tray(tiles) => remove_tray(edit hall.trays, tiles)
    :set_settings(settings) => hall.settings = settings
    :add_pair(customer, from, to) => add_pair(edit hall, Pair { customer, from, to })
    :rename_customer(id, customer) => {
      edit pair = hall.pairs.get(id) else fail Refusal.no_pair(id)
      pair.customer = customer
    }
    :set_gap(id, gap) => {
      edit pair = hall.pairs.get(id) else fail Refusal.no_pair(id)
      pair.own_gap = gap
    }
    :remove_pair(id) => {
      pair = hall.pairs.get(id) else fail Refusal.no_pair(id)
      if pair.is_installed(:a) or pair.is_installed(:b) { fail Refusal.has_installed_cable(id) }
      if not agreed.has(id) { fail Refusal.unconfirmed_removal(id) }
      hall.pairs.retain((other, _) => other != id)

      // A file that was edited by hand may not have counted this number. The largest is never
      // given out, so counting up to that one is enough.
      hall.next_pair_id = max(hall.next_pair_id, id.checked_add(1) else id)
    }
    :reroute(id) => if not hall.pairs.has(id) { fail Refusal.no_pair(id) }
    :install(id, side) => mark(edit hall, id, side, is_installed: true)
    :uninstall(id, side) => mark(edit hall, id, side, is_installed: false)
    :mark_printed => for _, edit pair in hall.pairs {
      pair.is_held = pair.has_planned_cable()
      pair.sheet = if pair.is_held { :current } else { :unprinted }
    }
  }
}

fn move_rack(edit hall: Hall, from: Tile, to: Tile, agreed: [PairId]) {
  claim if succeeds { is_move(old hall, from, to, hall) }
  claim if succeeds {
    leaves_installed_cables(old hall, :move_rack(from, to), hall)
  }

  claim if succeeds { leaves_held_cables(old hall, agreed, hall) }

  if not hall.racks.has(from) { fail Refusal.no_rack(from) }
  if to == from { return }
  if hall.racks.has(to) { fail Refusal.tile_taken(to) }

  var held = List<PairId>()
  for id, pair in hall.pairs {
    invariant every done, each in hall.pairs {
      _rest.has(done) or not (each.ends_at(from) and each.is_held) or held.has(done)
    }

    if not pair.ends_at(from) { continue }
    if pair.is_installed(:a) or pair.is_installed(:b) { fail Refusal.has_installed_cable(id) }
    if pair.is_held { held.push(id) }
  }

  release(edit hall.pairs, held, agreed)
  for _, edit pair in hall.pairs { pair.follow_rack(from, to) }

  // The racks are in order of age, so this one has to keep its position.
  hall.racks = Map.of(hall.racks.keys(), place => {
    (if place == from { to } else { place }, hall.racks[place])
  })
}

// Exactly what a move does to the racks, and to all but the pairs' cables, holds and sheets.
spec fn is_move(before: Hall, from: Tile, to: Tile, after: Hall) -> Bool {
  moves_one_rack(before, from, to, after)
    and before.racks.has(from)
    and (to == from or not before.racks.has(to))
    and every id, was in before.pairs {
      after.pairs.get(id) is some(now)
        and now.from == (if was.from == from { to } else { was.from })
        and now.to == (if was.to == from { to } else { was.to })
        and now.customer == was.customer
        and now.own_gap == was.own_gap
    }
}

fn lay_tray(edit trays: Map<Tile, Tray>, tiles: [Tile], capacity: Capacity) {
  claim every one: Tile, other: Tile {
    has_joint(trays, one, other) == (has_joint(old trays, one, other) or is_step(tiles, one, other))
  }

  for at, segment in tiles {
    invariant every one: Tile, other: Tile {
      has_joint(trays, one, other)
        == (has_joint(old trays, one, other) or is_step(tiles[..at], one, other))
    }

    add_segment(edit trays, segment, capacity)
    if at > 0 { join(edit trays, tiles[at - 1], segment) }
  }
}

// A file may have a joint that leads to bare floor, which a new segment there mustn't inherit.
fn add_segment(edit trays: Map<Tile, Tray>, segment: Tile, capacity: Capacity) {
  claim every each: Tile {
    trays.has(each) == (each == segment or (old trays).has(each))
  }

  claim has_same_joints(trays, old trays)

  if trays.has(segment) { return }
  clear_joints_to(edit trays, segment)
  trays[segment] = Tray { capacity }
}

fn join(edit trays: Map<Tile, Tray>, start: Tile, end: Tile) {
  require trays.has(start), trays.has(end)

  claim trays.has(end)
  claim every one: Tile, other: Tile {
    has_joint(trays, one, other)
      == (has_joint(old trays, one, other) or links(start, end, one, other))
  }

  if start.neighbor(:east) == end { trays[start].joins_east = true }
  if start.neighbor(:south) == end { trays[start].joins_south = true }
  if start.neighbor(:west) == end { trays[end].joins_east = true }
  if start.neighbor(:north) == end { trays[end].joins_south = true }
}

fn set_capacity(edit trays: Map<Tile, Tray>, tiles: [Tile], capacity: Capacity) {
  claim has_same_joints(trays, old trays)

  for segment in tiles {
    if edit trays.get(segment) is some(tray) { tray.capacity = capacity }
  }
}

fn remove_tray(edit trays: Map<Tile, Tray>, tiles: [Tile]) {
  claim every one: Tile, other: Tile {
    has_joint(trays, one, other)
      == (has_joint(old trays, one, other) and not (tiles.has(one) or tiles.has(other)))
  }

  for at, segment in tiles {
    invariant every one: Tile, other: Tile {
      has_joint(trays, one, other)
        == (has_joint(old trays, one, other)
          and not (tiles[..at].has(one) or tiles[..at].has(other)))
    }

    trays.swap_remove(segment)
    clear_joints_to(edit trays, segment)
  }
}

fn clear_joints_to(edit trays: Map<Tile, Tray>, segment: Tile) {
  if segment.neighbor(:west) is some(west) and trays.has(west) { trays[west].joins_east = false }
  if segment.neighbor(:north) is some(north) and trays.has(north) {
    trays[north].joins_south = false
  }
}

fn add_pair(edit hall: Hall, take pair: Pair) {
  for end in [pair.from, pair.to] {
    if not hall.racks.has(end) { fail Refusal.no_rack(end) }
  }

  // A file that was edited by hand may have used the next number.
  var id = hall.next_pair_id
  while hall.pairs.has(id) { id = number_after(id) }
  hall.next_pair_id = number_after(id)
  hall.pairs[id] = pair
}

fn number_after(id: PairId) -> PairId { id.checked_add(1) else fail Refusal.no_numbers_left }

fn mark(edit hall: Hall, id: PairId, side: Side, is_installed: Bool) {
  edit pair = hall.pairs.get(id) else fail Refusal.no_pair(id)
  cable = pair.cable(side) else fail Refusal.no_cable(id, side)
  pair.set_cable(side, Cable { ..cable, is_installed })
  if not pair.has_planned_cable() { pair.is_held = false }
}
