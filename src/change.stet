// Everything that the engineer can do to a plan.
import ./flagging
import ./hall { Capacity, Hall, PairId, Rack, Settings }
import ./pair { Cable, Pair, Side }
import ./plan { Fault, Plan }
import ./promises {
  holds_all_with_work, is_move, joins_as_drawn, keeps_connections, keeps_pairs, leaves_held_cables,
  leaves_installed_cables, moves_one_rack,
}
import ./routing
import ./tile { Tile }
import ./tray_edits
import ./units { Length, Name }

pub type Change =
  | put_rack(Tile, Rack)
  | remove_rack(Tile)
  // Its pairs come with it, and are routed afresh.
  | move_rack(from: Tile, to: Tile)
  // Joins each tile to the one before it. A segment that's already there keeps its capacity.
  | lay_tray(List<Tile>, Capacity)
  | set_capacity(List<Tile>, Capacity)
  | remove_tray(List<Tile>)
  | set_settings(Settings)
  | add_pair(customer: Name, from: Tile, to: Tile)
  | rename_customer(PairId, Name)
  // With none, the pair has the hall's gap.
  | set_gap(PairId, Length?)
  | remove_pair(PairId)
  | reroute(PairId)
  | install(PairId, Side)
  | uninstall(PairId, Side)
  | mark_printed

// What she has said yes to. Releasing a pair ends its hold, so that its cables may move.
pub data Consent { may_release: List<PairId> = [], may_remove: PairId? = none }

pub type Refusal =
  // The racks and installed cables would break a rule, wherever the planned cables went.
  | breaks_rule(Fault)
  | no_rack(Tile)
  | tile_taken(Tile)
  | no_pair(PairId)
  | no_cable(PairId, Side)
  | has_installed_cable(PairId)
  | no_numbers_left
  // It can be done once she agrees to release these pairs.
  | held(List<PairId>)
  // It can be done once she agrees to remove this pair, which also ends any hold.
  | unconfirmed_removal(PairId)

pub Refusal is Shown {
  fn text(self) -> Text {
    match self {
      :breaks_rule(:panel_above_trays(rack)) => "{Fault.panel_above_trays(rack)}"
      :breaks_rule(:missing_rack(id)) => "pair {id} ends at that rack"
      :breaks_rule(:name_taken(name)) => "another rack is called {name}"
      :breaks_rule(:same_rack(_)) => "a pair needs two different racks"
      :breaks_rule(fault) => "{fault}, and installed cables stay put"
      :no_rack(place) => "there's no rack at {place}"
      :tile_taken(place) => "there's already a rack at {place}"
      :no_pair(id) => "there's no pair {id}"
      :no_cable(id, side) => "cable {id}{side.letter} has no route"
      :has_installed_cable(id) => "pair {id} has an installed cable"
      :no_numbers_left => "there are no pair numbers left"
      :held(ids) => "printed sheets hold {ids.size.with_noun("pair", "pairs")}"
      :unconfirmed_removal(id) => "removing pair {id} takes a yes"
    }
  }
}

// Returns the plan after the change, with its planned cables routed.
pub fn apply(plan: Plan, change: Change, consent: Consent = Consent {}) -> Plan fails Refusal {
  claim if succeeds { leaves_installed_cables(plan.hall, change, result.hall) }
  claim if succeeds { leaves_held_cables(plan.hall, consent, result.hall) }
  claim if succeeds { keeps_pairs(plan.hall, consent.may_remove, result.hall) }
  claim if succeeds and change is :mark_printed { holds_all_with_work(result.hall) }
  claim if succeeds { joins_as_drawn(plan.hall.trays, change, result.hall.trays) }
  claim if succeeds { flagging.flags_moved_cables(plan.hall, result.hall) }
  claim if succeeds and change is :move_rack(from, to) {
    moves_one_rack(plan.hall, from, to, result.hall) and keeps_connections(plan.hall, result.hall)
  }

  // 1. Make the edit, and refuse it if the racks and the installed cables alone break a rule.
  var draft = copy plan.hall
  edit_hall(edit draft, change, consent)
  _ = Plan.of(as_built(draft)) catch fault { fail Refusal.breaks_rule(fault) }

  // 2. Release the held pairs that are in the way, and route the planned cables.
  if is_routed(change) {
    in_the_way = held_in_the_way(plan.hall, change, draft)
    release(edit draft.pairs, in_the_way, consent)

    // Each step's claims compare the draft with the one just before it, but the promises compare it
    // with the plan. The prover won't chain them all at once, so here and below, a `prove` line
    // carries a promise past one more step.
    prove leaves_installed_cables(plan.hall, change, draft)
    prove leaves_held_cables(plan.hall, consent, draft)
    routing.settle(edit draft, afresh: if change is :reroute(id) { id } else { none })
  }

  prove leaves_installed_cables(plan.hall, change, draft)
  prove leaves_held_cables(plan.hall, consent, draft)
  prove if change is :move_rack(from, to) { is_move(plan.hall, from, to, draft) }

  // 3. Flag the printed sheets that are now wrong.
  flagging.flag_outdated(plan.hall, edit draft)
  prove if change is :move_rack(from, to) { is_move(plan.hall, from, to, draft) }
  prove leaves_installed_cables(plan.hall, change, draft)

  // 4. Check the router's answer against the rules.
  Plan.of(draft) catch fault { panic("the router broke a rule: {fault}") }
}

// Printing records the routes that are on paper, so it mustn't move them. Nor may putting a rack
// back where it was, even if the router could better the routes that a file had.
fn is_routed(change: Change) -> Bool {
  match change {
    :mark_printed => false
    :move_rack(from, to) => from != to
    else => true
  }
}

fn held_in_the_way(before: Hall, change: Change, draft: Hall) -> List<PairId> {
  :reroute(id) = change else return routing.dislodged(draft, before.settings.stock)
  if draft.pairs[id].is_held and routing.has_better_routes(draft, id) { [id] } else { [] }
}

fn release(edit pairs: Map<PairId, Pair>, ids: [PairId], consent: Consent) {
  claim every id, was in old pairs {
    pairs.get(id) is some(now)
      and now.keeps_installed(was)
      and (consent.may_release.has(id) or now == was)
  }

  claim every id, was in old pairs {
    pairs.get(id) is some(now) and now == Pair { ..was, is_held: now.is_held }
  }

  claim if succeeds {
    every id in ids { consent.may_release.has(id) }
  }

  if not ids.all(id => consent.may_release.has(id)) { fail Refusal.held(ids) }
  for id in ids { pairs[id].is_held = false }
}

fn as_built(take hall: Hall) -> Hall {
  for _, edit pair in hall.pairs { pair = pair.without_planned_cables() }
  hall
}

fn edit_hall(edit hall: Hall, change: Change, consent: Consent) {
  claim if succeeds { leaves_installed_cables(old hall, change, hall) }
  claim if succeeds { leaves_held_cables(old hall, consent, hall) }
  claim if succeeds { keeps_pairs(old hall, consent.may_remove, hall) }
  claim if change is :mark_printed { holds_all_with_work(hall) }
  claim if succeeds { joins_as_drawn((old hall).trays, change, hall.trays) }
  claim if succeeds and change is :move_rack(from, to) { is_move(old hall, from, to, hall) }

  match change {
    :put_rack(place, rack) => hall.racks[place] = rack
    :remove_rack(place) => {
      if not hall.racks.has(place) { fail Refusal.no_rack(place) }
      hall.racks.retain((other, _) => other != place)
    }
    :move_rack(from, to) => move_rack(edit hall, from, to, consent)
    :lay_tray(tiles, capacity) => tray_edits.lay(edit hall.trays, tiles, capacity)
    :set_capacity(tiles, capacity) => tray_edits.set_capacity(edit hall.trays, tiles, capacity)
    :remove_tray(tiles) => tray_edits.remove(edit hall.trays, tiles)
    :set_settings(settings) => hall.settings = settings
    :add_pair(customer, from, to) => add_pair(edit hall, Pair { customer, from, to })
    :rename_customer(id, customer) => {
      edit pair = hall.pairs.get(id) else fail Refusal.no_pair(id)
      pair.customer = customer
    }
    :set_gap(id, gap) => {
      edit pair = hall.pairs.get(id) else fail Refusal.no_pair(id)
      pair.own_gap = gap
    }
    :remove_pair(id) => {
      pair = hall.pairs.get(id) else fail Refusal.no_pair(id)
      if pair.is_installed(:a) or pair.is_installed(:b) { fail Refusal.has_installed_cable(id) }
      if consent.may_remove != id { fail Refusal.unconfirmed_removal(id) }
      hall.pairs.retain((other, _) => other != id)

      // A file that was edited by hand may not have counted this number. The largest is never
      // given out, so counting up to that one is enough.
      hall.next_pair_id = max(hall.next_pair_id, id.checked_add(1) else id)
    }
    :reroute(id) => if not hall.pairs.has(id) { fail Refusal.no_pair(id) }
    :install(id, side) => mark(edit hall, id, side, is_installed: true)
    :uninstall(id, side) => mark(edit hall, id, side, is_installed: false)
    :mark_printed => for _, edit pair in hall.pairs {
      pair.is_held = pair.has_planned_cable()
      pair.sheet = if pair.is_held { :current } else { :unprinted }
    }
  }
}

fn move_rack(edit hall: Hall, from: Tile, to: Tile, consent: Consent) {
  claim if succeeds { is_move(old hall, from, to, hall) }
  claim if succeeds {
    leaves_installed_cables(old hall, :move_rack(from, to), hall)
  }

  claim if succeeds { leaves_held_cables(old hall, consent, hall) }

  if not hall.racks.has(from) { fail Refusal.no_rack(from) }
  if to == from { return }
  if hall.racks.has(to) { fail Refusal.tile_taken(to) }

  var held = List<PairId>()
  for id, pair in hall.pairs {
    invariant every done, each in hall.pairs {
      _rest.has(done) or not (each.ends_at(from) and each.is_held) or held.has(done)
    }

    if not pair.ends_at(from) { continue }
    if pair.is_installed(:a) or pair.is_installed(:b) { fail Refusal.has_installed_cable(id) }
    if pair.is_held { held.push(id) }
  }

  release(edit hall.pairs, held, consent)
  for _, edit pair in hall.pairs { pair.follow_rack(from, to) }

  // The racks are in order of age, so this one has to keep its position.
  hall.racks = Map.of(hall.racks.keys(), place => {
    (if place == from { to } else { place }, hall.racks[place])
  })
}

fn add_pair(edit hall: Hall, take pair: Pair) {
  for end in [pair.from, pair.to] {
    if not hall.racks.has(end) { fail Refusal.no_rack(end) }
  }

  // A file that was edited by hand may have used the next number.
  var id = hall.next_pair_id
  while hall.pairs.has(id) { id = number_after(id) }
  hall.next_pair_id = number_after(id)
  hall.pairs[id] = pair
}

fn number_after(id: PairId) -> PairId { id.checked_add(1) else fail Refusal.no_numbers_left }

fn mark(edit hall: Hall, id: PairId, side: Side, is_installed: Bool) {
  edit pair = hall.pairs.get(id) else fail Refusal.no_pair(id)
  cable = pair.cable(side) else fail Refusal.no_cable(id, side)
  pair.set_cable(side, Cable { ..cable, is_installed })
  if not pair.has_planned_cable() { pair.is_held = false }
}
