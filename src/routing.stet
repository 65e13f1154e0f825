// Gives every pair the best cables that there's room for, and disturbs as few as it can. Earlier
// pairs come first. This is a search, so its answer is only used once `Plan.of` has accepted it.
import ./draft { Draft }
import ./hall { Hall, PairId }
import ./pair { Pair, Side }
import ./queue { Queue }
import ./search { Search }
import ./units { PositiveLength }

// The hall's racks, and its installed and held cables, have to keep the rules already. The pair
// `afresh` is searched for again even if it's protected, in case there's a shorter way.
pub fn settle(edit hall: Hall, afresh: PairId? = none) {
  claim every id, before in (old hall).pairs {
    hall.pairs.get(id) is some(after) and after.keeps_installed(before)
  }

  claim every id, before in (old hall).pairs {
    if before.is_held { hall.pairs[id].is_held and hall.pairs[id].keeps_hold(before) }
  }

  claim every id, before in (old hall).pairs {
    hall.pairs.get(id) is some(after) and after == Pair { ..before, a: after.a, b: after.b }
  }

  claim identical(hall, Hall { ..old hall, pairs: hall.pairs })

  proposals = propose(hall, afresh)
  for id, edit pair in hall.pairs { pair.adopt(proposals[id].pair) }
}

// Room is first come, first served, in the order of these steps.
fn propose(hall: Hall, afresh: PairId?) -> Map<PairId, Draft> {
  var drafts = Map.of(hall.pairs.keys(), id => (id, Draft(hall.pairs[id])))

  // 1. Installed and held cables stay where they are.
  roomiest = Search.around(hall, (_, pair, side) => pair.is_fixed(side))
  var search = copy roomiest

  // 2. Other cables keep their routes if they can, the earlier pairs' first.
  for _, edit draft in drafts { draft.keep_open_routes(hall, edit search) }

  // 3. The pair that she asked about looks for better routes.
  if afresh is some(id) { drafts[id].reroute(hall, edit search) }

  // 4. The pairs that aren't protected take turns at what's left.
  var queue = Queue(hall, roomiest, drafts)
  queue.serve(hall, edit search, edit drafts)
  drafts
}

// The held pairs with a cable that has lost its tray or its room, has become too short, or has a
// length that was in `old_stock` and is gone. Installed cables get the room first, then earlier
// pairs.
pub fn dislodged(hall: Hall, old_stock: [PositiveLength]) -> List<PairId> {
  var search = Search.around(hall, (_, pair, side) => pair.is_installed(side))
  var found = List<PairId>()
  dropped = old_stock.filter(length => not hall.settings.stock.has(length))
  for id, pair in hall.pairs {
    if not pair.is_held { continue }
    cables = Side.all.filter_map(side => pair.cable(side)).filter(cable => not cable.is_installed)
    can_stay = cables.all(cable => {
      hall.can_pull(pair, cable.route)
        and cable.length >= hall.measure(pair, cable.route).total()
        and not dropped.has(cable.length)
    })

    if not (can_stay and search.occupy_if_room(cables.flat_map(cable => cable.route[..]))) {
      found.push(id)
    }
  }

  found
}

// Whether routing a pair afresh would move it, if it weren't held. The hall has to keep the rules.
pub fn has_better_routes(hall: Hall, id: PairId) -> Bool {
  released = Pair { ..hall.pairs[id], is_held: false }
  var search = Search.around(hall, (_, _, _) => true), draft = Draft(released)
  draft.reroute(hall, edit search)
  draft.pair != released
}
