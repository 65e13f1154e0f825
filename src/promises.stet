// What a change promises, in the terms that the claims in change.stet use. None of this is run.
import ./change { Change, Consent }
import ./hall { Hall, PairId, Tray, has_joint }
import ./pair { Cable, Side }
import ./tile { Tile }
import ./tray_edits { is_step }

// Each installed cable is just as it was, unless the change is to say that it isn't installed.
pub spec fn leaves_installed_cables(before: Hall, change: Change, after: Hall) -> Bool {
  every id, was in before.pairs {
    every side: Side {
      not was.is_installed(side)
        or (change is :uninstall(named, named_side) and named == id and named_side == side)
        or (after.pairs.get(id) is some(now)
          and now.from == was.from
          and now.to == was.to
          and now.cable(side) == was.cable(side))
    }
  }
}

// A held pair stays as it is, unless she has agreed to release it, or it's removed as she agreed.
pub spec fn leaves_held_cables(before: Hall, consent: Consent, after: Hall) -> Bool {
  every id, was in before.pairs {
    not was.is_held
      or consent.may_release.has(id)
      or (consent.may_remove == id and not after.pairs.has(id))
      or (after.pairs.get(id) is some(now) and now.keeps_hold(was))
  }
}

// No pair is lost, held or not, unless she has agreed to remove it.
pub spec fn keeps_pairs(before: Hall, may_remove: PairId?, after: Hall) -> Bool {
  every id, _ in before.pairs { may_remove == id or after.pairs.has(id) }
}

pub spec fn holds_all_with_work(hall: Hall) -> Bool {
  every _, pair in hall.pairs { pair.is_held == (is_planned(pair.a) or is_planned(pair.b)) }
}

spec fn is_planned(cable: Cable?) -> Bool { cable is some(it) and not it.is_installed }

// Only a line that's drawn through two segments joins them, and only erasing one parts them.
pub spec fn joins_as_drawn(
  before: Map<Tile, Tray>,
  change: Change,
  after: Map<Tile, Tray>,
) -> Bool {
  every one: Tile, other: Tile {
    has_joint(after, one, other) == match change {
      :lay_tray(line, _) => has_joint(before, one, other) or is_step(line, one, other)
      :remove_tray(line) => has_joint(before, one, other) and not (line.has(one) or line.has(other))
      else => has_joint(before, one, other)
    }
  }
}

// The rack is on its new tile, and the other racks, the trays and the settings are as they were.
pub spec fn moves_one_rack(before: Hall, from: Tile, to: Tile, after: Hall) -> Bool {
  after.racks.get(to) == before.racks.get(from)
    and (to == from or not after.racks.has(from))
    and (every place: Tile {
      place == from or place == to or after.racks.get(place) == before.racks.get(place)
    })
    and identical(after, Hall { ..before, racks: after.racks, pairs: after.pairs })
}

// No rack or pair is lost, and each pair joins the same two racks, wherever they stand. No two
// racks of a plan have the same name, so one can't pass for another.
pub spec fn keeps_connections(before: Hall, after: Hall) -> Bool {
  keeps_racks = every _, rack in before.racks {
    any _, each in after.racks { each == rack }
  }

  keeps_racks and every id, was in before.pairs {
    after.pairs.get(id) is some(now)
      and after.racks.get(now.from) == before.racks.get(was.from)
      and after.racks.get(now.to) == before.racks.get(was.to)
      and now.customer == was.customer
      and now.own_gap == was.own_gap
  }
}

// Exactly what a move does to the racks, and to all but the pairs' cables, holds and sheets.
pub spec fn is_move(before: Hall, from: Tile, to: Tile, after: Hall) -> Bool {
  moves_one_rack(before, from, to, after)
    and before.racks.has(from)
    and (to == from or not before.racks.has(to))
    and every id, was in before.pairs {
      after.pairs.get(id) is some(now)
        and now.from == (if was.from == from { to } else { was.from })
        and now.to == (if was.to == from { to } else { was.to })
        and now.customer == was.customer
        and now.own_gap == was.own_gap
    }
}
