// Which printed sheets have to be taken back after a change.
import ./hall { Hall }
import ./pair { Cable, Pair }
import ./sheets { particulars }

// Flags each printed sheet that a change has made wrong.
pub fn flag_outdated(before: Hall, edit after: Hall) {
  claim flags_moved_cables(before, after)
  claim identical(after, Hall { ..old after, pairs: after.pairs })
  claim after.pairs.keys() == (old after).pairs.keys()
  claim every id, was in (old after).pairs {
    after.pairs.get(id) is some(now) and now == Pair { ..was, sheet: now.sheet }
  }

  wrong = Set.of(after.pairs.filter_map((id, now) => {
    was = try before.pairs.get(id)
    if now.sheet is :current and differs(before, was, after, now) { id } else { none }
  }))

  for id, edit pair in after.pairs {
    if wrong.has(id) { pair.sheet = :outdated }
  }
}

fn differs(before: Hall, was: Pair, after: Hall, now: Pair) -> Bool {
  if not (is_same_or_pulled(was.a, now.a) and is_same_or_pulled(was.b, now.b)) { return true }

  // The rest only matters while there's something left to pull.
  now.has_planned_cable() and particulars(before, was) != particulars(after, now)
}

fn is_same_or_pulled(was: Cable?, now: Cable?) -> Bool {
  now == was or (was is some(cable) and now == Cable { ..cable, is_installed: true })
}

// A sheet that's still current has the same routes and lengths, and no cable has been taken out.
pub spec fn flags_moved_cables(before: Hall, after: Hall) -> Bool {
  every id, now in after.pairs {
    if now.sheet is :current and before.pairs.get(id) is some(was) {
      stays(was.a, now.a) and stays(was.b, now.b)
    }
  }
}

spec fn stays(was: Cable?, now: Cable?) -> Bool {
  (some(then), some(laid)) = (was, now) else return was is none and now is none
  laid.route == then.route
    and laid.length == then.length
    and (laid.is_installed or not then.is_installed)
}
