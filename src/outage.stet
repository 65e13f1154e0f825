// Who would suffer if one tray segment were lost.
import ./hall { Hall, PairId }
import ./pair { Impact, Pair, is_cut, is_cut_off, is_cut_off_today }
import ./tile { Tile }

// The pairs that the loss would have this impact on.
pub fn pairs_hit(hall: Hall, segment: Tile, impact: Impact) -> List<PairId> {
  claim every id, pair in hall.pairs { result.has(id) == (pair.impact(segment) == impact) }
  claim every id in result { hall.pairs.has(id) }
  claim result.size == hall.pairs.count((_, pair) => pair.impact(segment) == impact)

  hall.pairs.filter_map((id, pair) => if pair.impact(segment) == impact { id } else { none })
}

table fate(impact: Impact) -> Str {
  :loses_service         => "would lose service"
  :loses_service_for_now => "would lose the only installed link"
  :loses_one_link        => "would keep one link"
  :untouched             => "wouldn't notice"
}

pub data Member { id: PairId, customer: Text }

pub Member is Shown {
  fn text(self) -> Text { "{@id} {@customer}" }
}

pub data Group { impact: Impact, members: List<Member> }

pub fn Group.heading(self) -> Text { "{@members.size.with_noun("pair", "pairs")} {fate(@impact)}" }

// The pairs that have a cable in the segment, with the worst hit first.
pub fn groups(hall: Hall, segment: Tile) -> List<Group> {
  // Everyone with a cable in the segment is listed, under what would happen to them.
  claim every id, pair in hall.pairs {
    if is_cut(pair.a, segment) or is_cut(pair.b, segment) {
      any group in result {
        group.impact == pair.impact(segment) and names(group, id, pair)
      }
    }
  }

  // Nobody else is, and nobody is listed twice.
  claim every group in result {
    group.impact is not :untouched and is_exact(group, hall, segment)
  }

  claim every i in 1..result.size { Int(result[i - 1].impact) < Int(result[i].impact) }

  // Whoever would be cut off is told so, and never that they'd keep a link.
  claim every id, pair in hall.pairs {
    if is_cut_off(pair, segment) or is_cut_off_today(pair, segment) {
      any group in result {
        group.impact is not :loses_one_link and names(group, id, pair)
      }
    }
  }

  found = [
    group_hit(hall, segment, :loses_service),
    group_hit(hall, segment, :loses_service_for_now),
    group_hit(hall, segment, :loses_one_link),
  ]
  found.filter(group => not group.members.is_empty())
}

fn group_hit(hall: Hall, segment: Tile, impact: Impact) -> Group {
  claim result.impact == impact and is_exact(result, hall, segment)
  claim every id, pair in hall.pairs {
    if pair.impact(segment) == impact { names(result, id, pair) }
  }

  ids = pairs_hit(hall, segment, impact)
  Group { impact, members: ids.map(id => Member { id, customer: hall.pairs[id].customer }) }
}

// Whether the screen may say that nobody would lose service.
pub fn is_harmless(listed: [Group]) -> Bool { listed.all(group => group.impact is :loses_one_link) }

pub proof fn harmless_means_nobody_is_cut_off(hall: Hall, segment: Tile) {
  claim is_harmless(groups(hall, segment)) == every _, pair in hall.pairs {
    not is_cut_off(pair, segment) and not is_cut_off_today(pair, segment)
  }
}

spec fn names(group: Group, id: PairId, pair: Pair) -> Bool {
  any member in group.members { member.id == id and member.customer == pair.customer }
}

spec fn is_exact(group: Group, hall: Hall, segment: Tile) -> Bool {
  group.members.size == hall.pairs.count((_, pair) => pair.impact(segment) == group.impact)
    and every member in group.members {
      hall.pairs.get(member.id) is some(pair) and pair.impact(segment) == group.impact
    }
}
