// Who would suffer if one tray segment were lost.
import ./hall { Hall, PairId }
import ./pair { Impact }
import ./tile { Tile }

// The pairs that the loss would have this impact on.
pub fn pairs_hit(hall: Hall, segment: Tile, impact: Impact) -> List<PairId> {
  claim every id, pair in hall.pairs { result.has(id) == (pair.impact(segment) == impact) }

  hall.pairs.filter_map((id, pair) => if pair.impact(segment) == impact { id } else { none })
}

table heading(impact: Impact) -> Str {
  :loses_service         => "would lose service"
  :loses_service_for_now => "would lose the only installed link"
  :loses_one_link        => "would keep one link"
  :untouched             => "wouldn't notice"
}

pub data Group { impact: Impact, heading: Text, members: List<Text> }

// The pairs that have a cable in the segment, with the worst hit first.
pub fn groups(hall: Hall, segment: Tile) -> List<Group> {
  var found = List<Group>()
  for impact in [Impact.loses_service, Impact.loses_service_for_now, Impact.loses_one_link] {
    ids = pairs_hit(hall, segment, impact)
    if ids.is_empty() { continue }
    found.push(Group {
      impact,
      heading: "{ids.size.with_noun("pair", "pairs")} {heading(impact)}",
      members: ids.map(id => "{id} {hall.pairs[id].customer}"),
    })
  }

  found
}
