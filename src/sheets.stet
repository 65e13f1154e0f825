// The pull sheets: a cover with the pairs to pull and the cables to fetch, and then a page for each
// of those pairs. They're plain text, with a form feed between pages.
import time
import unicode
import unicode/wrapping
import ./clearance
import ./hall { Hall, Measure, PairId, Settings, pair_numbers }
import ./pair { Cable, Pair, Route, Side }
import ./plan { Plan }
import ./tile { Direction, Tile }
import ./units { meters }

const page_width = 80.0

pub fn all(plan: Plan, hall_name: Str, now: Moment) -> Text {
  hall = plan.hall
  clock = time.time_of_day(now)
  stamp = "Hall {hall_name}, printed {time.date(now)} {clock.hour.zero_pad(2)}:{clock.minute.zero_pad(2)} UTC"
  to_pull = hall.pairs.keys().filter(id => hall.pairs[id].has_planned_cable())
  var pages: List<Text> = [cover(hall, to_pull, stamp)]
  for id in to_pull {
    pages.push("{for_pair(plan, id)}\n{stamp}\nThis replaces any earlier sheet for pair {id}.\n")
  }

  pages.join("\x0c")
}

fn cover(hall: Hall, to_pull: [PairId], stamp: Str) -> Text {
  var counts = Map<Int, Int>(), unrouted = ""
  for id, pair in hall.pairs {
    for side in Side.all {
      match pair.cable(side) {
        none => unrouted.add("  {id}{side.letter}  {pair.customer}\n")
        some(cable) => if not cable.is_installed { counts.increment(cable.length) }
      }
    }
  }

  var rows: List<List<Text>> = [["Length", "Count"]]
  for length in counts.keys().sorted() { rows.push(["{meters(length)} m", "{counts[length]}"]) }
  var page = "CABLES TO PULL\n{stamp}\n\n"
  page.add("This print replaces all earlier sheets.\n{what_to_pull(to_pull)}\n\n")
  page.add(unicode.format_table(rows, [:right, :right]))
  if not unrouted.is_empty() {
    page.add(
      "\nThese have no route. Don't pull them, even if an earlier sheet says to.\n{unrouted}"
    )
  }

  page
}

// The plan forgets a pair that's removed, so its old sheet is canceled by leaving it off this list.
fn what_to_pull(ids: [PairId]) -> Text {
  if ids.is_empty() { return "There's nothing to pull. Don't pull any pair." }
  list = "It has {if ids.size == 1 { "a sheet" } else { "sheets" }} for {pair_numbers(ids)}."
  lines = wrapping.at_spaces(list, page_width, word => F64(word.size))
  "{lines.join("\n")}\nDon't pull any other pair."
}

pub fn for_pair(plan: Plan, id: PairId) -> Text {
  hall = plan.hall
  pair = hall.pairs[id]
  var page = "PULL SHEET: pair {id}, {pair.customer}\n"
  page.add("From {rack_at(hall, pair.from)} to {rack_at(hall, pair.to)}\n")
  page.add("{verdict(pair, hall.settings)}\n{promise(pair, hall.settings)}")
  for side in Side.all {
    page.add("\nCable {id}{side.letter}: ")
    match pair.cable(side) {
      none => page.add("no route\n")
      some(cable) => page.add(instructions(hall, pair, cable))
    }
  }

  page
}

fn rack_at(hall: Hall, place: Tile) -> Text { "rack {hall.racks[place].name} at {place}" }

fn verdict(pair: Pair, settings: Settings) -> Text {
  match pair.status(settings) {
    :protected => "Protected: the two routes share no tray segment. Follow them exactly."
    :too_close => "NOT PROTECTED: the two routes are closer than the gap."
    :exposed => "NOT PROTECTED: both cables run through {stretches(pair.shared_segments())}."
    :one_cable => "NOT PROTECTED: only one cable has a route."
    :no_cables => "NOT PROTECTED: neither cable has a route."
  }
}

// This is empty for a pair with no gap.
fn promise(pair: Pair, settings: Settings) -> Text {
  gap = pair.gap(settings)
  if gap == 0 { return "" }
  "Gap: {meters(gap)} m, outside an approach of {meters(settings.approach)} m to either rack\n"
    + "Clearance: {clearance.text(clearance.of(pair, settings))}\n"
}

fn stretches(segments: [Tile]) -> Text {
  if segments is [only] { return "{only}" }
  "{segments.size} segments, from {segments[0]} to {segments[segments.size - 1]}"
}

fn instructions(hall: Hall, pair: Pair, cable: Cable) -> Text {
  measure = hall.measure(pair, cable.route)
  tile_size = hall.settings.tile_size
  (first, last) = (cable.route[0], cable.route[cable.route.size - 1])
  var steps: List<(Text, Int)> = [("Up from {rack_at(hall, pair.from)}", measure.rise)]
  if first != pair.from { steps.push(("Across to the tray at {first}", tile_size)) }
  for leg in legs(cable.route) {
    steps.push(
      (
        "Along the tray {leg.direction.name}, from {leg.from} to {leg.to}",
        leg.from.distance(leg.to) * tile_size,
      )
    )
  }

  if last != pair.to { steps.push(("Across from the tray at {last}", tile_size)) }
  steps.push(("Down to {rack_at(hall, pair.to)}", measure.drop))
  steps.push(("Slack, half at each end", measure.slack))
  steps.push(("Needed", measure.total()))

  rows: List<List<Text>> =
    steps.map(((step, length)) => ["  {step}", "{units.meters_in_full(length)} m"])
  table_text = unicode.format_table(rows, [:left, :right])
  if cable.is_installed {
    return "{meters(cable.length)} m, ALREADY INSTALLED. Leave it.\n{table_text}"
  }

  "pull a {meters(cable.length)} m cable\n{table_text}  Pulled by ______________  on __________\n"
}

// A straight stretch of a route.
data Leg { direction: Direction, from: Tile, to: Tile }

fn legs(route: Route) -> List<Leg> {
  var found = List<Leg>()
  for i in 1..route.size {
    (from, to) = (route[i - 1], route[i])
    direction = Direction.all.first_where(way => from.neighbor(way) == to)
      else panic("a plan's routes skip no tile")
    if edit found.last() is some(leg) and leg.direction == direction {
      leg.to = to
    } else {
      found.push(Leg { direction, from, to })
    }
  }

  found
}

// What a sheet says besides its cables' routes and stock lengths.
pub data Particulars { customer: Text, racks: List<Text>, promise: Text, measures: List<Measure> }

pub fn particulars(hall: Hall, pair: Pair) -> Particulars {
  Particulars {
    customer: pair.customer,
    racks: [rack_at(hall, pair.from), rack_at(hall, pair.to)],
    promise: promise(pair, hall.settings),
    measures: Side.all.filter_map(side => hall.measure(pair, (try pair.cable(side)).route)),
  }
}
