// Random halls that are small enough for the slow model to try every route.
import random
import ./brute_force { all_ways, floor_size, room_for, steps_between }
import ./fixtures { between, hall_with, uneven_trays }
import ./hall { Hall, PairId }
import ./pair { Cable, Pair, Side }
import ./tile { Tile }

fn any_tile(edit rng: random.Rng) -> Tile {
  Tile { column: rng.below(floor_size), row: rng.below(floor_size) }
}

fn any_tile_near(edit rng: random.Rng, rack: Tile) -> Tile {
  loop {
    near = any_tile(edit rng)
    if steps_between(near, rack) <= 1 { return near }
  }
}

// Two racks, and a few winding trays of small capacities from near one to near the other. Pair 1
// joins the racks, and has no cables.
pub fn any_hall(edit rng: random.Rng) -> Hall {
  from = any_tile(edit rng)
  var to = from
  while to == from { to = any_tile(edit rng) }

  var lines = List<Text>()
  for _ in 0..2 + rng.below(2) {
    (start, end) = (any_tile_near(edit rng, from), any_tile_near(edit rng, to))
    via = any_tile(edit rng)
    bends = (Tile { ..start, row: via.row }, Tile { ..via, row: end.row })
    lines.push("{start} {bends.0} {via} {bends.1} {end}")
  }

  var hall = hall_with("{from} {to}", lines.map(corners => corners[..]))
  for _, edit tray in hall.trays { tray.capacity = 1 + rng.below(3) }
  hall.pairs[1] = Pair { customer: "Acme", from, to }
  hall
}

// Few random halls have separate routes more even than the shortest two, so this varies one that
// has.
pub fn any_uneven_hall(edit rng: random.Rng) -> Hall {
  (start, end) = (any_tile(edit rng), any_tile(edit rng))
  extra = "{start} {Tile { ..start, row: end.row }} {end}"
  var hall = hall_with("B3 F6", uneven_trays + [extra[..]])
  for _, edit tray in hall.trays { tray.capacity = 1 + rng.below(3) }
  hall.trays.swap_remove(any_tile(edit rng))
  hall.pairs[1] = if rng.below(2) == 0 { between("B3", "F6") } else { between("F6", "B3") }
  hall
}

// Racks at B4 and F4, with trays that often offer near and far ways between them. Pair 1 has a gap,
// which is sometimes a whole number of tiles, as the approach is.
pub fn any_hall_with_gap(edit rng: random.Rng) -> Hall {
  var lines: List<Text> = ["B1 B7", "F1 F7"]
  for row in rng.sample([1, 2, 3, 4, 5, 6, 7], 3) { lines.push("B{row} F{row}") }
  (start, end) = (any_tile(edit rng), any_tile(edit rng))
  lines.push("{start} {Tile { ..start, row: end.row }} {end}")
  var hall = hall_with("B4 F4", lines.map(corners => corners[..]))
  for _, edit tray in hall.trays { tray.capacity = 1 + rng.below(3) }
  hall.pairs[1] = between("B4", "F4")
  if rng.below(3) == 0 { hall = any_hall(edit rng) }
  hall.settings.gap = 600 + 300 * rng.below(9)
  hall.settings.approach = 300 * rng.below(6)
  if rng.below(2) == 0 { hall.pairs[1].own_gap = 601 + rng.below(2000) }
  hall
}

// Installs a cable on any route that has room, however long or badly chosen that is.
pub fn install_anywhere(edit rng: random.Rng, edit hall: Hall, id: PairId, side: Side) {
  pair = hall.pairs[id]
  open = hall.trays.keys().filter(segment => {
    own = [pair.a, pair.b].count(cable => cable is some(laid) and laid.route.has(segment))
    room_for(hall, id, segment) > own
  })

  way = rng.choice(
    all_ways(hall, pair).filter(each => each.route.all(segment => open.has(segment)))
  ) else return
  hall.pairs[id].set_cable(side, Cable { route: way.route, length: way.needed, is_installed: true })
}

// Sometimes adds a pair 2 between the same racks, whose installed cables take up room.
pub fn crowd(edit rng: random.Rng, edit hall: Hall) {
  if rng.below(3) > 0 { return }
  hall.pairs[2] = Pair { ..hall.pairs[1], a: none, b: none }
  install_anywhere(edit rng, edit hall, 2, :a)
  install_anywhere(edit rng, edit hall, 2, :b)
}
