// Short ways to write tiles, cables and halls in tests.
import ./hall { Capacity, Hall, Rack, Settings, Tray }
import ./pair { Cable, Pair }
import ./tile { Tile }

pub const no_gap = Settings {}

// Two separate ways between racks at A2 and E2. They need 6.2 m and 7.4 m of cable.
pub const north = "A1 E1"
pub const south = "A3 A4 E4 E3"

pub fn at(name: Str) -> Tile { Tile.read(name) else panic("{name} isn't a tile") }

// Every tile on a line whose ends and corners are given, as in "A1 D1 D3".
pub fn line(corners: Str) -> List<Tile> {
  var tiles = List<Tile>()
  for word in corners.words() {
    target = at(word)
    if tiles.is_empty() { tiles.push(target) }
    while tiles.last() is some(last) and last != target {
      tiles.push(Tile {
        column: last.column + (target.column - last.column).sign(),
        row: last.row + (target.row - last.row).sign(),
      })
    }
  }

  tiles
}

pub fn planned(corners: Str) -> Cable { Cable { route: line(corners), length: 10_000 } }
pub fn installed(corners: Str) -> Cable { Cable { ..planned(corners), is_installed: true } }

// A hall with a rack on each of the tiles in `racks`, and a tray along each of `lines`.
pub fn hall_with(racks: Str, lines: [Str], capacity: Capacity = 9) -> Hall {
  var hall = Hall {}
  for name in racks.words() { hall.racks[at(name)] = Rack { name, panel_height: 2000 } }
  for corners in lines {
    tiles = line(corners)
    for segment in tiles { _ = hall.trays.get_or_insert(segment, Tray { capacity }) }
    for i in 1..tiles.size {
      (before, here) = (tiles[i - 1], tiles[i])
      edit tray =
        hall.trays[if before.column + before.row < here.column + here.row { before } else { here }]
      if before.row == here.row { tray.joins_east = true } else { tray.joins_south = true }
    }
  }

  hall
}

// The hall with these pairs, numbered from 1.
pub fn carrying(take hall: Hall, pairs: [Pair]) -> Hall {
  for i, pair in pairs { hall.pairs[i + 1] = pair }
  hall
}

pub fn between(from: Str, to: Str, a: Cable? = none, b: Cable? = none) -> Pair {
  Pair { customer: "Acme", from: at(from), to: at(to), a, b }
}

// Between racks at B3 and F6, the two shortest separate routes need 6.8 m and 9.2 m. Another two
// need 8 m each.
pub const uneven_trays: [Str] = ["A3 A7 F7", "C3 G3 G5 F5", "A6 E6 E3"]
