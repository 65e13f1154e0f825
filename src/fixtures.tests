// Short ways to write tiles, cables and halls in tests.
import ./pair { Cable }
import ./tile { Tile }

pub fn at(name: Str) -> Tile { Tile.read(name) else panic("{name} isn't a tile") }

// Every tile on a line whose ends and corners are given, as in "A1 D1 D3".
pub fn line(corners: Str) -> List<Tile> {
  var tiles = List<Tile>()
  for word in corners.words() {
    target = at(word)
    if tiles.is_empty() { tiles.push(target) }
    while tiles.last() is some(last) and last != target {
      tiles.push(Tile {
        column: last.column + (target.column - last.column).sign(),
        row: last.row + (target.row - last.row).sign(),
      })
    }
  }

  tiles
}

pub fn planned(corners: Str) -> Cable { Cable { route: line(corners), length: 10_000 } }
pub fn installed(corners: Str) -> Cable { Cable { ..planned(corners), is_installed: true } }
