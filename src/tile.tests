expect "{corner}" == "A1"
expect "{Tile { column: 26, row: 11 }}" == "AA12"
expect "{Tile { column: 701, row: 998 }}" == "ZZ999"

test "a tile's name reads back" (tile: Tile) { expect Tile.read("{tile}") == tile }

test "other text isn't a tile" {
  expect Tile.read(each("", "A", "12", "a1", "A0", "A1000", "AAA1", "A-1", "A1 ", "Aé")) is none
}

test "nothing lies beyond the edge of the floor" {
  expect corner.neighbor(:north) is none and corner.neighbor(:west) is none
  expect corner.neighbor(:east) == Tile.read("B1") and corner.neighbor(:south) == Tile.read("A2")
  expect Tile { column: 701, row: 998 }.neighbor(each(Direction.east, Direction.south)) is none
}
