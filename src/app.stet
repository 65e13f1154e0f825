// The state of the interface, and what the user can do to it.
import ./tile { Direction, Tile }

pub data App {
  cursor: Tile = tile.corner,
  // The tile at the top left of the map.
  origin: Tile = tile.corner,
}

// The cursor stops at the edge of the floor.
pub fn App.move(edit self, direction: Direction, steps: Size) {
  for _ in 0..steps { @cursor = @cursor.neighbor(direction) else break }
}
