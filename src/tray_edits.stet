// Laying, resizing and erasing trays, and what each does to the joints between their segments.
import ./hall { Capacity, Tray, has_joint }
import ./tile { Tile, apart }

pub fn lay(edit trays: Map<Tile, Tray>, tiles: [Tile], capacity: Capacity) {
  claim every one: Tile, other: Tile {
    has_joint(trays, one, other) == (has_joint(old trays, one, other) or is_step(tiles, one, other))
  }

  for at, segment in tiles {
    invariant every one: Tile, other: Tile {
      has_joint(trays, one, other)
        == (has_joint(old trays, one, other) or is_step(tiles[..at], one, other))
    }

    add_segment(edit trays, segment, capacity)
    if at > 0 { join(edit trays, tiles[at - 1], segment) }
  }
}

// A file may have a joint that leads to bare floor, which a new segment there mustn't inherit.
fn add_segment(edit trays: Map<Tile, Tray>, segment: Tile, capacity: Capacity) {
  claim every each: Tile {
    trays.has(each) == (each == segment or (old trays).has(each))
  }

  claim has_same_joints(trays, old trays)

  if trays.has(segment) { return }
  clear_joints_to(edit trays, segment)
  trays[segment] = Tray { capacity }
}

fn join(edit trays: Map<Tile, Tray>, start: Tile, end: Tile) {
  require trays.has(start), trays.has(end)

  claim trays.has(end)
  claim every one: Tile, other: Tile {
    has_joint(trays, one, other)
      == (has_joint(old trays, one, other) or links(start, end, one, other))
  }

  if start.neighbor(:east) == end { trays[start].joins_east = true }
  if start.neighbor(:south) == end { trays[start].joins_south = true }
  if start.neighbor(:west) == end { trays[end].joins_east = true }
  if start.neighbor(:north) == end { trays[end].joins_south = true }
}

pub fn set_capacity(edit trays: Map<Tile, Tray>, tiles: [Tile], capacity: Capacity) {
  claim has_same_joints(trays, old trays)

  for segment in tiles {
    if edit trays.get(segment) is some(tray) { tray.capacity = capacity }
  }
}

pub fn remove(edit trays: Map<Tile, Tray>, tiles: [Tile]) {
  claim every one: Tile, other: Tile {
    has_joint(trays, one, other)
      == (has_joint(old trays, one, other) and not (tiles.has(one) or tiles.has(other)))
  }

  for at, segment in tiles {
    invariant every one: Tile, other: Tile {
      has_joint(trays, one, other)
        == (has_joint(old trays, one, other)
          and not (tiles[..at].has(one) or tiles[..at].has(other)))
    }

    trays.swap_remove(segment)
    clear_joints_to(edit trays, segment)
  }
}

fn clear_joints_to(edit trays: Map<Tile, Tray>, segment: Tile) {
  if segment.neighbor(:west) is some(west) and trays.has(west) { trays[west].joins_east = false }
  if segment.neighbor(:north) is some(north) and trays.has(north) {
    trays[north].joins_south = false
  }
}

spec fn has_same_joints(after: Map<Tile, Tray>, before: Map<Tile, Tray>) -> Bool {
  every one: Tile, other: Tile {
    has_joint(after, one, other) == has_joint(before, one, other)
  }
}

// Whether the line goes straight from either of the two tiles to the other.
pub spec fn is_step(line: [Tile], one: Tile, other: Tile) -> Bool {
  any i in 1..line.size { links(line[i - 1], line[i], one, other) }
}

spec fn links(start: Tile, end: Tile, one: Tile, other: Tile) -> Bool {
  apart(start, end) == 1 and ((start, end) == (one, other) or (start, end) == (other, one))
}
