// Finds routes through the trays that still have room.
//
// Taking the shortest route first can block the only way for a second, so both are found together,
// as the cheapest flow of two cables. Each segment is an entrance and an exit, with two edges
// between them: a cheap one for the first cable, and a very dear one for the second.
import graph { Graph, Network }
import ./hall { Hall, PairId, can_drop }
import ./pair { Pair, Route, Side }
import ./tile { Direction, Tile }

// Reaching sideways to a rack is as long as a segment, but loses a tie to the tray over the rack.
// A pair reaches four times at most, so the difference never adds up to a segment.
const segment_cost = 8
const reach_cost = 9

// `segments` has the room that's left in each. A segment's position there numbers its nodes, and
// its two edges. The joints' edges come after those. `joints` has them too, between positions.
pub type Search {
  pub readonly segments: Map<Tile, Int>,
  pub readonly joints: Graph,
  edges: List<(Int, Int)>,
}

fn entrance(position: Int) -> Int { 2 * position }
fn exit(position: Int) -> Int { 2 * position + 1 }

// Starts with every tray empty.
pub fn Search.new(hall: Hall) -> Search {
  var segments = Map<Tile, Int>(), edges = List<(Int, Int)>()
  for segment, tray in hall.trays {
    through = (entrance(segments.size), exit(segments.size))
    edges.extend([through, through])
    segments[segment] = tray.capacity
  }

  var joints = Graph.new()
  for position in 0..segments.size {
    segment = segments.key_at(position)
    for direction in Direction.all {
      next = segment.neighbor(direction) else continue
      if hall.are_joined(segment, next) and segments.position(next) is some(next_position) {
        edges.push((exit(position), entrance(next_position)))
        joints.add(next_position)
      }
    }

    joints.end_node()
  }

  Search { segments, joints, edges }
}

// Starts with the room that's left by some of the hall's cables.
pub fn Search.around(hall: Hall, takes_room: fn(PairId, Pair, Side) -> Bool) -> Search {
  var search = Search.new(hall)
  for id, pair in hall.pairs {
    for side in Side.all {
      if takes_room(id, pair, side) and pair.cable(side) is some(cable) {
        search.occupy(cable.route)
      }
    }
  }

  search
}

pub fn Search.has_room(self, route: Route) -> Bool {
  route.all(segment => @segments.get(segment) is some(room) and room > 0)
}

pub fn Search.occupy(edit self, route: [Tile]) {
  for segment in route { @segments[segment] -= 1 }
}

// A segment that comes twice, as in a route from a file that doubles back, needs room for each
// pass.
pub fn Search.occupy_if_room(edit self, route: [Tile]) -> Bool {
  @occupy(route)
  fits = route.all(segment => @segments[segment] >= 0)
  if not fits { @vacate(route) }
  fits
}

pub fn Search.vacate(edit self, route: [Tile]) {
  for segment in route { @segments[segment] += 1 }
}

// Visits the position of each segment whose squared distance from `middle` is less than `square`.
pub fn Search.for_each_near(self, middle: Tile, square: Int, visit: fn(Int)) {
  radius = max(square - 1, 0).isqrt()

  // The box around the circle is two radii each way. If it has more tiles than the hall has
  // segments, it's quicker to try each segment than to look up each tile.
  tiles_in_box = 4 * square
  if tiles_in_box > @segments.size {
    for position in 0..@segments.size {
      if @segments.key_at(position).squared_distance(middle) < square { visit(position) }
    }

    return
  }

  for row in max(middle.row - radius, 0)..min(middle.row + radius + 1, tile.row_count) {
    for column in max(middle.column - radius, 0)..min(
      middle.column + radius + 1,
      tile.column_count,
    ) {
      near = Tile { column, row }
      if near.squared_distance(middle) < square and @segments.position(near) is some(position) {
        visit(position)
      }
    }
  }
}

// Two routes that share as few segments as they can, and are then as short in total as they can be.
// There are fewer if the trays don't have room for two.
pub fn Search.two_routes(self, pair: Pair) -> List<Route> { @routes(pair, 2, []) }

// The shortest of the routes that share as few segments as they can with `avoiding`.
pub fn Search.one_route(self, pair: Pair, avoiding: [Tile] = []) -> Route? {
  @routes(pair, 1, avoiding).first()
}

fn Search.routes(self, pair: Pair, count: Int, avoiding: [Tile]) -> List<Route> {
  source = 2 * @segments.size
  sink = source + 1

  // Sharing one segment costs more than any two routes that share nothing.
  sharing_cost = u32(2 * (@segments.size * segment_cost + 2 * reach_cost) + segment_cost)
  var edges = copy @edges
  var capacities = List.filled(edges.size, u32(2)), costs = List.filled(edges.size, u32(0))
  for position in 0..@segments.size {
    room = @segments.value_at(position)
    (first, second) = (2 * position, 2 * position + 1)
    (capacities[first], costs[first]) = (if room >= 1 { 1 } else { 0 }, segment_cost)
    (capacities[second], costs[second]) = (if room >= 2 { 1 } else { 0 }, sharing_cost)
  }

  for segment in avoiding {
    costs[2 * (@segments.position(segment) else panic("a route lies in trays"))] = sharing_cost
  }

  for (rack, other_rack) in [(pair.from, pair.to), (pair.to, pair.from)] {
    for segment in drops(rack, other_rack) {
      position = @segments.position(segment) else continue
      edges.push(
        if rack == pair.from { (source, entrance(position)) } else { (exit(position), sink) }
      )
      capacities.push(2)
      costs.push(if segment == rack { 0 } else { reach_cost })
    }
  }

  network = Network.from_edges(sink + 1, edges) else panic("every edge joins two of the nodes")
  var flow = network.min_cost_flow(source, sink, capacities, costs, count)
  var found = List<Route>()
  for _ in 0..flow.total {
    found.push(@follow(network, edit flow.edge_flows, source, sink))
  }

  found
}

// The tiles from which a tray could drop a cable to this rack.
pub fn drops(rack: Tile, other_rack: Tile) -> List<Tile> {
  nearby = [rack] + Direction.all.filter_map(direction => rack.neighbor(direction))
  nearby.filter(segment => can_drop(segment, rack, other_rack))
}

// Takes one cable's path out of the flow.
fn Search.follow(self, network: Network, edit flows: List<u32>, source: Int, sink: Int) -> Route {
  var route = List<Tile>(), node = source
  loop {
    edges = network.out_edges(node)
    taken = edges.find_where(edge => flows[edge] > 0) else panic("what flows in flows out")
    flows[edges[taken]] -= 1
    node = network.successors(node)[taken]
    if node == sink { return route }
    if node == entrance(node / 2) { route.push(@segments.key_at(node / 2)) }
  }
}
