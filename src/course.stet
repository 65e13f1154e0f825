// What the searches in fitting and spacing share: the ground that one of a pair's cables can cover.
//
// Both let each cable take its own shortest route, and then settle the clashes one at a time, by
// barring a cable from some segments. That misses nothing, but the choices can multiply, so both
// stop after a set amount of work, and say so. They differ because their clashes do:
// - In fitting, a clash bars one segment, and a way round is usually near. So the barred segments
//   are a short list, a route is found by A*, and the work is counted in segments.
// - In spacing, a clash bars everything near a route, and often leaves no way at all. So they're a
//   set of bits, the search is breadth first, and the work is counted in routes.
import graph { Graph }
import ./hall { Hall }
import ./pair { Pair, Route }
import ./search { Search, drops }
import ./tile { Tile }

// Segments are known by their positions in the Search, and distances are in tiles.
pub data Course {
  search: read Search,
  // The segments that serve each of the pair's racks, and how far each is from its rack.
  starts: Map<Int, Int>,
  ends: Map<Int, Int>,
  // How far each segment is from the second rack. It's none if it's full, or leads nowhere.
  to_go: List<Int?>,
  // How far the cable reaches.
  max_steps: Int,
}

// A route, and its distance from rack to rack.
pub data Walk { segments: List<Int>, steps: Int }

// A cable's shortest walk that stays out of the barred segments.
pub data Choice<Barred> { walk: Walk, barred: Barred }

// What's found has the shorter route first.
pub type Outcome = found(List<Route>) | impossible | gave_up

// The course for a cable of `length`, in the room that `search` has left.
pub fn Course.new(hall: Hall, search: Search, pair: Pair, length: Int) -> Course {
  ends = serving(search, pair.to, pair.from)
  Course {
    search,
    starts: serving(search, pair.from, pair.to),
    ends,
    to_go: distances(search, ends),
    max_steps: hall.max_steps(pair, length),
  }
}

fn serving(search: Search, rack: Tile, other_rack: Tile) -> Map<Int, Int> {
  var found = Map<Int, Int>()
  for segment in drops(rack, other_rack).filter(each => search.has_room([each])) {
    found[search.segments.position(segment) else panic("it has room")] = segment.distance(rack)
  }

  found
}

// `ends` has the nearest first.
fn distances(search: Search, ends: Map<Int, Int>) -> List<Int?> {
  var found = List<Int?>.filled(search.segments.size, none), queue = Deque<(Int, Int)>()
  for segment, steps in ends {
    found[segment] = steps
    queue.push_back((segment, steps))
  }

  while queue.pop_front() is some((segment, steps)) {
    for next in search.joints.successors(segment) {
      if found[next] is not none or search.segments.value_at(next) <= 0 { continue }
      found[next] = steps + 1
      queue.push_back((next, steps + 1))
    }
  }

  found
}

pub fn Course.tile(self, segment: Int) -> Tile { @search.segments.key_at(segment) }

// The outcome of a search that ends with these walks.
pub fn Course.found(self, walks: [Walk]) -> Outcome {
  :found(walks.sorted_by(walk => walk.steps).map(walk => @route_of(walk)))
}

fn Course.route_of(self, walk: Walk) -> Route { walk.segments.map(segment => @tile(segment)) }

pub fn total_steps<Barred>(both: (Choice<Barred>, Choice<Barred>)) -> Int {
  both.0.walk.steps + both.1.walk.steps
}

// Segments that the cable can't get around, or none if it has no route at all. This is much quicker
// than finding routes.
pub fn Course.choke_points(self) -> List<Tile>? {
  so_far = distances(@search, @starts)
  (source, sink) = (@search.segments.size, @search.segments.size + 1)
  in_range = Graph.filled_by(sink + 1, (edit graph, node) => {
    if node == source { graph.add_all(@starts.keys()) }
    if node >= source { return }
    (some(before), some(after)) = (so_far[node], @to_go[node]) else return
    if before + after > @max_steps { return }
    for next in @search.joints.successors(node) { graph.add(next) }
    if @ends.has(node) { graph.add(sink) }
  })

  dominators = in_range.dominators(source)
  var found = List<Tile>(), node = try dominators.immediate_dominator(sink)
  while node != source {
    found.push(@tile(node))
    node = dominators.immediate_dominator(node) else panic("it's on the way from the source")
  }

  found
}
