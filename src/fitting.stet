// Finds two routes that are each within a length, for when one of the shortest two isn't.
//
// A flow can only limit the two routes' total. So here each cable takes its own shortest route, and
// wherever they clash, first one and then the other is barred from that segment. That misses
// nothing, but the choices can multiply, so it stops after a set amount of work, and says so.
import graph { Graph }
import ./hall { Hall }
import ./pair { Pair, Route }
import ./search { Search, drops }
import ./tile { Tile }

// How many segments one search may visit. An unprotected pair is tried again after every change.
const usual_effort = 20_000

pub type Goal =
  | separate
  // The routes may share a segment that has room for both.
  | any_two

// The shorter route is first.
pub type Outcome = found(Route, Route) | impossible | gave_up

// Segments are known by their positions in the Search.
pub data Walk { segments: List<Int>, steps: Int }
data Choice { walk: Walk, barred: List<Int> = [] }

// `starts` and `ends` say how far each of a rack's trays is from it, and `to_go` how far any
// segment is from the pair's second rack. All are in tiles.
type Finder {
  search: read Search,
  starts: Map<Int, Int>,
  ends: Map<Int, Int>,
  to_go: List<Int?>,
  max_steps: Int,
  effort: Int,
}

// The two routes that are shortest in total, of those that a cable of `length` reaches along. If
// the effort runs out after it has found two, they may not be the shortest.
pub fn routes(
  hall: Hall,
  search: Search,
  pair: Pair,
  length: Int,
  goal: Goal,
  effort: Int = usual_effort,
) -> Outcome {
  ends = reaches(search, pair.to, pair.from)
  var finder = Finder {
    search,
    starts: reaches(search, pair.from, pair.to),
    ends,
    to_go: distances(search, ends),
    max_steps: hall.max_steps(pair, length),
    effort,
  }

  shortest = Choice { walk: finder.shortest([]) else return :impossible }
  var open: List<(Choice, Choice)> = [(shortest, shortest)], best: (Choice, Choice)? = none
  while finder.effort > 0 and open.pop() is some(both) {
    if best is some(so_far) and total(both) >= total(so_far) { continue }
    segment = clash(search, both.0.walk, both.1.walk, goal) else {
      best = both
      continue
    }

    var next = List<(Choice, Choice)>()
    if finder.bar(both.0, segment) is some(moved) { next.push((moved, both.1)) }
    if both.0 != both.1 and finder.bar(both.1, segment) is some(moved) {
      next.push((both.0, moved))
    }

    open.append(next.sorted_by(each => -total(each)))
  }

  (a, b) = best else return if open.is_empty() { :impossible } else { :gave_up }
  walks = [a.walk, b.walk].sorted_by(walk => walk.steps)
  :found(route_of(search, walks[0]), route_of(search, walks[1]))
}

// Segments that no cable of `length` can get around, or none if it has no route at all. This is
// much quicker than finding routes.
pub fn choke_points(hall: Hall, search: Search, pair: Pair, length: Int) -> List<Tile>? {
  (starts, ends) = (reaches(search, pair.from, pair.to), reaches(search, pair.to, pair.from))
  (so_far, to_go) = (distances(search, starts), distances(search, ends))
  max_steps = hall.max_steps(pair, length)
  (source, sink) = (search.segments.size, search.segments.size + 1)
  in_range = Graph.filled_by(sink + 1, (edit graph, node) => {
    if node == source { graph.add_all(starts.keys()) }
    if node >= source { return }
    (some(before), some(after)) = (so_far[node], to_go[node]) else return
    if before + after > max_steps { return }
    for next in search.joints.successors(node) { graph.add(next) }
    if ends.has(node) { graph.add(sink) }
  })

  dominators = in_range.dominators(source)
  var found = List<Tile>(), node = try dominators.immediate_dominator(sink)
  while node != source {
    found.push(search.segments.key_at(node))
    node = dominators.immediate_dominator(node) else panic("it's on the way from the source")
  }

  found
}

fn total(both: (Choice, Choice)) -> Int { both.0.walk.steps + both.1.walk.steps }

pub fn route_of(search: Search, walk: Walk) -> Route {
  walk.segments.map(position => search.segments.key_at(position))
}

pub fn reaches(search: Search, rack: Tile, other_rack: Tile) -> Map<Int, Int> {
  var found = Map<Int, Int>()
  for segment in drops(rack, other_rack).filter(each => search.has_room([each])) {
    found[search.segments.position(segment) else panic("it has room")] = segment.distance(rack)
  }

  found
}

// `ends` has the nearest first. A segment that's full, or leads nowhere, has no distance.
pub fn distances(search: Search, ends: Map<Int, Int>) -> List<Int?> {
  var found = List<Int?>.filled(search.segments.size, none), queue = Deque<(Int, Int)>()
  for segment, steps in ends {
    found[segment] = steps
    queue.push_back((segment, steps))
  }

  while queue.pop_front() is some((segment, steps)) {
    for next in search.joints.successors(segment) {
      if found[next] is not none or search.segments.value_at(next) <= 0 { continue }
      found[next] = steps + 1
      queue.push_back((next, steps + 1))
    }
  }

  found
}

// The choices are fewest near the racks, so a clash there is settled first.
fn clash(search: Search, a: Walk, b: Walk, goal: Goal) -> Int? {
  under_b = Set.of(b.segments)
  clashes = a.segments.filter(segment => {
    under_b.has(segment) and (goal is :separate or search.segments.value_at(segment) < 2)
  })

  (first, last) = (try clashes.first(), try clashes.last())
  is_first_nearer = (try a.segments.find(first)) + (try a.segments.find(last)) < a.segments.size
  if is_first_nearer { first } else { last }
}

fn Finder.bar(edit self, choice: Choice, segment: Int) -> Choice? {
  barred = choice.barred + [segment]
  Choice { walk: try @shortest(barred), barred }
}

data Step { segment: Int, before: Int?, steps: Int, to_go: Int }

fn is_more_promising(one: Step, other: Step) -> Bool {
  (one.steps + one.to_go, one.to_go) < (other.steps + other.to_go, other.to_go)
}

// This is A*, so it visits little more than the route that it returns.
fn Finder.shortest(edit self, barred: [Int]) -> Walk? {
  var open = Heap<Step>(), came_from = Map<Int, Int?>()
  for segment in barred { came_from[segment] = none }
  for segment, steps in @starts { @offer(edit open, segment, none, steps) }
  while open.pop(is_more_promising) is some(step) {
    if came_from.has(step.segment) { continue }
    came_from[step.segment] = step.before
    @effort -= 1
    if @ends.has(step.segment) {
      var segments: List<Int> = [step.segment]
      while came_from[segments[segments.size - 1]] is some(before) { segments.push(before) }
      return Walk { segments: segments.reversed(), steps: step.steps + step.to_go }
    }

    for next in @search.joints.successors(step.segment) {
      if step.before != Int(next) { @offer(edit open, next, step.segment, step.steps + 1) }
    }
  }

  none
}

fn Finder.offer(self, edit open: Heap<Step>, segment: Int, before: Int?, steps: Int) {
  to_go = @to_go[segment] else return
  if steps + to_go <= @max_steps {
    open.push(Step { segment, before, steps, to_go }, is_more_promising)
  }
}
