// Finds separate routes that keep a pair's gap.
//
// This settles clashes, as course.stet describes. Either the first cable stays out of the segment
// where they clash, or it runs there, and the second stays out of everything near. To have
// something to show if the effort runs out, it also tries each route that it comes across with the
// best companion for it.
import bitset { BitSet }
import ./clearance
import ./course { Choice, Course, Outcome, Walk, total_steps }
import ./hall { Hall, Settings }
import ./pair { Pair, Route }
import ./search { Search }
import ./tile { Tile }

// Separate routes are always a tile apart, so it takes no search to keep a gap of that or less.
pub fn is_needed(pair: Pair, settings: Settings) -> Bool { pair.gap(settings) > settings.tile_size }

// How many single routes one search may look for. An unprotected pair is tried again after every
// change, and in a large hall there are more such pairs, and each route takes longer to find.
fn usual_effort(search: Search) -> Int {
  size = max(search.segments.size, 1)
  max(1_000_000_000 / size / size, 100)
}

type Both = (Choice<BitSet>, Choice<BitSet>)

// `least_square` is as in clearance.
type Finder {
  course: Course,
  pair: read Pair,
  settings: read Settings,
  least_square: Int,
  effort: Int,
  best: (Walk, Walk)? = none,
}

// Routes for the sides that have no cable: the shortest in total, of those that a cable of `length`
// reaches along. If the effort runs out after it has found some, they may not be the shortest.
pub fn missing_routes(
  hall: Hall,
  search: Search,
  pair: Pair,
  length: Int,
  effort: Int? = none,
) -> Outcome {
  require pair.a is none or pair.b is none

  var finder = Finder {
    course: Course(hall, search, pair, length),
    pair,
    settings: hall.settings,
    least_square: clearance.least_square(pair, hall.settings),
    effort: effort else usual_effort(search),
  }

  if (pair.a else pair.b) is some(fixed) {
    finder.route_beside(fixed.route)
  } else {
    finder.two_routes()
  }
}

fn Finder.route_beside(edit self, fixed: Route) -> Outcome {
  segments =
    fixed.map(segment => @course.search.segments.position(segment) else panic("it lies in trays"))
  walk = @shortest(@with_all_near(BitSet.new(), segments), beside: 0) else return :impossible
  @course.found([walk])
}

fn Finder.two_routes(edit self) -> Outcome {
  shortest = @choose(BitSet.new(), beside: 0) else return :impossible
  var open = Heap<Both>()
  open.push((shortest, shortest), is_shorter)
  @try_with_companion(shortest.walk, BitSet.new())
  while @effort > 0 and open.pop(is_shorter) is some((a, b)) {
    if not @would_be_best(a.walk, b.walk) { break }
    at = @clash(a.walk, b.walk) else {
      @best = (a.walk, b.walk)
      break
    }

    var barred = copy a.barred
    barred.add(a.walk.segments[at])
    if @choose(barred, beside: b.walk.steps) is some(moved) {
      @try_with_companion(moved.walk, b.barred)
      open.push((moved, b), is_shorter)
    }

    // While the two are alike, it doesn't matter which one stays out.
    if a == b { continue }
    near = @with_all_near(b.barred, @stretch(a.walk, at))
    if @choose(near, beside: a.walk.steps) is some(moved) {
      @try_with_companion(moved.walk, a.barred)
      open.push((a, moved), is_shorter)
    }
  }

  (a, b) = @best else return if open.is_empty() { :impossible } else { :gave_up }
  @course.found([a, b])
}

fn is_shorter(one: Both, other: Both) -> Bool { total_steps(one) < total_steps(other) }

fn Finder.would_be_best(self, a: Walk, b: Walk) -> Bool { b.steps <= @limit(beside: a.steps) }

// The most steps that a cable may take, if it's to beat the best so far with one of `beside` steps.
fn Finder.limit(self, beside: Int) -> Int {
  (a, b) = @best else return @course.max_steps
  min(@course.max_steps, a.steps + b.steps - beside - 1)
}

fn Finder.try_with_companion(edit self, walk: Walk, barred: BitSet) {
  if @shortest(@with_all_near(barred, walk.segments), beside: walk.steps) is some(companion) {
    @best = (walk, companion)
  }
}

fn Finder.is_counted(self, place: Tile) -> Bool { clearance.is_counted(@pair, @settings, place) }

// Where along `a` it shares a segment with `b`, or comes too close. The choices are fewest near the
// racks, so a clash there is settled first.
fn Finder.clash(self, a: Walk, b: Walk) -> Int? {
  near_b = @with_all_near(BitSet.new(), b.segments)
  first = try a.segments.find_where(segment => near_b.has(segment))
  last = try a.segments.find_last_where(segment => near_b.has(segment))
  if first + last < a.segments.size { first } else { last }
}

// The part of a walk that any route has to follow, if it runs through the segment at `at`.
fn Finder.stretch(self, walk: Walk, at: Int) -> [Int] {
  var first = at, last = at
  while @only_leads_on(walk.segments[first]) { first -= 1 }
  while @only_leads_on(walk.segments[last]) { last += 1 }
  walk.segments[first..last + 1]
}

fn Finder.only_leads_on(self, segment: Int) -> Bool {
  @course.search.joints.successors(segment).size == 2
    and not (@course.starts.has(segment) or @course.ends.has(segment))
}

// Adds the segments that a cable can't use while the other one runs through `segments`.
fn Finder.with_all_near(self, take barred: BitSet, segments: [Int]) -> BitSet {
  for segment in segments {
    barred.add(segment)
    here = @course.tile(segment)
    if not @is_counted(here) { continue }
    @course.search.for_each_near(here, @least_square, near => {
      if not barred.has(near) and @is_counted(@course.tile(near)) { barred.add(near) }
    })
  }

  barred
}

fn Finder.choose(edit self, take barred: BitSet, beside: Int) -> Choice<BitSet>? {
  Choice { walk: try @shortest(barred, beside), barred }
}

// This searches breadth first, since it often has to find out that there's no way at all.
fn Finder.shortest(edit self, barred: BitSet, beside: Int) -> Walk? {
  @effort -= 1
  var came_from = List.filled(@course.search.segments.size, -1), queue = List<(Int, Int)>()
  limit = @limit(beside)
  for segment, steps in @course.starts {
    if barred.has(segment) { continue }
    came_from[segment] = segment
    queue.push((segment, steps))
  }

  var at = 0
  while queue.get(at) is some((segment, steps)) {
    at += 1
    to_go = @course.to_go[segment] else continue
    if steps + to_go > limit { continue }

    // An end is never more than a tile from its rack, so the first test saves most lookups.
    if to_go <= 1 and @course.ends.has(segment) {
      var segments: List<Int> = [segment], last = segment
      while came_from[last] != last {
        last = came_from[last]
        segments.push(last)
      }

      return Walk { segments: segments.reversed(), steps: steps + to_go }
    }

    for next in @course.search.joints.successors(segment) {
      if came_from[next] >= 0 or barred.has(next) { continue }
      came_from[next] = segment
      queue.push((next, steps + 1))
    }
  }

  none
}
