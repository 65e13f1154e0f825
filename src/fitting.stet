// Finds two routes that are each within a length, for when one of the shortest two isn't.
//
// A flow can only limit the two routes' total, so this settles clashes, as course.stet describes.
// Wherever the cables clash, first one and then the other is barred from that segment.
import ./course { Choice, Course, Outcome, Walk, total_steps }
import ./hall { Hall }
import ./pair { Pair }
import ./search { Search }

// How many segments one search may visit. An unprotected pair is tried again after every change.
const usual_effort = 20_000

pub type Goal =
  | separate
  // The routes may share a segment that has room for both.
  | any_two

type Both = (Choice<List<Int>>, Choice<List<Int>>)

// The two routes that are shortest in total, of those that a cable of `length` reaches along. If
// the effort runs out after it has found two, they may not be the shortest.
pub fn routes(
  hall: Hall,
  search: Search,
  pair: Pair,
  length: Int,
  goal: Goal,
  effort: Int = usual_effort,
) -> Outcome {
  course = Course(hall, search, pair, length)
  var effort_left = effort
  shortest = choose(course, [], edit effort_left) else return :impossible
  var open: List<Both> = [(shortest, shortest)], best: Both? = none
  while effort_left > 0 and open.pop() is some(both) {
    if best is some(so_far) and total_steps(both) >= total_steps(so_far) { continue }
    segment = clash(search, both.0.walk, both.1.walk, goal) else {
      best = both
      continue
    }

    (a, b) = both
    var next = List<Both>()
    if choose(course, a.barred + [segment], edit effort_left) is some(moved) {
      next.push((moved, b))
    }

    if a != b and choose(course, b.barred + [segment], edit effort_left) is some(moved) {
      next.push((a, moved))
    }

    open.append(next.sorted_by(each => -total_steps(each)))
  }

  (a, b) = best else return if open.is_empty() { :impossible } else { :gave_up }
  course.found([a.walk, b.walk])
}

// The choices are fewest near the racks, so a clash there is settled first.
fn clash(search: Search, a: Walk, b: Walk, goal: Goal) -> Int? {
  under_b = Set.of(b.segments)
  clashes = a.segments.filter(segment => {
    under_b.has(segment) and (goal is :separate or search.segments.value_at(segment) < 2)
  })

  (first, last) = (try clashes.first(), try clashes.last())
  is_first_nearer = (try a.segments.find(first)) + (try a.segments.find(last)) < a.segments.size
  if is_first_nearer { first } else { last }
}

fn choose(course: Course, take barred: List<Int>, edit effort: Int) -> Choice<List<Int>>? {
  Choice { walk: try shortest_walk(course, barred, edit effort), barred }
}

data Step { segment: Int, before: Int?, steps: Int, to_go: Int }

fn is_more_promising(one: Step, other: Step) -> Bool {
  (one.steps + one.to_go, one.to_go) < (other.steps + other.to_go, other.to_go)
}

// This is A*, so it visits little more than the route that it returns.
fn shortest_walk(course: Course, barred: [Int], edit effort: Int) -> Walk? {
  var open = Heap<Step>(), came_from = Map<Int, Int?>()
  for segment in barred { came_from[segment] = none }
  for segment, steps in course.starts { offer(course, edit open, segment, none, steps) }
  while open.pop(is_more_promising) is some(step) {
    if came_from.has(step.segment) { continue }
    came_from[step.segment] = step.before
    effort -= 1
    if course.ends.has(step.segment) {
      var segments: List<Int> = [step.segment]
      while came_from[segments[segments.size - 1]] is some(before) { segments.push(before) }
      return Walk { segments: segments.reversed(), steps: step.steps + step.to_go }
    }

    for next in course.search.joints.successors(step.segment) {
      if step.before != Int(next) { offer(course, edit open, next, step.segment, step.steps + 1) }
    }
  }

  none
}

fn offer(course: Course, edit open: Heap<Step>, segment: Int, before: Int?, steps: Int) {
  to_go = course.to_go[segment] else return
  if steps + to_go <= course.max_steps {
    open.push(Step { segment, before, steps, to_go }, is_more_promising)
  }
}
