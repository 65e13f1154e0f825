// The pairs that aren't protected wait for room, in the order that they were added.
import ./draft { Draft }
import ./hall { Hall, PairId }
import ./search { Search }

// A new gap can move most of a large hall's pairs, and each move may start the queue again. So
// after this many searches that fail, a pair that stays too close rests until the others have
// moved.
const usual_spare_searches = 2000

pub type Queue { waiting: Set<PairId>, spare_searches: Int, resting: Set<PairId> = Set() }

// `roomiest` has all the room that could ever come free.
pub fn Queue.new(
  hall: Hall,
  roomiest: Search,
  drafts: Map<PairId, Draft>,
  spare_searches: Int = usual_spare_searches,
) -> Queue {
  waiting = Set.of(drafts.keys().filter(id => drafts[id].may_improve(hall, roomiest)))
  Queue { waiting, spare_searches }
}

// Moves the waiting pairs until none can do better. Each move improves a pair, so this ends.
pub fn Queue.serve(edit self, hall: Hall, edit search: Search, edit drafts: Map<PairId, Draft>) {
  var has_moved = false  // since the resting pairs were last woken
  loop {
    if @serve_from_front(hall, edit search, edit drafts) {
      has_moved = true
    } else if has_moved and not @resting.is_empty() {
      @resting.clear()
      has_moved = false
    } else {
      return
    }
  }
}

// Gives each waiting pair a turn, and returns whether any moved. It stops early if one leaves room
// that was scarce, so that the first in the queue is offered that.
fn Queue.serve_from_front(
  edit self,
  hall: Hall,
  edit search: Search,
  edit drafts: Map<PairId, Draft>,
) -> Bool {
  var has_moved = false
  for id, edit draft in drafts {
    if not @waiting.has(id) or @resting.has(id) { continue }
    tight = draft.tight_spots(search)
    if draft.improve(hall, edit search) {
      has_moved = true
      if draft.pair.status(hall.settings) is :protected { @waiting.swap_remove(id) }
      if tight.any(((segment, room)) => search.segments[segment] > room) { break }
    } else if draft.pair.status(hall.settings) is :too_close {
      if @spare_searches > 0 { @spare_searches -= 1 } else { @resting.add(id) }
    }
  }

  has_moved
}
