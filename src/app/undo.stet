// Taking back a change.
part of app

const max_undo_steps = 100

// `plan` is the plan as it was before the change that `summary` tells of.
pub data UndoStep { plan: Frozen<Plan>, summary: Text }

fn App.remember(edit self, take step: UndoStep) {
  @history.push(step)
  if @history.size > max_undo_steps { _ = @history.remove(0) }
}

pub fn App.undo(edit self) {
  claim frees_no_cable((old @plan).hall, @plan.hall)

  step = @history.last() else return @refuse("There's nothing to undo.")
  (id, side) = first_freed(@hall(), step.plan.hall) else return @go_back()
  @dialog = :question(
    "Cable {id}{side.letter} is marked as installed. Undo that, so that it may be rerouted?",
    :undo,
  )
}

fn App.go_back(edit self) {
  step = @history.last() else panic("there's something to undo")
  @save(step.plan) catch failure { return @warn(failure) }
  @tell("Undone: {step.summary}.")
  _ = @history.pop()
}

// A cable that's installed in `now`, and isn't in `next`.
fn first_freed(now: Hall, next: Hall) -> (PairId, Side)? {
  claim (result is none) == frees_no_cable(now, next)

  for id, pair in now.pairs {
    for side in [Side.a, Side.b] {
      stays = next.pairs.get(id) is some(other) and other.is_installed(side)
      if pair.is_installed(side) and not stays { return (id, side) }
    }
  }

  none
}

// Each cable that was installed still is. Unlike `Pair.keeps_installed`, this doesn't say where.
spec fn frees_no_cable(before: Hall, after: Hall) -> Bool {
  every id, was in before.pairs {
    every side: Side {
      not was.is_installed(side) or (after.pairs.get(id) is some(now) and now.is_installed(side))
    }
  }
}
