# Notes

## Open questions
There are none.

## Rules that must always hold
1. A pair is called protected, on the screen or on a new sheet, only when its two routes share no
   tray segment and keep its gap.
2. No tray holds more cables than its capacity.
3. No chosen cable is shorter than its route, with the drops at both ends.
4. An installed cable is never rerouted automatically, and never stops being installed unless she has
   said yes.
5. Every route can be pulled: it follows joined trays, from one of its racks to the other.
6. A tray's outage list leaves out nobody who would lose service without it.
7. A change that the screen shows as made is saved.
8. A held pair's cables never change route or length, or are removed, unless she has said yes.
9. A plan that was put in the folder before her key press is never saved over.
10. A move is made whole or not at all. It never loses a rack or a pair, or changes which two racks a
    pair connects.
11. No pair is removed by `D` unless she has said yes to a question that names it.
12. A cover lists exactly the pairs that have a sheet in that print.
13. A warning of harm or of a failed save stays until she clears it or another notice replaces it.

## Other rules
These are the ones that neither SPEC.md nor README.md gives.

### The hall
- **Sizes.** The floor runs from A1 to ZZ999. Lengths are exact to the millimeter, up to 10 km.
- **Trays.** All are at one height. A crossing or a junction is one segment, so two cables that meet
  there aren't protected. Drawing over a segment keeps its capacity. A line that adds no segment asks
  for none, and says that `c` changes them.
- **Racks.** Two names that differ only in case are the same. A new rack gets the panel height of the
  newest one that's still there, and a move doesn't change a rack's age. A rack that a pair ends at
  can't be removed.
- **A route** can't reach its rack from the segment over the pair's other rack. Its length is the rise
  from one panel, the run between the middles of the racks' tiles, the drop to the other panel, and
  the slack at each end.
- **Gaps.** The hall's gap is 0 and its approach 1.5 m, at first and in a file from before gaps. A
  pair's own gap may be 0. Distances are straight lines between the middles of tiles, and a segment
  that's exactly the approach from a rack is within it. A pair that shares a segment is EXPOSED, even
  within the approach.

### Routing
- **With a gap,** a pair gets the shortest two routes in total that are separate, keep the gap, and
  fit the room and the stock. Beside an installed or held cable, the other keeps away from it. If there
  are none, it keeps any separate routes that it has, which `o` doesn't shorten, or else is routed as
  if it had no gap.
- **With no gap,** a pair's routes share as few segments as they can, and are then as short in total as
  they can be. If no stock length reaches along one of them, it gets the shortest two separate routes
  that the stock does reach. If there are none, cable A takes the shortest route, unless that leaves
  no room for B. A second cable shares as little as it can with the first, or takes the shortest
  route if the stock doesn't reach that far.
- **Room** is first come, first served: installed cables, then held ones, then others that already have
  a route, then the pairs in the order they were added. No pair is moved to make room for another,
  so a pair may go unprotected where rearranging them all would have served it. Once 2,000 searches
  for a gap have failed in one change, a pair that stays too close waits until the others have moved.
- **A protected pair's planned cables move** only when one's route is erased, has no room or outgrows
  the stock, when it stops keeping its gap, when one of its racks is moved, or when `o` finds shorter
  routes. Any other pair is tried again after each change, and moves if that gives it more cables,
  fewer shared segments or its gap. A held pair has to be released first.
- **The reason** that's shown for an unprotected pair is the first of these that's at fault: the trays
  as drawn, its installed cables, a full tray, the stock. A length that it says is needed is the least
  that would protect the pair, in the room that the other pairs leave. If `o` would protect a held
  pair, the reason is its printed sheet, and points to `o`.

### Changes
- **Installed cables.** A change is refused if it would leave one without a tray, without room or too
  short. A change that only leaves installed or held cables too close is made without a question.
- **Holds.** A change asks first if a held cable would lose its tray or its room, become too short or
  have its length taken out of the stock, and so does `o` if it finds better routes. The question names
  every such pair, and isn't asked if the change is refused anyway. No changes nothing, and drops the
  form, the line or the move. Yes releases just those pairs, and undo holds them again. Otherwise a
  hold lasts until the pair has nothing left to pull. A cable that a held pair gains is held too, and
  one that's taken out of it is held as it was, even at a length that's no longer stocked. In a file
  from before holds, the pairs with unflagged sheets and something to pull are held.
- **Moves.** A rack can go to any tile without a rack, and the notice names it and both tiles. Its
  pairs give up their routes, even where those would reach the new tile, and wait for room in their
  usual order. After a refusal the rack is still picked up. Putting it down on its own tile changes
  nothing, and so is neither refused for a cable nor asked about.
- **Removing a pair** is refused if it has an installed cable. Otherwise it asks once, naming the
  pair's number and customer, and warning of its sheet if it's held. The number isn't used again, and
  once next_pair_id is the largest integer, adding a pair is refused.
- **Undo** goes back 100 changes, but not past a print or the start of the session. It asks first,
  naming the cable, only if it would take back "installed". No leaves the plan and the history as they
  were.

### The screen
- **The notice of a change** lists the pairs that are no longer protected, those that have lost a route,
  and those whose sheets are to be taken back. A pair has lost a route only if it has fewer cables than
  before.
- **The selection** goes to a pair that's added, or that undo brings back. After a removal it goes to
  the next pair in the list, or the one before if that was the last. `f` stays on the selected pair if
  that's the only one that isn't protected.
- **The clearance** names cable A's tile and then B's. Of equal places, it's the first along A. The map
  marks both tiles of a pair that's too close, with the `*` before a rack's name if `z` is showing that.
- **`z`** also works while a line or a pair is being marked or a rack is picked up, and isn't saved.

### The sheets
- **A sheet** says so if its pair isn't protected. An exposed pair's counts the shared segments, and
  gives the first and the last. Only the sheet of a pair with a gap above 0 gives that, the approach
  and the clearance.
- **The cover** says so if there's nothing to pull. Its list of pairs fits 80 columns.
- **Flags.** If anything on a sheet changes after printing, or one of its cables is taken out, the pair
  is flagged until the next print, and marking its cables as installed asks first. Pulling a cable
  doesn't flag it, and nor does a new name, height, gap or approach once there's nothing left to pull.
- **A print** that fails, or that the plan can't record, leaves no new sheets. If the program is killed
  before it says "Wrote", the plan may not know of the sheets in the file, so print again.

### The folder
- **If the disk fails** at the very end of a save, the change isn't made, but the file may hold it all
  the same, until the next save.
- **A hall is open in one window** at a time, unless its folder is replaced meanwhile.
- **plan.json counts as replaced** while it holds anything but what this window last read or wrote,
  even an earlier copy of the same plan. Every change, undo and print is then refused. A missing file
  is written again, but not a missing folder.
- **A plan.json that's damaged** or breaks a rule isn't opened, and is left alone. In one that opens,
  the routes are used as saved, and printed so too, until the next change.
