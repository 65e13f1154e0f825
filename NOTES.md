# Notes

## Open questions
- **Should the Esc that closes the help, a sheet or an outage list clear a warning too?** Here it
  doesn't, since those cover the warning, and she may have opened one by typing ahead. Any other Esc
  clears it, even one that also cancels a form, a question, a line or a move.

## Rules that must always hold
1. A pair is called protected, on the screen or on a new sheet, only when its two routes share no
   tray segment and keep its gap.
2. No tray holds more cables than its capacity.
3. No chosen cable is shorter than its route, with the drops at both ends.
4. An installed cable is never rerouted automatically, whatever the gap or the approach.
5. Every route can be pulled: it follows joined trays, from one of its racks to the other.
6. A tray's outage list leaves out nobody who would lose service without it.
7. A change that the screen shows as made is saved.
8. A held pair's cables never change route or length, or are removed, unless she has said yes.
9. A cable never stops being installed unless she has said yes.
10. A plan that was put in the folder before her key press is never saved over.
11. A move never loses a rack or a pair, or changes which two racks a pair connects.
12. A move is made whole or not at all.
13. No pair is removed by `D` unless she has said yes to a question that names it.
14. A cover lists exactly the pairs that have a sheet in that print.
15. A warning of harm or of a failed save stays until she clears it or another notice replaces it.

## Other rules
- The floor runs from A1 to ZZ999. Lengths are exact to the millimeter, up to 10 km.
- A segment is the piece of tray over one tile, so a crossing or a junction is one too, and two
  cables that meet there aren't protected. Two cables may use different segments of one long tray.
- A tray serves a rack that's under it, or on one of the four tiles beside it. A cable can't reach
  its rack from the segment over the pair's other rack.
- Segments are joined only where one line was drawn through both. Drawing over a segment keeps its
  capacity. A line that adds no segment asks for none, and says that `c` changes them.
- All trays are at one height, and no rack's panel may be above it.
- A route's length is the rise from one panel, the run between the middles of the racks' tiles, the
  drop to the other panel, and the slack at each end.
- The hall's gap is 0 and its approach 1.5 m, at first and in a file from before gaps. A pair has
  the hall's gap unless `d` gave it its own, which may be 0. Typing "hall" there gives that up.
- Distances are straight lines between the middles of tiles. A segment isn't counted if it's no
  farther than the approach from either of the pair's racks. A pair's clearance is the least distance
  from a counted segment of one cable to one of the other. It keeps its gap if that's at least the
  gap, or if there's nothing to measure.
- A pair with separate routes that doesn't keep its gap is TOO CLOSE. One that shares a segment is
  EXPOSED, even within the approach.
- The clearance is shown rounded down to the millimeter, with cable A's tile and then B's. Of equal
  places, it's the first along A. If the pair is too close, the map marks both tiles with `*`, which
  goes before a rack's name if `z` is showing that.
- A pair gets the shortest two routes in total that are separate, keep its gap, and fit the room and
  the stock. Beside an installed or held cable, the other keeps away from it. If there are none, it
  keeps any separate routes that it has, which `o` doesn't shorten, or else is routed as if it had no
  gap.
- With no gap, a pair's routes share as few segments as they can, and are then as short in total as
  they can be. If no stock length reaches along one of them, it gets the shortest two separate routes
  that the stock does reach. If there are none, cable A takes the shortest route, unless that leaves
  no room for B. A second cable shares as little as it can with the first, or takes the shortest
  route if the stock doesn't reach that far.
- A pair with no separate routes still gets cables, and the screen and its sheet say that it isn't
  protected. When the stock is the limit, they needn't share the fewest segments.
- Room is first come, first served: installed cables, then held ones, then others that already have
  a route, then the pairs in the order they were added. No pair is moved to make room for another,
  so a pair may go unprotected where rearranging them all would have served it. Once 2,000 searches
  for a gap have failed in one change, a pair that stays too close waits until the others have moved.
- The search for routes that the stock reaches stops after a set amount of work, so in a large hall
  it can miss them, or the shortest of them. If it gives up on separate routes, the reason that's
  shown says so, and names a length that's enough.
- The search for routes that keep a gap misses nothing in a hall like the sample. In a large one it
  may settle for longer routes, or give up. The reason then says so, and never that there's no way.
- The reason shown for an unprotected pair is the first of these that's at fault: the trays as
  drawn, its installed cables, a full tray, the stock. A length that it says is needed is the least
  that would protect the pair, in the room that the other pairs leave. If `o` would protect a held
  pair, the reason is its printed sheet, and points to `o`.
- A protected pair's planned cables move only when one's route is erased, has no room or outgrows
  the stock, when it stops keeping its gap, when one of its racks is moved, or when `o` finds shorter
  routes. So lowering a gap moves none. Any other pair is tried again after each change, and moves if
  that gives it more cables, fewer shared segments or its gap. A held pair has to be released first.
- A change that only leaves installed or held cables too close is made without a question. The notice
  names the pairs that are no longer protected.
- A change is refused if it would leave an installed cable without a tray, without room or too short.
  An installed cable keeps its length even if that's no longer stocked.
- A pair with an installed cable can't be removed, and nor can a rack that a pair ends at. Removing any
  other pair asks once, naming its number and customer, and warning of its sheet if it's held.
- After a removal the next pair in the list is selected, or the one before if it was the last. A pair
  that's added, or that undo brings back, is selected.
- A rack can be moved to any tile without a rack. It keeps its name, its panel height and its age, and
  its pairs keep their numbers, customers and gaps. They give up their routes and are routed afresh, so
  an earlier pair that was waiting for room may take what they leave. The notice names the rack and both
  tiles.
- After any change, the notice lists the pairs that are no longer protected, those that have lost a
  route, and those whose sheets are to be taken back. Each list names eight and counts the rest. A pair
  has lost a route only if it has fewer cables than before.
- A move is refused if one of the rack's pairs has an installed cable, and asks first if any is held,
  even where the old routes would reach the new tile. After a refusal the rack is still picked up.
  Putting it down on its own tile changes nothing, and so is neither refused for a cable nor asked about.
- `f` stays on the selected pair if that's the only one that isn't protected. `z` also works while a
  line or a pair is being marked or a rack is picked up, and isn't saved.
- "Protected" is about the routes, whether or not they're installed yet. The outage list says
  separately when a tray holds a pair's only installed cable.
- Racks have different names, whatever their case, and a pair's ends are two different racks.
- A new rack gets the panel height of the newest one that's still there.
- A removed pair's number isn't used again. Once next_pair_id is the largest integer, adding a pair
  is refused.
- Only pairs with a cable left to pull get a sheet. If anything on a sheet changes after printing,
  or one of its cables is taken out, the pair is flagged until the next print, and marking its cables
  as installed asks first. Pulling a cable doesn't flag it, and nor does a new name, height, gap or
  approach once there's nothing left to pull.
- Every cover says that the print replaces all earlier sheets. It then lists the pairs that have a sheet
  and says not to pull any other, or says that there's nothing to pull. Those lines fit 80 columns.
- An exposed pair's sheet counts the shared segments and gives the first and last. It needn't list each.
- The sheet of a pair with a gap above 0 gives that, the approach and the clearance. No other does.
- Printing holds every pair that gets a sheet. Its planned cables keep their routes and lengths, even
  if better ones appear. It may gain a missing cable, which is then held too. A cable that's taken
  out of a held pair is held as it was, even at a length that's no longer stocked.
- A change asks first if a held cable would lose its tray or its room, become too short or have its
  length taken out of the stock, and so does `o` if it finds better routes. The question names every
  such pair. No changes nothing, and drops the form, the line or the move. Yes releases just those
  pairs, and undo holds them again. A change that's refused anyway asks nothing.
- A hold also ends when the pair has nothing left to pull. Nothing else ends it: not a flag, nor
  reopening the hall. In a file from before holds, the pairs with unflagged sheets and something to
  pull are held.
- A print that fails, or that the plan can't record, leaves no new sheets. If the program is killed
  before it says "Wrote", the plan may not know of the sheets in the file, so print again.
- Undo goes back 100 changes, but not past a print or the start of the session. It asks first, naming
  the cable, only if it would take back "installed". No leaves the plan and the history as they were.
  It doesn't ask before it takes away a cable that a held pair has gained since the print.
- A change that can't be saved isn't made. If the disk fails at the very end of a save, the file may
  hold that change all the same, until the next save.
- A hall is open in one window at a time, unless its folder is replaced meanwhile.
- While plan.json holds anything but what this window last read or wrote, every change, undo and
  print is refused, the folder is left alone, and she's told to quit and reopen. An earlier copy of
  the same plan counts as replaced too. A missing file is written again, but not a missing folder.
- A plan.json that's damaged or breaks a rule isn't opened, and is left alone. That includes the
  rules on racks' names and a pair's ends. Its routes are used as saved, and printed so too, until
  the next change.
