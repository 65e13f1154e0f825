# Reviews
The owner has answered every question in the two reviews of 2027-01-07, and their bug is fixed.
NOTES.md and README.md have the rules as they stand.

## 2027-01-07, after "Move a rack to another tile" (1a5644d)
One small bug, in a notice. I found no lost work, panic or pair that's wrongly called protected.

What I tried, all on the built program in a terminal:
- About 12,000 random changes to the sample, 2,200 of them moves, among prints, installs, gaps, small
  trays and short stock, with a reopening after each. A separate model checked the capacities, lengths,
  installed and held cables, and each pair's racks. It also tried the routes one by one, and found no
  pair left unprotected needlessly, and no shorter routes for a new or moved pair that was protected.
- A plan.json that's cut short, empty, doubled, another tool's, misspelled, or has a pair or a rack
  twice, one that's replaced during a move, and a second window through a link. Each is refused with a
  reason. If plan.json is itself a link, it isn't opened, or else every change is refused.
- Long, Chinese and Persian names, a move to ZZ999, terminals down to 1 by 1, and a question about
  hundreds of held pairs, which scrolls.
- Gaps of 1 to 10 m in halls of 85 to 4,000 segments. Setting one in the large hall took up to 20 s for
  5 or 6 m, and 46 s for 10 m with a 10 m approach. The next change took 4 s at most.

I didn't try power cuts or a failing disk.

### Bugs
1. **A move says "Lost a route" of a pair that has as many routes as before.** This is a false alarm,
   and the plan is right.
   - Input: in a fresh sample, select pair 3 and press `b`. Set the capacity at G11 to 1, which leaves
     it only cable B. Press `b` and `y`, so that B is planned again. Move rack C1 from G12 to H11.
   - Right answer: "Moved rack C1 from G12 to H11." The notice is to name a pair that's no longer
     protected or has lost a route. This one has ONE CABLE both before and after, and the ticket says
     that either cable may be A.
   - What it did: it warned "Moved rack C1 from G12 to H11. Lost a route: pair 3." The pair's one
     cable is now called A.

### For the owner to decide
I saw each of these. None breaks a written rule, but each could hurt.
1. **Should a move of one tile be able to cost a protected pair both its cables?** Lay trays of
   capacity 1 from B1 to K1 and from B3 to K3. Let pair 2, from D2 to I2, be protected, while pair 1,
   from C2 to K2, waits for room. Move the rack at I2 to H2: pair 1 takes the trays, and pair 2 has NO
   CABLES, though a part of its old routes would have served. The notice says so, and NOTES.md allows
   it. But the ticket's "in the room that the other pairs leave" could mean that pair 2 goes first.
2. **Should the next print mention a printed pair that was removed?** In the sample, print, remove pair
   4 and print again. The only word about taking its sheet back is a notice that lasts until the next
   key. The new cover doesn't name it, though it does say not to pull a cable that has lost its route.
3. **Should a sheet list the shared segments when they aren't one stretch?** In the sample, move rack 17
   to J5 and rack 22 to E6. Pair 4's sheet says "both cables run through 2 segments, from J4 to E7".
   They share only those two tiles, and run on opposite sides of the hall in between.
4. **Should a long notice scroll?** In test/moves.py's hall, move the rack with 200 pairs away from
   the trays. At 80 by 24 the notice hides the map and is cut off, as README.md warns. "Take back the
   printed sheet" comes last in a notice, so it's the first part to be lost, and `f` doesn't stop at a
   flagged pair that's still protected.

## 2027-01-07, a second look at the same code (b3615e9)
I found no new bug. The bug and the four questions above still stand.

What I tried, all on the built program in a terminal, and away from what's above:
- 60,000 random steps in 1,500 small halls that were written as files, with meshes, dead ends, racks in
  the floor's corner, routes that double back, tiles of 1 mm to 1 km, full trays and short stock. Nothing
  panicked. I read about 6,600 prints back from their text: the legs, the sums, the cover's counts and
  "Protected" all agreed with the saved plan and a separate check of the gap.
- Writes that fail partway, under a limit on file size, and a pull-sheets.txt that's a folder, a pipe or
  a link. The plan stayed as it was. After each of 150 kills during saves and prints, the hall reopened.
  A kill can leave a hidden `.saving~` file in the folder.
- Commas, exponents and signs in lengths, full-width digits, pasted text, the main screen's keys while
  a question is open, modified arrows, and closing the terminal.
- Times in 76 halls of 141 to 4,200 segments, with gaps of 2 to 6 m. Some had short stock, small trays or
  every pair from one rack. The slowest was 27 s, to set a 3 m gap for 2,000 pairs with 50 m as the
  longest stock. Renaming a customer afterwards took 6 s at most.

I didn't try power cuts, or errors from the disk itself.

### For the owner to decide
I saw each of these. None breaks a written rule, but each could hurt.
1. **Should a warning outlast a key that was typed while the program was busy?** In test/gaps.py's hall
   with all 2,000 pairs, set the gap to 2 m, and press `l` during the eight seconds' wait. "No longer
   protected" is on the screen for 0.03 s, and can't be brought back. Every notice lasts just until the
   next key. So if the save fails, `r` and `q` typed together quit with no word that the rack wasn't placed.
2. **Should `D` always ask?** It asks only for a held pair, and there are two easy ways to remove the
   wrong one. `u` brings it back, but not after a print or a quit.
   - In the sample, select pair 3 and press `D` twice. The selection jumps to the last pair, so pair 4
     goes too. And after `D` and `u` the selection is still on pair 4, so `a` marks 4A and not 3A.
   - The Left arrow is sent as Esc, `[` and `D`. Select pair 4, and send the last two 0.1 s after the
     Esc, as a poor remote link might. Pair 4 is removed, and the next key clears the notice.
3. **Should a print that's "Not done" keep the earlier sheets?** In the sample, print, rename pair 2's
   customer and quit. Reopen with files limited to 4 KB, so that the sheets fit and the plan doesn't, as
   on a disk that's nearly full, and print. The notice says only that plan.json couldn't be saved, but
   pull-sheets.txt is gone, while pairs 2, 3 and 4 are still held to it.
