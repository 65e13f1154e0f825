# Notes

## Open questions
- **How long is a tray segment?** The spec doesn't say. Here it's the piece of tray over one floor
  tile, so a crossing or a junction is a segment too, and two cables that meet there aren't
  protected. Two cables may use different segments of one long run of tray.
- **What should happen when there are no two separate routes?** Here the pair still gets its cables,
  on routes that share as few segments as can be found, and the screen and its pull sheet say that
  it isn't protected. The other choice would be to leave it with no cables.

## Rules that must always hold
1. A pair is called protected only when its two routes share no tray segment.
2. No tray holds more cables than its capacity.
3. No chosen cable is shorter than its route, with the drops at both ends.
4. An installed cable is never rerouted automatically.
5. Every route can be pulled: it follows joined trays, from one of its racks to the other.
6. A tray's outage list leaves out nobody who would lose service without it.
7. A change that the screen shows as made is saved.
