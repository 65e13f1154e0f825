The floor
  arrows, h j k l   move the cursor, or with Shift five tiles
  r                 place a rack, or edit its name and panel height
  R                 remove the rack
  M                 move the rack: go to a tile, then press Enter
  t                 lay a tray: move along it, then press Enter
  c, x              change capacities, or erase trays, in the same way
  Enter             list everyone who has a cable in this tray
  z                 show the racks that are under trays, or the trays again
  s                 set tile size, tray height, slack, stock, gap, approach
  Esc               clear a warning, and cancel a line, a move or a form

Pairs
  e                 mark one end on a rack, and then the other
  n, N, Tab         select the next or the previous pair
  f                 select the next pair that isn't protected
  g                 go to its racks
  a, b              mark cable A or B as installed, or as taken out
  o                 look for shorter routes for its planned cables
  d                 give it a gap of its own, or type "hall" for the hall's
  m, D              rename its customer, or remove the pair
  v, p              view its pull sheet, or write all and hold their routes

  u undo    q quit    Every change is saved as it's made.

The map
  ━━━ cable A    ═══ cable B    ━!━ both    yellow: a full tray
  ━*━ where the cables are nearest, if that's less than their gap
  A tray serves a rack that's under it, or on one of the four tiles
  beside it. Trays join only where one line was drawn through both.
  A pair's cables must keep its gap, except within the approach to its racks.
