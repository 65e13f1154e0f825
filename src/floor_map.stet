// The hall seen from above, with a ruler along two edges.
import extra/term_ui as ui
import extra/tui { Frame, Run, Style }
import ./app { App, Pen }
import ./clearance
import ./hall { Settings }
import ./look { muted }
import ./pair { Cable, Pair }
import ./tile { Column, Direction, Row, Tile }

const tile_width = 3
const ruler_width = 4
const ruler_height = 1

const too_close_mark = "*"

const cursor_style = Style { color: :black, background: :yellow }

pub fn show(edit app: App) {
  ui.with_size((width, height) => {
    columns = max((width - ruler_width) / tile_width, 1)
    rows = max(height - ruler_height, 1)
    app.origin = Tile {
      column: scrolled(app.origin.column, app.cursor.column, columns),
      row: scrolled(app.origin.row, app.cursor.row, rows),
    }

    ui.canvas((edit frame) => draw(edit frame, app, columns, rows))
  })
}

// Returns the first position to show along one axis, as near to `first` as keeps the cursor in
// view.
fn scrolled(first: Int, cursor: Int, visible: Int) -> Int {
  first.clamp(cursor - visible + 1, cursor)
}

fn draw(edit frame: Frame, app: App, columns: Int, rows: Int) {
  marked = highlights(app)
  for across in 0..columns {
    column = Column.of(app.origin.column + across) else break
    x = ruler_width + across * tile_width
    frame.put(x + 1, 0, tile.column_name(column), ruler_style(column == app.cursor.column))

    for down in 0..rows {
      row = Row.of(app.origin.row + down) else break
      y = ruler_height + down
      if across == 0 {
        frame.put(0, y, "{row + 1}".pad_start(ruler_width - 1), ruler_style(row == app.cursor.row))
      }

      here = Tile { column, row }
      cell = cell_at(app, marked, here)
      frame.put_row(x, y, if here == app.cursor { restyled(cell, cursor_style) } else { cell })

      // The terminal's own cursor still shows when colors are off.
      if here == app.cursor { frame.cursor = (x + 1, y) }
    }
  }
}

// The tiles that stand out from the rest of the map: the line that's being drawn, and one pair's
// routes and racks, and where its cables are nearest if that's too close.
data Highlights {
  line: Set<Tile> = Set(),
  a: Map<Tile, Ways> = Map(),
  b: Map<Tile, Ways> = Map(),
  ends: List<Tile> = [],
  too_close: List<Tile> = [],
}

// A bit for each way that a line leaves a tile: north 1, east 2, south 4 and west 8. It's also the
// position of that shape in each set of lines.
type Ways = Int where 0 <= it < 16

const light_lines = "□╵╶└╷│┌├╴┘─┴┐┤┬┼".char_list()
const heavy_lines = "■╹╺┗╻┃┏┣╸┛━┻┓┫┳╋".char_list()
const double_lines = "▣║═╚║║╔╠═╝═╩╗╣╦╬".char_list()

fn bit(direction: Direction) -> Ways { 1 << Int(direction) }

fn ways_out(here: Tile, leads_to: fn(Tile) -> Bool) -> Ways {
  Direction.all.filter(way => here.neighbor(way) is some(next) and leads_to(next)).sum(bit)
}

fn highlights(app: App) -> Highlights {
  if app.mode is :pairing(from) | :moving(from) { return Highlights { ends: [from] } }
  line = if app.mode is :drawing(_, tiles) { Set.of(tiles) } else { Set<Tile>() }
  pair = app.hall().pairs[app.selected else return Highlights { line }]
  Highlights {
    line,
    a: course(pair.a),
    b: course(pair.b),
    ends: [pair.from, pair.to],
    too_close: too_close_at(pair, app.hall().settings),
  }
}

fn too_close_at(pair: Pair, settings: Settings) -> List<Tile> {
  if pair.status(settings) is not :too_close { return [] }
  least = clearance.of(pair, settings) else panic("something is too close")
  [least.a, least.b]
}

fn course(cable: Cable?) -> Map<Tile, Ways> {
  var shapes = Map<Tile, Ways>()
  route = (cable else return shapes).route
  for i, here in route {
    shapes[here] = ways_out(here, next => route.get(i - 1) == next or route.get(i + 1) == next)
  }

  shapes
}

fn cell_at(app: App, marked: Highlights, here: Tile) -> List<Run> {
  hall = app.hall()
  if marked.line.has(here) and app.mode is :drawing(pen, _) { return [pen_mark(pen)] }
  rack = hall.racks.get(here) else {
    if hall.trays.has(here) { return tray_cell(app, marked, here) }
    return [Run { text: " · ", style: muted }]
  }

  style = Style {
    color: if marked.ends.has(here) { :green } else { rack_shade(here) },
    reverse: true,
  }

  if hall.trays.has(here) and not app.shows_covered_racks {
    return restyled(tray_cell(app, marked, here), style)
  }

  mark = if marked.too_close.has(here) { too_close_mark } else { "" }
  [Run { text: mark + rack_label(rack.name, tile_width - mark.size), style }]
}

fn restyled(runs: [Run], style: Style) -> List<Run> {
  runs.map(run => Run { text: run.text, style })
}

table pen_mark(pen: Pen) -> Run {
  :lay          => Run { text: "+++", style: Style { color: :green, bold: true } }
  :set_capacity => Run { text: "###", style: Style { color: :green, bold: true } }
  :erase        => Run { text: "xxx", style: look.alarm }
}

// The cables differ in their lines as well as their colors, for anyone who can't see the colors.
fn tray_cell(app: App, marked: Highlights, here: Tile) -> List<Run> {
  joints = ways_out(here, next => app.hall().are_joined(here, next))
  (a, b) = (marked.a.get(here), marked.b.get(here))
  is_full = app.plan.loads.get(here) == app.hall().capacity(here)
  bare = if is_full { look.caution } else { Style {} }
  middle = match (a, b) {
    _ if marked.too_close.has(here) => Run { text: too_close_mark, style: look.alarm }
    (some(_), some(_)) => Run { text: "!", style: look.alarm }
    (some(ways), none) => Run { text: "{heavy_lines[ways]}", style: look.cable(:a) }
    (none, some(ways)) => Run { text: "{double_lines[ways]}", style: look.cable(:b) }
    (none, none) => Run { text: "{light_lines[joints]}", style: bare }
  }

  [arm(:west, joints, a, b, bare), middle, arm(:east, joints, a, b, bare)]
}

// The part of a tray's cell that's to one side of its middle.
fn arm(side: Direction, joints: Ways, a: Ways?, b: Ways?, bare: Style) -> Run {
  match (goes(a, side), goes(b, side)) {
    (true, true) => Run { text: "━", style: look.alarm }
    (true, false) => Run { text: "━", style: look.cable(:a) }
    (false, true) => Run { text: "═", style: look.cable(:b) }
    (false, false) => Run { text: if goes(joints, side) { "─" } else { " " }, style: bare }
  }
}

fn goes(line: Ways?, direction: Direction) -> Bool {
  line is some(ways) and (ways & bit(direction)) != 0
}

// Names in a row tend to differ at their ends, so a long one loses its start.
fn rack_label(name: Str, width: Int) -> Text {
  var label = ""
  for _, char in reverse name.char_list() {
    if tui.display_width("{char}{label}") > width { break }
    label = "{char}{label}"
  }

  " ".repeat(width - tui.display_width(label)) + label
}

// Neighbors differ in shade, so that a row of racks doesn't look like one.
fn rack_shade(place: Tile) -> tui.Color {
  :numbered(if (place.column + place.row) % 2 == 0 { 250 } else { 245 })
}

fn ruler_style(has_cursor: Bool) -> Style {
  if has_cursor { Style { color: :yellow, bold: true } } else { muted }
}
