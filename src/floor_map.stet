// The hall seen from above, with a ruler along two edges.
import extra/term_ui as ui
import extra/tui { Frame, Style }
import ./app { App, Pen }
import ./hall { Hall }
import ./look { muted }
import ./tile { Column, Direction, Row, Tile }

const tile_width = 3
const ruler_width = 4
const ruler_height = 1

const cursor_style = Style { color: :black, background: :yellow }

data Cell { text: Text, style: Style }

pub fn show(edit app: App) {
  ui.with_size((width, height) => {
    columns = max((width - ruler_width) / tile_width, 1)
    rows = max(height - ruler_height, 1)
    app.origin = Tile {
      column: scrolled(app.origin.column, app.cursor.column, columns),
      row: scrolled(app.origin.row, app.cursor.row, rows),
    }

    ui.canvas((edit frame) => draw(edit frame, app, columns, rows))
  })
}

// Returns the first position to show along one axis, as near to `first` as keeps the cursor in
// view.
fn scrolled(first: Int, cursor: Int, visible: Int) -> Int {
  first.clamp(cursor - visible + 1, cursor)
}

fn draw(edit frame: Frame, app: App, columns: Int, rows: Int) {
  marked = highlights(app)
  for across in 0..columns {
    column = Column.of(app.origin.column + across) else break
    x = ruler_width + across * tile_width
    frame.put(x + 1, 0, tile.column_name(column), ruler_style(column == app.cursor.column))

    for down in 0..rows {
      row = Row.of(app.origin.row + down) else break
      y = ruler_height + down
      if across == 0 {
        frame.put(0, y, "{row + 1}".pad_start(ruler_width - 1), ruler_style(row == app.cursor.row))
      }

      here = Tile { column, row }
      cell = cell_at(app, marked, here)
      frame.put(x, y, cell.text, if here == app.cursor { cursor_style } else { cell.style })

      // The terminal's own cursor still shows when colors are off.
      if here == app.cursor { frame.cursor = (x + 1, y) }
    }
  }
}

// The tiles that stand out from the rest of the map: the line that's being drawn, and one pair's
// routes and racks.
data Highlights {
  line: Set<Tile> = Set(),
  a: Set<Tile> = Set(),
  b: Set<Tile> = Set(),
  ends: List<Tile> = [],
}

fn highlights(app: App) -> Highlights {
  if app.mode is :pairing(from) { return Highlights { ends: [from] } }
  var marked = Highlights {}
  if app.mode is :drawing(_, line) { marked.line = Set.of(line) }
  pair = app.hall().pairs[app.selected else return marked]
  if pair.a is some(cable) { marked.a = Set.of(cable.route) }
  if pair.b is some(cable) { marked.b = Set.of(cable.route) }
  marked.ends = [pair.from, pair.to]
  marked
}

fn cell_at(app: App, marked: Highlights, here: Tile) -> Cell {
  hall = app.hall()
  if marked.line.has(here) and app.mode is :drawing(pen, _) { return pen_cell(pen) }
  rack_style = Style {
    color: if marked.ends.has(here) { :green } else { rack_shade(here) },
    reverse: true,
  }

  if not hall.trays.has(here) {
    rack = hall.racks.get(here) else return Cell { text: " · ", style: muted }
    return Cell { text: rack_label(rack.name), style: rack_style }
  }

  // The lines differ as well as the colors, for a terminal or a reader that can't tell those apart.
  cell = match (marked.a.has(here), marked.b.has(here)) {
    (true, true) => Cell {
      text: tray_text(hall, here, heavy_lines, middle: '!'),
      style: look.alarm,
    }
    (true, false) => Cell { text: tray_text(hall, here, heavy_lines), style: look.cable(:a) }
    (false, true) => Cell { text: tray_text(hall, here, double_lines), style: look.cable(:b) }
    (false, false) => {
      is_full = app.plan.loads.get(here) == hall.capacity(here)
      Cell {
        text: tray_text(hall, here, light_lines),
        style: if is_full { look.caution } else { Style {} },
      }
    }
  }

  if hall.racks.has(here) { Cell { ..cell, style: rack_style } } else { cell }
}

table pen_cell(pen: Pen) -> Cell {
  :lay          => Cell { text: "+++", style: Style { color: :green, bold: true } }
  :set_capacity => Cell { text: "###", style: Style { color: :green, bold: true } }
  :erase        => Cell { text: "xxx", style: Style { color: :red, bold: true } }
}

// A glyph's position has a bit for each way that it's joined: north 1, east 2, south 4 and west 8.
const light_lines = "□╵╶└╷│┌├╴┘─┴┐┤┬┼".char_list()
const heavy_lines = "■╹╺┗╻┃┏┣╸┛━┻┓┫┳╋".char_list()
const double_lines = "▣║═╚║║╔╠═╝═╩╗╣╦╬".char_list()
const east_bit = 2
const west_bit = 8

fn tray_text(hall: Hall, here: Tile, lines: [Char], middle: Char? = none) -> Text {
  var joints = 0
  for direction in Direction.all {
    if here.neighbor(direction) is some(next) and hall.are_joined(here, next) {
      joints += 1 << Int(direction)
    }
  }

  arm = lines[east_bit | west_bit]
  left = if (joints & west_bit) != 0 { arm } else { ' ' }
  right = if (joints & east_bit) != 0 { arm } else { ' ' }
  "{left}{middle else lines[joints]}{right}"
}

// Names in a row tend to differ at their ends, so a long one loses its start.
fn rack_label(name: Str) -> Text {
  var label = ""
  for _, char in reverse name.char_list() {
    if tui.display_width("{char}{label}") > tile_width { break }
    label = "{char}{label}"
  }

  " ".repeat(tile_width - tui.display_width(label)) + label
}

// Neighbors differ in shade, so that a row of racks doesn't look like one.
fn rack_shade(place: Tile) -> tui.Color {
  :numbered(if (place.column + place.row) % 2 == 0 { 250 } else { 245 })
}

fn ruler_style(has_cursor: Bool) -> Style {
  if has_cursor { Style { color: :yellow, bold: true } } else { muted }
}
