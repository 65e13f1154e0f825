// The hall seen from above, with a ruler along two edges.
import extra/term_ui as ui
import extra/tui { Frame, Style }
import ./app { App, Pen }
import ./hall { Hall }
import ./tile { Column, Direction, Row, Tile }

const tile_width = 3
const ruler_width = 4
const ruler_height = 1

const muted = Style { dim: true }
const cursor_style = Style { color: :black, background: :yellow }

data Cell { text: Text, style: Style }

pub fn show(edit app: App) {
  ui.with_size((width, height) => {
    columns = max((width - ruler_width) / tile_width, 1)
    rows = max(height - ruler_height, 1)
    app.origin = Tile {
      column: scrolled(app.origin.column, app.cursor.column, columns),
      row: scrolled(app.origin.row, app.cursor.row, rows),
    }

    ui.canvas((edit frame) => draw(edit frame, app, columns, rows))
  })
}

// Returns the first position to show along one axis, as near to `first` as keeps the cursor in
// view.
fn scrolled(first: Int, cursor: Int, visible: Int) -> Int {
  first.clamp(cursor - visible + 1, cursor)
}

fn draw(edit frame: Frame, app: App, columns: Int, rows: Int) {
  marked = highlights(app)
  for across in 0..columns {
    column = Column.of(app.origin.column + across) else break
    x = ruler_width + across * tile_width
    frame.put(x + 1, 0, tile.column_name(column), ruler_style(column == app.cursor.column))

    for down in 0..rows {
      row = Row.of(app.origin.row + down) else break
      y = ruler_height + down
      if across == 0 {
        frame.put(0, y, "{row + 1}".pad_start(ruler_width - 1), ruler_style(row == app.cursor.row))
      }

      here = Tile { column, row }
      cell = cell_at(app, marked, here)
      frame.put(x, y, cell.text, if here == app.cursor { cursor_style } else { cell.style })

      // The terminal's own cursor still shows when colors are off.
      if here == app.cursor { frame.cursor = (x + 1, y) }
    }
  }
}

// The tiles that stand out from the rest of the map.
data Highlights { line: Set<Tile> }

fn highlights(app: App) -> Highlights {
  Highlights { line: if app.mode is :drawing(_, line) { Set.of(line) } else { Set() } }
}

fn cell_at(app: App, marked: Highlights, here: Tile) -> Cell {
  hall = app.hall()
  if marked.line.has(here) and app.mode is :drawing(pen, _) { return pen_cell(pen) }
  if hall.trays.has(here) {
    style = if hall.racks.has(here) { rack_style(here) } else { Style {} }
    return Cell { text: tray_text(hall, here), style }
  }

  rack = hall.racks.get(here) else return Cell { text: " · ", style: muted }
  Cell { text: rack_label(rack.name), style: rack_style(here) }
}

table pen_cell(pen: Pen) -> Cell {
  :lay          => Cell { text: "+++", style: Style { color: :green, bold: true } }
  :set_capacity => Cell { text: "###", style: Style { color: :green, bold: true } }
  :erase        => Cell { text: "xxx", style: Style { color: :red, bold: true } }
}

// A glyph's position has a bit for each way that it's joined: north 1, east 2, south 4 and west 8.
const light_lines = "□╵╶└╷│┌├╴┘─┴┐┤┬┼".char_list()

fn tray_text(hall: Hall, here: Tile) -> Text {
  joints = Direction.all.sum(direction => {
    if here.neighbor(direction) is some(next) and hall.are_joined(here, next) {
      1 << Int(direction)
    } else {
      0
    }
  })

  arm = light_lines[10]
  "{if (joints & 8) != 0 { arm } else { ' ' }}{light_lines[joints]}{if (joints & 2) != 0 { arm } else { ' ' }}"
}

// Names in a row tend to differ at their ends, so a long one loses its start.
fn rack_label(name: Str) -> Text {
  var label = ""
  for _, char in reverse name.char_list() {
    if tui.display_width("{char}{label}") > tile_width { break }
    label = "{char}{label}"
  }

  " ".repeat(tile_width - tui.display_width(label)) + label
}

// Neighbors differ in shade, so that a row of racks doesn't look like one.
fn rack_style(place: Tile) -> Style {
  Style {
    color: :numbered(if (place.column + place.row) % 2 == 0 { 250 } else { 245 }),
    reverse: true,
  }
}

fn ruler_style(has_cursor: Bool) -> Style {
  if has_cursor { Style { color: :yellow, bold: true } } else { muted }
}
