// The main screen, and what each key does.
import extra/term_ui as ui
import extra/tui
import ./app { App, Notice, Pen }
import ./dialogs
import ./floor_map
import ./sidebar
import ./tile { Direction }

const long_stride = 5

table arrow(direction: Direction) -> (tui.Key, Char, Char) {
  :north => (:up, 'k', 'K')
  :east  => (:right, 'l', 'L')
  :south => (:down, 'j', 'J')
  :west  => (:left, 'h', 'H')
}

// This runs again after every key, so the state changes only inside a handler.
pub fn show(edit app: App) {
  ui.row(height: :fill, gap: 1, () => {
    floor_map.show(edit app)
    sidebar.show(app)
  })

  notice = app.notice
  ui.text(notice.text, style: tui.Style {
    color: if notice.is_warning { :red } else { :usual },
    bold: notice.is_warning,
  })

  ui.key_help()

  // A notice lasts until the next key.
  ui.intercept_keys(_ => {
    app.notice = Notice {}
    false
  })

  cursor_keys(edit app)
  match app.mode {
    :browsing => browsing_keys(edit app)
    :drawing(pen, _) => drawing_keys(edit app, pen)
  }

  dialogs.show(edit app)
}

fn browsing_keys(edit app: App) {
  if ui.is_pressed(:char('r'), help: "rack") { app.place_or_edit_rack() }
  if ui.is_pressed(:char('R')) { app.perform(:remove_rack(app.cursor)) }
  if ui.is_pressed(:char('t'), help: "tray") { app.start_line(:lay) }
  if ui.is_pressed(:char('c')) { app.start_line(:set_capacity) }
  if ui.is_pressed(:char('x'), help: "erase") { app.start_line(:erase) }
  if ui.is_pressed(:char('u'), help: "undo") { app.undo() }
  if ui.is_pressed(:char('q'), help: "quit") { ui.quit() }
}

table finishing(pen: Pen) -> Str {
  :lay          => "lay a tray on the line that you draw"
  :set_capacity => "set the capacity on the line that you draw"
  :erase        => "erase the trays on the line that you draw"
}

fn drawing_keys(edit app: App, pen: Pen) {
  if ui.is_pressed(:enter, help: finishing(pen)) { app.finish_line() }
  if ui.is_pressed(:escape, help: "cancel") { app.mode = :browsing }
}

fn cursor_keys(edit app: App) {
  for direction in Direction.all {
    (key, letter, capital) = arrow(direction)
    if ui.is_pressed(key) or ui.is_pressed(:char(letter)) { app.move(direction, 1) }
    if ui.is_pressed(key, mods: :shift) or ui.is_pressed(:char(capital)) {
      app.move(direction, long_stride)
    }
  }
}
