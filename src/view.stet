// The main screen, and what each key does.
import extra/term_ui as ui
import extra/tui
import ./app { App }
import ./floor_map
import ./tile { Direction }

const long_stride = 5

table arrow(direction: Direction) -> (tui.Key, Char, Char) {
  :north => (:up, 'k', 'K')
  :east  => (:right, 'l', 'L')
  :south => (:down, 'j', 'J')
  :west  => (:left, 'h', 'H')
}

// This runs again after every key, so the state changes only inside a handler.
pub fn show(edit app: App) {
  ui.row(height: :fill, gap: 1, () => {
    floor_map.show(edit app)
    ui.panel("{app.cursor}", width: :fixed(32), () => ui.label("Bare floor"))
  })

  cursor_keys(edit app)
  if ui.is_pressed(:char('q'), help: "quit") { ui.quit() }
  ui.key_help()
}

fn cursor_keys(edit app: App) {
  for direction in Direction.all {
    (key, letter, capital) = arrow(direction)
    if ui.is_pressed(key) or ui.is_pressed(:char(letter)) { app.move(direction, 1) }
    if ui.is_pressed(key, mods: :shift) or ui.is_pressed(:char(capital)) {
      app.move(direction, long_stride)
    }
  }
}
