// The main screen, and what each key does.
import extra/term_ui as ui
import extra/tui
import ./app { App, Pen }
import ./dialogs
import ./floor_map
import ./form
import ./hall { PairId }
import ./look
import ./panels
import ./tile { Direction, Tile }

const help: Str = embed "help.txt"
const long_stride = 5
const sidebar_width = 34

table arrow(direction: Direction) -> (tui.Key, Char, Char) {
  :north => (:up, 'k', 'K')
  :east  => (:right, 'l', 'L')
  :south => (:down, 'j', 'J')
  :west  => (:left, 'h', 'H')
}

// This runs again after every key, so the state changes only inside a handler.
pub fn show(edit app: App) {
  panels.title(app)
  ui.row(height: :fill, gap: 1, () => {
    ui.column(width: :fill, () => {
      floor_map.show(edit app)
      panels.selected_pair(app)
    })

    ui.column(width: :fixed(sidebar_width), () => {
      panels.under_cursor(app)
      panels.pair_list(app)
    })
  })

  ui.text(app.notice.text, style: if app.notice.kind is :news { tui.Style {} } else { look.alarm })
  ui.key_help()

  ui.intercept_keys(event => {
    app.expire_notice(is_escape: event is :key(:escape, _))
    false
  })

  cursor_keys(edit app)
  if ui.is_pressed(:char('z')) { app.shows_covered_racks = not app.shows_covered_racks }
  match app.mode {
    :browsing => browsing_keys(edit app)
    :drawing(pen, _) => drawing_keys(edit app, pen)
    :pairing(_) => pairing_keys(edit app)
    :moving(from) => moving_keys(edit app, from)
  }

  dialogs.show(edit app)
}

fn browsing_keys(edit app: App) {
  if ui.is_pressed(:char('r'), help: "rack") { app.place_or_edit_rack() }
  if ui.is_pressed(:char('R')) { app.perform(:remove_rack(app.cursor)) }
  if ui.is_pressed(:char('M')) { app.pick_up_rack() }
  if ui.is_pressed(:char('t'), help: "tray") { app.start_line(:lay) }
  if ui.is_pressed(:char('c')) { app.start_line(:set_capacity) }
  if ui.is_pressed(:char('x'), help: "erase") { app.start_line(:erase) }
  if ui.is_pressed(:char('e'), help: "ends") { app.mark_end() }
  if app.selected is some(id) { pair_keys(edit app, id) }
  if ui.is_pressed(:char('f')) { app.select_unprotected() }
  if ui.is_pressed(:enter) { app.show_outage() }
  if ui.is_pressed(:char('p'), help: "print") { app.print_sheets(Clock.now()) }
  if ui.is_pressed(:char('u'), help: "undo") { app.undo() }
  if ui.is_pressed(:char('s')) { app.dialog = :form(form.for_settings(app.hall().settings)) }
  if ui.is_pressed(:char('?'), help: "help") { app.dialog = :reader("Keys", help) }
  if ui.is_pressed(:char('q'), help: "quit") { ui.quit() }
}

fn pair_keys(edit app: App, id: PairId) {
  if ui.is_pressed(:char('n'), help: "next") or ui.is_pressed(:tab) { app.select_next(1) }
  if ui.is_pressed(:char('N')) or ui.is_pressed(:tab, mods: :shift) { app.select_next(-1) }
  if ui.is_pressed(:char('a')) { app.toggle_installed(id, :a) }
  if ui.is_pressed(:char('b')) { app.toggle_installed(id, :b) }
  if ui.is_pressed(:char('v')) { app.show_sheet(id) }
  if ui.is_pressed(:char('g')) { app.go_to_end(id) }
  if ui.is_pressed(:char('o')) { app.perform(:reroute(id)) }
  if ui.is_pressed(:char('m')) {
    app.dialog = :form(form.for_customer(id, app.hall().pairs[id].customer))
  }

  if ui.is_pressed(:char('d')) {
    app.dialog = :form(form.for_gap(id, app.hall().pairs[id].own_gap, app.hall().settings))
  }

  if ui.is_pressed(:char('D')) { app.perform(:remove_pair(id)) }
}

fn pairing_keys(edit app: App) {
  if ui.is_pressed(:char('e'), help: "mark the pair's other rack") or ui.is_pressed(:enter) {
    app.mark_end()
  }

  if ui.is_pressed(:escape, help: "cancel") { app.mode = :browsing }
}

fn moving_keys(edit app: App, from: Tile) {
  name = app.hall().racks[from].name
  if ui.is_pressed(:enter, help: "put down rack {name}") { app.put_down_rack(from) }
  if ui.is_pressed(:escape, help: "cancel") { app.mode = :browsing }
}

table finishing(pen: Pen) -> Str {
  :lay          => "lay a tray on the line that you draw"
  :set_capacity => "set the capacity on the line that you draw"
  :erase        => "erase the trays on the line that you draw"
}

fn drawing_keys(edit app: App, pen: Pen) {
  if ui.is_pressed(:enter, help: finishing(pen)) { app.finish_line() }
  if ui.is_pressed(:escape, help: "cancel") { app.mode = :browsing }
}

fn cursor_keys(edit app: App) {
  for direction in Direction.all {
    (key, letter, capital) = arrow(direction)
    if ui.is_pressed(key) or ui.is_pressed(:char(letter)) { app.move(direction, 1) }
    if ui.is_pressed(key, mods: :shift) or ui.is_pressed(:char(capital)) {
      app.move(direction, long_stride)
    }
  }
}
