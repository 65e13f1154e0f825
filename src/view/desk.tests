// A Desk runs the view with no terminal, on a hall in the folder "hall". A test provides a fake
// disk, presses keys at a Desk and reads its screen.
import io
import extra/term_ui as ui
import ../app { App }
import ../fixtures { at, between, hall_with, planned }
import ../hall { Hall, PairId }
import ../pair { Pair, Side, Status }
import ../plan { Plan }
import ../sample
import ../store { PlanFile }
import ../view

pub data Desk { app: App, session: ui.Session, screen: Text = "" }

fn Desk.running(take app: App) -> Desk { Desk { app, session: ui.Session.new((80, 24)) } }

// The hall isn't routed, or saved, until the first change.
pub fn Desk.with_hall(take hall: Hall) -> Desk {
  io.make_folders("hall")
  Desk.running(App.new(PlanFile.new("hall"), Plan.of(hall)))
}

pub fn Desk.new() -> Desk { Desk.with_hall(Hall {}) }

// This many protected pairs, between racks at A2 and E2.
pub fn Desk.with_pairs(count: Int) -> Desk {
  var hall = hall_with("A2 E2", ["A1 E1", "A3 E3"], capacity: count)
  for id in 1..=count {
    hall.pairs[id] = between("A2", "E2", planned("A1 E1"), planned("A3 E3"))
  }

  Desk.with_hall(hall)
}

// Starts the program on what's in the folder.
pub fn Desk.open() -> Desk {
  var file = PlanFile.new("hall")
  plan = file.load() else panic("there's no plan to open")
  Desk.running(App.new(file, plan))
}

pub fn Desk.sample() -> Desk {
  io.make_folders("hall")
  var file = PlanFile.new("hall")
  file.save(sample.plan())
  Desk.open()
}

// Keys that draw racks at A2 and E2, a tray from A1 to E1, and a pair for Acme. The cursor ends on
// E2.
pub const one_tray = "jrllllrkthhhh\r\rjelllleAcme\r"

// Adds a tray from E3 to A3, where the cursor ends.
pub const second_tray = "jthhhh\r\r"

pub fn hall_gap(meters: Str) -> Text { "s\t\t\t\t{meters}\r" }
pub fn approach(meters: Str) -> Text { "s\t\t\t\t\t{meters}\r" }

pub fn Desk.press(edit self, keys: Str) {
  @session.send_keys(keys, uses_alt: false)
  frame = @session.render((edit provider) => with ui.View = edit provider { view.show(edit @app) })
  @screen = frame.text()
}

pub fn Desk.press_at(edit self, place: Str, keys: Str) {
  @app.cursor = at(place)
  @press(keys)
}

pub fn Desk.move_rack(edit self, from: Str, to: Str) {
  @press_at(from, "M")
  @press_at(to, "\r")
}

// In the sample, this gives pair 3 a second way, from J9 by J12 to H12.
pub fn Desk.lay_new_tray(edit self) { @press_at("J9", "tjjjhh\r\r") }

// Leaves a form or a line that was refused.
pub fn Desk.back_out(edit self) {
  for _ in 0..2 { @press("\x1b") }
}

pub fn Desk.pair(self, id: PairId) -> Pair { @app.hall().pairs[id] }
pub fn Desk.status(self, id: PairId) -> Status { @pair(id).status(@app.hall().settings) }

pub fn Desk.installed_labels(self) -> List<Text> {
  var labels = List<Text>()
  for id, pair in @app.hall().pairs {
    for side in Side.all {
      if pair.is_installed(side) { labels.push("{id}{side.letter}") }
    }
  }

  labels
}

pub fn Desk.is_saved(self) -> Bool {
  var file = PlanFile.new("hall")
  (file.load() else Plan.empty()).hall == @app.hall()
}

pub fn Desk.question(self) -> Text? {
  if @app.dialog is some(:question(text, _)) { text } else { none }
}

// What the map shows on a tile, if it hasn't scrolled.
pub fn Desk.cell(self, place: Str) -> Text {
  (x, y) = (4 + 3 * at(place).column, 2 + at(place).row)
  @screen.lines()[y].char_list()[x..x + 3].map(char => "{char}").join("")
}

// The screen, with its lines run together.
pub fn Desk.flowing_text(self) -> Text { @screen.words().list().join(" ") }

// Each cable that the pair had has the same route and length.
pub fn has_kept_cables(was: Pair, now: Pair) -> Bool {
  Side.all.all(side => {
    cable = was.cable(side) else return true
    now.cable(side)?.route == cable.route and now.cable(side)?.length == cable.length
  })
}
