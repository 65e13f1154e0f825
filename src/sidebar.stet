// What's under the cursor.
import extra/term_ui as ui
import ./app { App }
import ./units { meters }

const width = 34

pub fn show(app: App) {
  ui.panel("{app.cursor}", width: :fixed(width), () => {
    (rack, tray) = (app.hall().racks.get(app.cursor), app.hall().trays.get(app.cursor))
    if rack is some(found) {
      ui.text("Rack {found.name}, panel at {meters(found.panel_height)} m")
    }

    if tray is some(found) {
      ui.text("Tray for {found.capacity.with_noun("cable", "cables")}")
    }

    if rack is none and tray is none { ui.label("Bare floor") }
  })
}
