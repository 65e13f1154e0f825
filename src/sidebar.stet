// What's under the cursor.
import extra/term_ui as ui
import ./app { App }
import ./units { meters }

const width = 34

pub fn show(app: App) {
  ui.panel("{app.cursor}", width: :fixed(width), () => {
    rack = app.hall().racks.get(app.cursor) else return ui.label("Bare floor")
    ui.text("Rack {rack.name}, panel at {meters(rack.panel_height)} m")
  })
}
