// A Session runs the view with no terminal.

data Desk { app: App, session: ui.Session, screen: Text = "" }

fn Desk.new() -> Desk { Desk { app: App {}, session: ui.Session.new((80, 24)) } }

fn Desk.press(edit self, keys: Str) {
  @session.send_keys(keys, uses_alt: false)
  frame = @session.render((edit provider) => with ui.View = edit provider { show(edit @app) })
  @screen = frame.text()
}

test "arrows and letters move the cursor, which stops at the edge" {
  var desk = Desk.new()
  desk.press("\x1b[C\x1b[BLj")
  expect "{desk.app.cursor}" == "G3" and desk.screen.contains("G3")
  desk.press("HHK")
  expect "{desk.app.cursor}" == "A1"
}

test "the map scrolls only as far as it must to show the cursor" {
  var desk = Desk.new()
  desk.press("LLLLLL")
  expect desk.screen.lines()[0].contains("AE") and "{desk.app.origin}" == "R1"
  desk.press("H")
  expect "{desk.app.origin}" == "R1"
}
