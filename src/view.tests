// The cursor, the map and the help. The screen's other tests are in view/, by subject.
import io
import system { FakeDisk }
import ./view/desk { Desk, one_tray, second_tray }

with Fs, Disk, FileInfo, FileControl = FakeDisk.new()

test "arrows and letters move the cursor, which stops at the edge" {
  var desk = Desk.new()
  desk.press("\x1b[C\x1b[BLj")
  expect "{desk.app.cursor}" == "G3" and desk.screen.contains("G3")
  desk.press("HHK")
  expect "{desk.app.cursor}" == "A1"
}

test "the map scrolls only as far as it must to show the cursor" {
  var desk = Desk.new()
  desk.press("LLLLLL")
  expect desk.screen.lines()[1].contains("AE") and "{desk.app.origin}" == "S1"
  desk.press("H")
  expect "{desk.app.origin}" == "S1"
}

test "a route is drawn only along the branches that it takes" {
  var desk = Desk.new()
  desk.press("{one_tray}{second_tray}lltjj\r\r")
  expect desk.screen.contains(" ═════════════ ") and desk.screen.contains(" │ ")
}

test "z switches the racks that are under trays between the tray and their names" {
  var desk = Desk.sample()
  desk.press_at("D3", "tllllll\r\r")
  saved = io.read("hall/plan.json")
  expect desk.screen.lines()[4].contains("NET ╶─────────────────╴ ")
  desk.press("z")
  expect desk.screen.lines()[4].contains("NET 11 12 13 14 15 16 17")
  expect io.read("hall/plan.json") == saved
  desk.press("z")
  expect desk.screen.lines()[4].contains("NET ╶─────────────────╴ ")
  expect io.read("hall/plan.json") == saved and desk.app.history.size == 1
}

test "? lists the keys" {
  var desk = Desk.new()
  desk.press("?")
  expect desk.screen.contains("place a rack") and desk.screen.contains("move the rack")
  expect desk.screen.contains("Esc               clear a warning")
    and desk.screen.contains("remove the pair")
}

test "a screen of any size can be drawn" (columns: u8, rows: u8) {
  var desk = Desk.new()
  desk.press("{one_tray}k{each("", "s", "v")}")
  desk.session.resize((columns % 100, rows % 40))
  desk.press("j")
}
