// Who would lose service without the tray under the cursor.
import system { FakeDisk }
import ./desk { Desk, one_tray, second_tray }

with Fs, Disk, FileInfo, FileControl = FakeDisk.new()

test "the cursor on a tray shows who would lose service without it" {
  var desk = Desk.new()
  desk.press("{one_tray}khh")
  expect desk.screen.contains("1 pair would lose service") and not desk.screen.contains("nobody")
  desk.press("llj{second_tray}")
  expect desk.screen.contains("nobody would lose service")
  expect desk.screen.contains("1 pair would keep one link")
}

test "the panel doesn't say that nobody would lose service where the only installed cable runs" {
  var desk = Desk.new()
  desk.press("{one_tray}{second_tray}akk")
  expect desk.screen.contains("1 pair would lose the only") and not desk.screen.contains("nobody")
  desk.press("b")
  expect desk.screen.contains("nobody would lose service")
}

test "Enter lists a tray's customers when there are too many for the panel" {
  var desk = Desk.new()
  desk.press(one_tray)
  for number in 2..=12 {
    desk.press("ehhhheThe company with the long name no. {number}\rllll")
  }

  desk.press("k")
  expect desk.screen.contains("12 pairs would lose service")
  desk.press("\r")
  expect desk.screen.contains("  1 Acme") and desk.screen.contains("  11 The company")
  desk.press("q")
  expect desk.app.dialog is none and not desk.session.has_quit()
}

test "a list that's longer than the screen leaves nobody out as it's paged through" {
  var desk = Desk.new()
  desk.press("{one_tray}kchhhh\r99\rjllll")
  for number in 2..=30 { desk.press("ehhhheCo {number}.\rllll") }
  desk.press("k\r")
  var seen = copy desk.screen
  expect seen.contains("30 pairs would lose service") and not seen.contains("30 Co 30.")
  desk.press("\x1b[6~")
  seen.add(desk.screen)
  for number in 2..=30 { expect seen.contains("  {number} Co {number}.") }
}
