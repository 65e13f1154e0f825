// Writing the pull sheets, flagging those that are out of date, and prints that fail.
import io
import random
import system { FakeDisk }
import ../fixtures { between, hall_with, planned }
import ../pair { Cable, Side }
import ../random_halls
import ../sheets
import ./desk { Desk, approach, hall_gap, one_tray, second_tray }

with Fs, Disk, FileInfo, FileControl = FakeDisk.new()

fn printed_cover() -> Text { io.read_text("hall/pull-sheets.txt").cut('\x0c').0 }

test "README.md's keys lead from an empty hall to a printed sheet" {
  var desk = Desk.new()
  desk.press("jrLrktH\r\rjeLeAcme\r")
  expect desk.cell("A2") == " 01" and desk.cell("F2") == " 02" and desk.status(1) is :exposed
  desk.press("jtH\r\rp")
  expect desk.screen.contains("1 of 1 pair protected")
  expect desk.screen.count("7 m cable for 6.8 m, planned") == 2
  page = io.read_text("hall/pull-sheets.txt").split('\x0c').list()[1]
  expect page.starts_with(
    "PULL SHEET: pair 1, Acme\nFrom rack 01 at A2 to rack 02 at F2\nProtected"
  )
  expect page.contains("Along the tray east, from A1 to F1  3.000 m")
}

test "p writes the sheets that v shows, and can't be undone" {
  var desk = Desk.new()
  desk.press("{one_tray}{second_tray}p")
  expect desk.screen.contains("Wrote 1 pull sheet to hall/pull-sheets.txt.")
  expect io.read_text("hall/pull-sheets.txt").contains("Cable 1B: pull a 7 m cable")
  desk.press("u")
  expect desk.screen.contains("nothing to undo")
  desk.press("v")
  expect desk.screen.contains("Cable 1A: pull a 7 m cable")
}

test "p prints the routes that are on the screen, even if the router could do better" {
  var hall = hall_with("A2 E2", ["A1 E1", "A3 E3"])
  hall.pairs[1] = between("A2", "E2", planned("A1 E1"), planned("A1 E1"))
  hall.pairs[2] = between("A2", "E2")
  var desk = Desk.with_hall(hall)
  desk.press("p")
  expect io.read_text("hall/pull-sheets.txt").count("PULL SHEET") == 1
  expect desk.screen.contains("Wrote 1 pull sheet ") and desk.screen.contains("EXPOSED")
}

test "the sheets that p writes are those of the plan that it leaves, whatever was opened" (
  seed: u64,
) {
  var rng = random.new(seed), hall = random_halls.any_hall(edit rng)
  random_halls.crowd(edit rng, edit hall)
  for side in Side.all {
    if rng.below(2) == 0 { random_halls.install_anywhere(edit rng, edit hall, 1, side) }
  }

  if edit hall.pairs[1].a is some(cable) { cable.is_installed = rng.below(2) == 0 }
  var desk = Desk.with_hall(hall)
  desk.press("p")
  expect io.read_text("hall/pull-sheets.txt")
    == sheets.all(desk.app.plan.value, "hall", Clock.now())
  for _, pair in desk.app.hall().pairs {
    expect pair.sheet == if pair.has_planned_cable() { :current } else { :unprinted }
  }
}

test "a new print cancels a removed pair's sheet, even after the hall is reopened" {
  var desk = Desk.sample()
  replaces = "This print replaces all earlier sheets.\n"
  only = "\nDon't pull any other pair.\n"
  desk.press("p")
  expect printed_cover().contains("{replaces}It has sheets for pairs 2, 3, 4.{only}")
  desk.press("NDy")
  desk = Desk.open()
  for _ in 0..2 {
    desk.press("p")
    expect printed_cover().contains("{replaces}It has sheets for pairs 2, 3.{only}")
  }

  desk.press("NDyp")
  expect printed_cover().contains("{replaces}It has a sheet for pair 2.{only}")
  desk.press("bp")
  expect printed_cover().contains("{replaces}There's nothing to pull. Don't pull any pair.\n")
}

test "a route that moves after its sheet was printed isn't taken as pulled without asking" {
  var desk = Desk.new()
  desk.press("{one_tray}p{second_tray}oy")
  expect desk.screen.contains("Take back the printed sheet: pair 1.")
    and desk.screen.contains("reprint")
  desk.press("b")
  expect desk.screen.contains("has changed since") and not desk.pair(1).is_installed(:b)
  desk.press("npb")
  expect desk.pair(1).is_installed(:b) and not desk.screen.contains("reprint")
}

test "a sheet that says to leave a cable is called back when that cable is taken out" {
  var desk = Desk.new()
  desk.press("{one_tray}{second_tray}ap")
  expect io.read_text("hall/pull-sheets.txt").contains("Cable 1A: 7 m, ALREADY INSTALLED")
  desk.press("ay")
  expect desk.screen.contains("Take back the printed sheet: pair 1.")
    and desk.screen.contains("reprint")
}

test "a sheet is called back when its rack's name, its customer or its slack changes" {
  var desk = Desk.new()
  desk.press("{one_tray}{second_tray}p{each("krCore\r", "mBolt\r", "s\t\t0.7\r")}")
  expect desk.screen.contains("Take back the printed sheet: pair 1.")
    and desk.screen.contains("reprint")
}

test "a new approach flags a sheet only if the pair has a gap" {
  var desk = Desk.sample()
  desk.press("p{approach("1.501")}")
  expect not desk.screen.contains("reprint")
  desk.press("{hall_gap("1")}p{approach("1.5")}")
  expect desk.app.notice.text.contains("Take back the printed sheet: pairs 2, 3, 4.")
}

test "removing a pair calls back its sheet" {
  var desk = Desk.new()
  desk.press("{one_tray}pDy")
  expect desk.screen.contains("Removed pair 1. Take back the printed sheet: pair 1.")
}

test "sheets that can't be written don't count as printed" {
  var desk = Desk.new()
  desk.press(one_tray)
  io.make_folders("hall/pull-sheets.txt")
  desk.press("p")
  expect desk.screen.contains("couldn't be written") and desk.pair(1).sheet is :unprinted

  // Nor can it tell what's there now.
  expect desk.app.notice.text.ends_with(". Don't hand out pull-sheets.txt.")
}

test "a print that the plan can't record leaves no sheets to hand out, and keeps undo" {
  var desk = Desk.new()
  desk.press(one_tray)
  io.remove("hall/plan.json")
  io.make_folders("hall/plan.json")
  desk.press("p")
  expect desk.screen.contains("couldn't be saved") and not io.exists("hall/pull-sheets.txt")
  expect desk.app.history.size == 4
}

test "a print that can't be written leaves the earlier sheets alone" {
  var desk = Desk.new()
  desk.press("{one_tray}p{second_tray}oy")
  earlier = io.read_text("hall/pull-sheets.txt")
  Fs.free_bytes = 0
  desk.press("p")
  expect io.read_text("hall/pull-sheets.txt") == earlier and desk.screen.contains("reprint")
}

test "wherever the disk fails in a print, there are sheets only if the plan knows of them" {
  var desk = Desk.new()
  desk.press(one_tray)
  steps_that_work = each(0..=20)
  Fs.failing_changes = [steps_that_work]
  desk.press("p")
  is_done = desk.screen.contains("Wrote 1 pull sheet")
  expect io.exists("hall/pull-sheets.txt") == is_done
  expect (desk.pair(1).sheet is :current) == is_done
  expect desk.app.history.is_empty() == is_done
  if is_done { expect desk.is_saved() }

  // The last try gets past every step.
  if steps_that_work == 20 { expect is_done and not Fs.failing_changes.is_empty() }
}
