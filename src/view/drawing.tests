// Placing racks, laying trays and typing the settings.
import random
import system { FakeDisk }
import ../fixtures { at }
import ./desk { Desk, one_tray }
import ./random_work { pick }

with Fs, Disk, FileInfo, FileControl = FakeDisk.new()

test "an empty hall suggests each step in turn, and a new rack gets a free number and a panel that fits" {
  var desk = Desk.new()
  desk.press("")
  expect desk.screen.contains("│Move with the arrows")
  desk.press("s\t1.8\rr")
  expect desk.screen.contains("Rack 01, panel at 1.8 m")
  desk.press("r03\rlr")
  expect desk.screen.contains("Rack 02, panel") and desk.screen.contains("│Press t to draw a tray.")
  desk.press("lr")
  expect desk.screen.contains("Rack 04, panel")
  desk.press_at("C2", "thh\r\r")
  expect desk.screen.contains("│Press e on one rack")
}

test "a new rack is numbered, and is as tall as the one before" {
  var desk = Desk.new()
  desk.press("rrCore-7\t1.8\rlr")
  expect desk.screen.contains("e-7 02") and desk.screen.contains("Rack 02, panel at 1.8 m")
  expect desk.is_saved()
}

test "a new rack is as tall as the newest one, after an older one is removed" {
  var desk = Desk.new()
  desk.press("rlrlrr\t1.2\rhhRlllr")
  expect desk.screen.contains("Rack 04, panel at 1.2 m")
}

test "a form stays open until it's right or canceled" {
  var desk = Desk.new()
  desk.press("rr\ttall\r")
  expect desk.screen.contains("Panel height (m): type meters") and desk.app.dialog is not none
  desk.press("\x153\r")
  expect desk.screen.contains("would be above the trays") and desk.app.dialog is not none
  desk.press("\x1b")
  expect desk.screen.contains("panel at 2 m") and desk.app.dialog is none
}

test "a tray is laid along the line that's drawn, less the steps that were taken back" {
  var desk = Desk.new()
  desk.press("tllljjk")
  expect desk.screen.contains("++++++++++++") and desk.app.hall().trays.is_empty()
  desk.press("\r12\r")
  expect desk.screen.contains(" ╶────────┐ ") and desk.screen.contains("Tray with 0 of 12 cables")
  expect desk.app.hall().trays.size == 5
}

test "trays that are drawn side by side stay apart, and get the last capacity" {
  var desk = Desk.new()
  desk.press("tll\r7\rjthh\r\r")
  expect desk.screen.count(" ╶─────╴ ") == 2 and desk.screen.contains("Tray with 0 of 7 cables")
}

test "a line that adds no segment asks for no capacity, and says how to change one" {
  var desk = Desk.new()
  desk.press_at("B2", "tll\r6\r")
  desk.press_at("D3", "tll\r6\r")
  desk.press_at("D2", "tj\r")
  expect desk.app.dialog is none and desk.app.mode is :browsing
  expect desk.app.hall().are_joined(at("D2"), at("D3")) and desk.is_saved()
  expect desk.screen.contains(
    "Joined the trays. The segments keep their capacities, and c changes them."
  )

  desk.press_at("B2", "tlll\r")
  expect desk.screen.contains("Capacity (cables)")
  desk.press("1\r")
  for segment, tray in desk.app.hall().trays {
    expect tray.capacity == if segment == at("E2") { 1 } else { 6 }
  }

  expect desk.app.hall().trays.size == 7
}

test "every capacity that she's asked for goes to a segment, and no other gets one" (seed: u64) {
  var rng = random.new(seed), desk = Desk.new()
  for typed in 1..=12 {
    before = copy desk.app.hall().trays
    desk.press(pick(edit rng, ["t", "t", "c"]))
    for _ in 0..rng.below(4) { desk.press(pick(edit rng, ["h", "j", "k", "l"])) }
    desk.press("\r")
    is_asked = desk.app.dialog is not none
    if is_asked { desk.press("{typed}\r") }
    trays = copy desk.app.hall().trays
    expect is_asked == trays.any((_, tray) => tray.capacity == typed)
    for segment, tray in trays {
      expect tray.capacity == typed or tray.capacity == before.get(segment)?.capacity
    }

    desk.back_out()
  }
}

test "a line can change capacities, erase or be dropped" {
  var desk = Desk.new()
  desk.press("tlll\r\rch\r0\r")
  expect desk.screen.contains("type 1 or more")
  desk.press("\x7f5\r")
  expect desk.app.hall().trays.values().map(tray => tray.capacity) == [24, 24, 5, 5]
  desk.press("xhh\x1b")
  expect desk.app.hall().trays.size == 4
  desk.press("xl\r")
  expect desk.app.hall().trays.size == 2 and desk.app.mode is :browsing
}

test "the settings decide which lengths are picked" {
  var desk = Desk.new()
  desk.press("{one_tray}s0.5\t3\t0\t\x158, 4.9 5.25\r")
  expect desk.screen.contains("5.25 m cable for 5 m")
  expect desk.app.hall().settings.stock == [4900, 5250, 8000]
}

test "stock lengths that can't be read are refused" {
  var desk = Desk.new()
  desk.press("s\t\t\t\x15{each("", "2,5", "3 0", "3 m")}\r")
  expect desk.screen.contains("Stock lengths (m): type meters") and desk.app.history.is_empty()
}
