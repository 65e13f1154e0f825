// Moving a rack, with its pairs.
import io
import system { FakeDisk }
import ../change
import ../fixtures { at, line }
import ../notice { Notice }
import ../pair { Cable, Pair, Side }
import ../sample
import ./desk { Desk }

with Fs, Disk, FileInfo, FileControl = FakeDisk.new()

// Whether a pair's cables take these routes, with these stock lengths. Either may be A.
fn has_cables(pair: Pair, one: (Str, Int), other: (Str, Int)) -> Bool {
  wanted =
    [one, other].map(((corners, meters)) => Cable { route: line(corners), length: 1000 * meters })
  wanted.all(cable => pair.a == cable or pair.b == cable)
}

test "M moves a rack, which the screen names on the way, and that's saved" {
  var desk = Desk.sample()
  fresh = copy desk.app.hall()
  desk.press_at("F3", "M")
  for _ in 0..2 {
    expect desk.screen.contains("put down rack 13")
    desk.press("j")
  }

  desk.press("\r")
  expect desk.app.notice == Notice { text: "Moved rack 13 from F3 to F5." }
  for _ in 0..2 {
    expect desk.cell("F5") == " 13" and desk.cell("F3") == " · " and desk.app.mode is :browsing
    expect desk.app.hall().pairs == fresh.pairs and desk.app.hall().trays == fresh.trays
    desk = Desk.open()
    desk.press("")
  }

  desk.move_rack("F5", "F4")
  expect not desk.cell("F4").contains("13")
  desk.press("z")
  expect desk.cell("F4") == " 13"
}

test "a move can protect a pair, and one u takes it all back" {
  var desk = Desk.sample()
  fresh = copy desk.app.hall()
  desk.press("nn")
  desk.move_rack("G12", "K8")
  expect desk.screen.contains("Pair 3: Cirrus Health") and desk.screen.contains("4 of 4 pairs")
  expect has_cables(desk.pair(3), ("C4 L4 L8", 15), ("B3 B7 K7", 15))
  expect desk.screen.count("15 m cable for 11.6 m") == 2
  desk.press("v")
  expect desk.screen.contains("rack C1 at K8")
  desk.press("\x1bu")
  expect desk.app.hall() == fresh and desk.app.hall().racks.keys() == fresh.racks.keys()
  expect desk.screen.contains("EXPOSED") and desk.app.history.is_empty() and desk.is_saved()
}

test "a move reroutes the rack's pair, and leaves the others" {
  var desk = Desk.sample()
  fresh = copy desk.app.hall().pairs
  desk.press("N")
  desk.move_rack("E8", "C5")
  expect desk.status(4) is :protected and has_cables(desk.pair(4), ("J4 C4", 10), ("J2 B2 B5", 15))
  expect desk.screen.contains("10 m cable for 8 m")
    and desk.screen.contains("15 m cable for 10.4 m")
  expect [1, 2, 3].all(id => desk.pair(id) == fresh[id])
}

test "a moved pair keeps its gap" {
  var desk = Desk.sample()
  desk.press("Nd2\r")
  desk.move_rack("E8", "C5")
  expect desk.screen.contains("Gap: 2 m") and desk.screen.contains("Clearance: 3 m")
  expect desk.status(4) is :protected
  expect has_cables(desk.pair(4), ("J2 B2 B4 C4", 15), ("J4 L4 L7 B7 B5", 15))
  expect desk.screen.contains("15 m cable for 10.4 m")
    and desk.screen.contains("15 m cable for 14 m")
}

test "a move that exposes a pair says so" {
  var desk = Desk.sample()
  desk.move_rack("J3", "J5")
  expect Side.all.all(side => desk.pair(4).cable(side)?.route.first() == at("J4"))
  expect desk.screen.contains("Moved rack 17 from J3 to J5. No longer protected: pair 4.")
  expect desk.status(4) is :exposed and desk.screen.contains("2 of 4 pairs protected")
}

test "a rack can go where no tray serves it, and its pair has cables again when it's back" {
  var desk = Desk.sample()
  desk.press("nn")
  desk.move_rack("G12", "G13")
  expect desk.screen.contains("NO CABLES") and desk.screen.contains("Lost a route: pair 3.")
  desk.move_rack("G13", "G12")
  expect desk.status(3) is :exposed
  expect desk.screen.contains("15 m cable for 11.6 m")
    and desk.screen.contains("20 m cable for 16.4 m")
}

test "a move that's refused, canceled or to the rack's own tile changes nothing" {
  var desk = Desk.sample()
  saved = io.read("hall/plan.json")
  desk.press_at("A1", "M")
  expect desk.screen.contains("There's no rack at A1.") and desk.app.mode is :browsing
  desk.move_rack("F3", "G3")
  expect desk.screen.contains("there's already a rack at G3") and desk.screen.contains("rack 13")
  desk.press("\x1b")
  expect desk.app.mode is :browsing
  desk.move_rack("F3", "F3")
  expect desk.screen.contains("Nothing changed.") and desk.app.mode is :browsing
  desk.press("u")
  expect desk.screen.contains("nothing to undo") and io.read("hall/plan.json") == saved
}

test "after a tile is refused, she can choose another" {
  var desk = Desk.sample()
  desk.press_at("F3", "Ml\rjj\r")
  expect desk.screen.contains("Moved rack 13 from F3 to G5.")
}

test "a moved rack doesn't become the newest, or stop being it" {
  var desk = Desk.new()
  desk.press("rlrr\t1.2\r")
  desk.move_rack(each("A1", "B1"), "C3")
  if each(false, true) { desk = Desk.open() }
  desk.press_at("E5", "r")
  expect desk.screen.contains("Rack 03, panel at 1.2 m")
}

test "a rack can be moved once its installed cable is marked as taken out" {
  var desk = Desk.sample()
  desk.move_rack("I3", "I1")
  expect desk.screen.contains("Can't do that: pair 2 has an installed cable.")
  expect desk.app.hall() == sample.plan().hall and desk.is_saved()
  desk.press("\x1bnay")
  desk.move_rack("I3", "I1")
  expect desk.pair(2).to == at("I1")
}

test "moving a held pair's rack asks first, and undo holds it again" {
  var desk = Desk.sample()
  desk.press("p")
  printed = copy desk.app.hall()
  desk.move_rack("G12", "K8")
  expect desk.screen.contains("Release pair 3?")
  desk.press(each("n", "\x1b"))
  expect desk.app.hall() == printed and desk.is_saved() and desk.app.mode is :browsing

  desk.move_rack("G12", "K8")
  desk.press("y")
  expect desk.screen.contains("Moved rack C1 from G12 to K8. Take back the printed sheet: pair 3.")
  expect desk.status(3) is :protected and [1, 2, 4].all(id => desk.pair(id) == printed.pairs[id])
  desk.press("u")
  expect desk.app.hall() == printed
}

test "a move releases a held pair even where it gets the same cables again" {
  var desk = Desk.sample()
  desk.press("p")
  printed = desk.pair(3)
  desk.move_rack("G12", "F11")
  expect desk.screen.contains("Release pair 3?")
  desk.press("y")
  expect desk.pair(3) == Pair { ..printed, to: at("F11"), sheet: :outdated, is_held: false }
}

test "wherever the disk fails in a move, the screen and the file each have all of it or none" {
  var desk = Desk.sample()
  (fresh, moved) = (sample.plan(), change.apply(sample.plan(), :move_rack(at("G12"), at("K8"))))
  steps_that_work = each(0..=8)
  Fs.failing_changes = [steps_that_work]
  desk.move_rack("G12", "K8")
  is_done = desk.screen.contains("Moved rack")
  expect is_done or desk.screen.contains("couldn't be saved")
  expect desk.app.hall() == if is_done { moved.hall } else { fresh.hall }
  expect desk.app.history.size == Int(is_done)
  expect desk.is_saved() or (not is_done and Desk.open().app.hall() == moved.hall)

  // The last try gets past every step.
  if steps_that_work == 8 { expect is_done }
}
