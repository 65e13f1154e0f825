// What a notice says, and how long it stays.
import io
import random
import system { FakeDisk }
import ../app { Notice }
import ./desk { Desk, one_tray, second_tray }
import ./random_work { do_anything, pick }

with Fs, Disk, FileInfo, FileControl = FakeDisk.new()

// How a notice says that a change hurt pairs or their sheets, or that a save or a print failed.
const bad_news: [Str] = [
  "No longer protected",
  "Lost a route",
  "Take back",
  "couldn't be saved",
  "couldn't be written",
]

// None of these has a notice of its own, whatever is open.
const quiet_keys = "hjklnNgzv?smdtcx\t\x1b"

test "a key that has nothing to work on says why, and changes nothing" {
  var desk = Desk.sample()
  saved = io.read("hall/plan.json")
  for (place, keys, answer) in [
    ("A1", "\r", "No cable runs over A1."),
    ("A1", "R", "Can't do that: there's no rack at A1."),
    ("A1", "x\r", "Nothing changed."),
    ("A1", "c\r", "There's no tray on that line."),
    ("B2", "\x1btll\r", "Nothing changed. The segments keep their capacities, and c changes them."),
    ("C3", "R", "Can't do that: pair 1 ends at that rack."),
    ("C3", "u", "There's nothing to undo."),
  ] {
    desk.press_at(place, keys)
    expect desk.app.notice.text == answer and desk.screen.contains(answer)
  }

  expect io.read("hall/plan.json") == saved
}

test "a pair that loses its protection is named, with the reason" {
  var desk = Desk.new()
  desk.press("{one_tray}{second_tray}x\r")
  expect desk.screen.contains("Erased a tray. No longer protected: pair 1.")
  expect desk.screen.contains("Every route passes A1.")
  desk.press("u")
  expect desk.screen.contains("1 of 1 pair protected") and not desk.screen.contains("Every route")
}

test "a pair that loses a route is named, even if it wasn't protected" {
  var desk = Desk.new()
  desk.press("{one_tray}kc\r1\r")
  expect desk.screen.contains("Set the capacity to 1. Lost a route: pair 1.")
  expect desk.screen.contains("ONE CABLE")
}

test "a pair whose only cable changes its letter hasn't lost a route" {
  var desk = Desk.sample()
  desk.press_at("G11", "nnbc\r1\rby")
  expect desk.pair(3).a is none and desk.status(3) is :one_cable
  desk.move_rack("G12", "H11")
  expect desk.status(3) is :one_cable
  expect desk.app.notice == Notice { text: "Moved rack C1 from G12 to H11." }
  desk.move_rack("H11", "G13")
  expect desk.screen.contains("Moved rack C1 from H11 to G13. Lost a route: pair 3.")
}

test "a move names eight of the pairs that it hurts, as another change does" {
  var desk = Desk.with_pairs(10)
  desk.move_rack("E2", "E9")
  named = "pairs 1, 2, 3, 4, 5, 6, 7, 8 and 2 more."
  expect desk.flowing_text().contains("protected: {named} Lost a route: {named}")
  desk.press_at("C1", "ux\r")
  expect desk.screen.contains("protected: pairs 1, 2, 3, 4, 5, 6, 7, 8 and 2 more.")
}

test "a move that hurts ten printed pairs shows the map and all of its notice" {
  var desk = Desk.new()
  for start in ["B1", "B3"] { desk.press_at(start, "tLllll\r\r") }
  for place in ["C2", "K2"] { desk.press_at(place, "r") }
  for _ in 0..10 { desk.press_at("C2", "eLllleAcme\r") }
  desk.press("p")
  desk.move_rack("K2", "K6")
  desk.press("y")
  named = "pairs 1, 2, 3, 4, 5, 6, 7, 8 and 2 more."
  expect desk.flowing_text().contains(
    "Moved rack 02 from K2 to K6. No longer protected: {named} Lost a route: {named} "
      + "Take back the printed sheet: {named}"
  )
  expect desk.cell("C2") == " 01" and desk.cell("K6") == " 02"
}

test "however a change hurts however many pairs, the map and all of its notice are on the screen" {
  var desk = Desk.with_pairs(each(1, 8, 9, 400))
  count = desk.app.hall().pairs.size
  desk.press("p")
  (place, keys) =
    each(("E2", "MJ\r"), ("A1", "xlllljjhhhh\r"), ("A1", "s\t\t\t\x153\r"), ("A1", "s100\r"))
  desk.press_at(place, "{keys}y")

  first = List.filled_by(min(count, 8), i => "{i + 1}").join(", ")
  rest = if count > 8 { " and {count - 8} more" } else { "" }
  named = "{if count == 1 { "pair" } else { "pairs" }} {first}{rest}."
  expect desk.flowing_text().contains(
    "No longer protected: {named} Lost a route: {named} Take back the printed sheet: {named}"
  )
  expect desk.cell("A2") == " A2" and desk.cell("M8") == " · "
}

test "a notice about hundreds of pairs starts with the move, and goes at Esc" {
  var desk = Desk.with_pairs(400)
  desk.move_rack("E2", "E9")
  expect desk.screen.contains("Moved rack E2 from E2 to E9. No longer protected: pairs 1, 2,")
  desk.press("\x1b")
  expect desk.screen.contains("NO CABLES") and not desk.screen.contains("Moved")
}

test "keys that are typed ahead act, and leave a warning for Esc to clear" {
  var desk = Desk.sample()
  desk.press_at("J3", "Mjj\rlnf")
  expect "{desk.app.cursor}" == "K5" and desk.app.selected == 3
  expect desk.screen.contains("Moved rack 17 from J3 to J5. No longer protected: pair 4.")
  desk.press("\x1b")
  expect not desk.screen.contains("Moved rack")

  desk.press_at("A1", "r")
  expect desk.screen.contains("is at A1")
  desk.press("l")
  expect not desk.screen.contains("is at A1")
}

test "whatever she does, bad news stays until Esc, and any other notice until the next key" (
  seed: u64,
) {
  var rng = random.new(seed), desk = Desk.sample()
  for _ in 0..15 {
    Fs.failing_changes = if rng.below(3) == 0 { [rng.below(12)] } else { [] }
    do_anything(edit desk, edit rng)
    if desk.question() is not none { desk.press("y") }
    var expected = copy desk.app.notice.text
    is_bad = bad_news.any(words => expected.contains(words))
    for _ in 0..4 {
      key = Char(pick(edit rng, quiet_keys.bytes))
      is_covered = desk.app.dialog is some(:reader(_, _))
      if not is_bad or (key == '\x1b' and not is_covered) { expected = "" }
      desk.press("{key}")
      expect desk.app.notice.text == expected
      if desk.app.dialog is none { expect desk.flowing_text().contains(expected) }
    }

    desk.back_out()
  }
}
