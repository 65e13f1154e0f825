// What a notice says, and how long it stays.
import io
import random
import system { FakeDisk }
import ../notice { Notice }
import ./desk { Desk, one_tray, second_tray }
import ./random_work { do_anything, pick }

with Fs, Disk, FileInfo, FileControl = FakeDisk.new()

// How a notice says that a change hurt pairs or their sheets, or that a save or a print failed.
const bad_news: [Str] = [
  "No longer protected",
  "Lost a route",
  "Take back",
  "couldn't be saved",
  "couldn't be written",
]

// None of these has a notice of its own, whatever is open.
const quiet_keys = "hjklnNgzv?smdtcx\t\x1b"

test "a key that has nothing to work on says why, and changes nothing" {
  var desk = Desk.sample()
  saved = io.read("hall/plan.json")
  for (place, keys, answer) in [
    ("A1", "\r", "No cable runs over A1."),
    ("A1", "R", "Can't do that: there's no rack at A1."),
    ("A1", "x\r", "Nothing changed."),
    ("A1", "c\r", "There's no tray on that line."),
    ("B2", "\x1btll\r", "Nothing changed. The segments keep their capacities, and c changes them."),
    ("C3", "R", "Can't do that: pair 1 ends at that rack."),
    ("C3", "u", "There's nothing to undo."),
  ] {
    desk.press_at(place, keys)
    expect desk.app.notice.text == answer and desk.screen.contains(answer)
  }

  expect io.read("hall/plan.json") == saved
}

test "a pair that loses its protection is named, with the reason" {
  var desk = Desk.new()
  desk.press("{one_tray}{second_tray}x\r")
  expect desk.screen.contains("Erased a tray. No longer protected: pair 1.")
  expect desk.screen.contains("Every route passes A1.")
  desk.press("u")
  expect desk.screen.contains("1 of 1 pair protected") and not desk.screen.contains("Every route")
}

test "a pair that loses a route is named, even if it wasn't protected" {
  var desk = Desk.new()
  desk.press("{one_tray}kc\r1\r")
  expect desk.screen.contains("Set the capacity to 1. Lost a route: pair 1.")
  expect desk.screen.contains("ONE CABLE")
}

test "a pair whose only cable changes its letter hasn't lost a route" {
  var desk = Desk.sample()
  desk.press_at("G11", "nnbc\r1\rby")
  expect desk.pair(3).a is none and desk.status(3) is :one_cable
  desk.move_rack("G12", "H11")
  expect desk.status(3) is :one_cable
  expect desk.app.notice == Notice { text: "Moved rack C1 from G12 to H11." }
  desk.move_rack("H11", "G13")
  expect desk.screen.contains("Moved rack C1 from H11 to G13. Lost a route: pair 3.")
}

test "however a change hurts however many pairs, each list names eight, and all of it shows with the map" {
  (count, named) = each(
    (1, "pair 1"),
    (8, "pairs 1, 2, 3, 4, 5, 6, 7, 8"),
    (9, "pairs 1, 2, 3, 4, 5, 6, 7, 8 and 1 more"),
    (10, "pairs 1, 2, 3, 4, 5, 6, 7, 8 and 2 more"),
    (400, "pairs 1, 2, 3, 4, 5, 6, 7, 8 and 392 more"),
  )
  (place, keys, summary, second_rack) = each(
    ("E2", "MJ\r", "Moved rack E2 from E2 to E7", "E7"),
    ("C1", "x\r", "Erased a tray", "E2"),
    ("A1", "xlllljjhhhh\r", "Erased a tray", "E2"),
    ("A1", "s\t\t\t\x153\r", "Changed the settings", "E2"),
    ("A1", "s100\r", "Changed the settings", "E2"),
  )

  var desk = Desk.with_pairs(count)
  var expected = "{summary}. No longer protected: {named}. Lost a route: {named}."
  if each(true, false) {
    desk.press_at(place, "p{keys}y")
    expected.add(" Take back the printed sheet: {named}.")
  } else {
    desk.press_at(place, keys)
  }

  expect desk.app.notice.text == expected and desk.flowing_text().contains(expected)
  expect desk.cell("A2") == " A2" and desk.cell(second_rack) == " E2" and desk.cell("M8") == " · "
}

test "a notice about hundreds of pairs starts with the move, and goes at Esc" {
  var desk = Desk.with_pairs(400)
  desk.move_rack("E2", "E9")
  expect desk.screen.contains("Moved rack E2 from E2 to E9. No longer protected: pairs 1, 2,")
  desk.press("\x1b")
  expect desk.screen.contains("NO CABLES") and not desk.screen.contains("Moved")
}

test "keys that are typed ahead act, and leave a warning for Esc to clear" {
  var desk = Desk.sample()
  desk.press_at("J3", "Mjj\rlnf")
  expect "{desk.app.cursor}" == "K5" and desk.app.selected == 3
  expect desk.screen.contains("Moved rack 17 from J3 to J5. No longer protected: pair 4.")
  desk.press("\x1b")
  expect not desk.screen.contains("Moved rack")

  desk.press_at("A1", "r")
  expect desk.screen.contains("is at A1")
  desk.press("l")
  expect not desk.screen.contains("is at A1")
}

test "whatever she does, bad news stays until Esc, and any other notice until the next key" (
  seed: u64,
) {
  var rng = random.new(seed), desk = Desk.sample()
  for _ in 0..15 {
    Fs.failing_changes = if rng.below(3) == 0 { [rng.below(12)] } else { [] }
    do_anything(edit desk, edit rng)
    if desk.question() is not none { desk.press("y") }
    var expected = copy desk.app.notice.text
    is_bad = bad_news.any(words => expected.contains(words))
    for _ in 0..4 {
      key = Char(pick(edit rng, quiet_keys.bytes))
      is_covered = desk.app.dialog is some(:reader(_, _))
      if not is_bad or (key == '\x1b' and not is_covered) { expected = "" }
      desk.press("{key}")
      expect desk.app.notice.text == expected
      if desk.app.dialog is none { expect desk.flowing_text().contains(expected) }
    }

    desk.back_out()
  }
}
