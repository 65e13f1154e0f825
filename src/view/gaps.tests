// Setting gaps, the clearance that's shown, and the cables that move to keep a gap.
import io
import system { FakeDisk }
import ../fixtures { line }
import ../pair { Cable, Pair }
import ../tile { Tile }
import ./desk { Desk, approach, hall_gap, has_kept_cables }

with Fs, Disk, FileInfo, FileControl = FakeDisk.new()

// Cable 2B in the sample, and its way round by row 7.
const along_row_4 = Cable { route: line("C4 I4"), length: 10_000 }
const the_long_way = Cable { route: line("C4 B4 B7 L7 L4 I4"), length: 20_000 }

// The tiles that have this mark on a map that hasn't scrolled.
fn tiles_marked(desk: Desk, mark: Char) -> Text {
  var tiles = List<Text>()
  for row, text in desk.screen.lines()[2..14] {
    for x, char in text.char_list()[4..43] {
      if char == mark { tiles.push("{Tile { column: x / 3, row }}") }
    }
  }

  tiles.join(" ")
}

test "the selected pair shows its clearance, outside the approach that s sets" {
  var desk = Desk.sample()
  desk.press("")
  expect desk.screen.contains("3 of 4 pairs protected")
  expect desk.screen.contains("Clearance: 1.897 m, at E7 and F4")
  desk.press("n")
  expect desk.screen.contains("Clearance: 1.2 m, at F2 and F4")
  desk.press(approach("2"))
  expect desk.screen.contains("Clearance: nothing to measure") and desk.is_saved()
  desk.press("u")
  expect desk.screen.contains("Clearance: 1.2 m, at F2 and F4")
}

test "d gives a pair its own gap or the hall's, which is saved and undone" {
  var desk = Desk.sample()
  desk.press("{hall_gap("2")}d1.897\r")
  expect desk.screen.contains("Pair 1 has a gap of 1.897 m.") and desk.status(1) is :protected
  desk.press("d1.898\r")
  expect desk.screen.contains("No longer protected: pair 1.") and desk.is_saved()
  desk.press("d\r")
  expect desk.screen.contains("Nothing changed.") and desk.screen.contains("Gap: 1.898 m")
  desk.press("dhall\r")
  expect desk.screen.contains("Gap: 2 m") and desk.pair(1).own_gap is none
  desk.press("d0\r")
  expect not desk.screen.contains("Gap:") and desk.status(1) is :protected
  desk.press("uu")
  expect desk.screen.contains("Gap: 1.898 m") and desk.is_saved()
}

test "a gap or an approach that isn't a length is refused" {
  var desk = Desk.sample()
  typed = each("-1", "wide")
  desk.press(each("nd{typed}\r", hall_gap(typed), approach(typed)))
  expect desk.screen.contains("type meters") and desk.app.history.is_empty()
}

test "the map marks where a pair is nearest, only if that's too close, and even on a rack's name" {
  var desk = Desk.sample()
  desk.press("d1.897\r")
  expect tiles_marked(desk, '*') == ""
  desk.press("d1.898\r")
  expect tiles_marked(desk, '*') == "F4 E7"
  desk.press_at("F4", "r")
  expect tiles_marked(desk, '*') == "F4 E7"
  desk.press("z")
  expect tiles_marked(desk, '*') == "F4 E7" and desk.screen.contains("*18")
  desk.press("n")
  expect tiles_marked(desk, '*') == ""
}

test "a cable moves as soon as it's too close, and comes back only on o" {
  var desk = Desk.sample()
  fresh = desk.pair(2)
  desk.press("nd1.2\r")
  expect desk.status(2) is :protected and desk.pair(2) == Pair { ..fresh, own_gap: 1200 }
  desk.press("d1.201\r")
  expect desk.pair(2).a == fresh.a and desk.pair(2).b == the_long_way
  expect desk.screen.contains("20 m cable for 15.8 m") and desk.screen.contains("Clearance: 3 m")
  desk.press("d0\r")
  expect desk.pair(2).b == the_long_way
  desk.press("o")
  expect desk.pair(2).a == fresh.a and desk.pair(2).b == along_row_4
}

test "the hall's gap moves the planned cables that it must, and leaves the rest" {
  var desk = Desk.sample()
  fresh = copy desk.app.hall().pairs
  desk.press(hall_gap("2"))
  expect desk.app.notice.text == "Changed the settings. No longer protected: pair 1."
  expect [1, 2, 3, 4].map(id => desk.status(id)) == [:too_close, :protected, :exposed, :protected]
  expect desk.pair(2).b == the_long_way and [1, 4].all(id => desk.pair(id) == fresh[id])
  expect desk.screen.contains("2 of 4 pairs protected")
  desk.press("f")
  expect desk.app.selected == 3
  desk.press("f")
  expect desk.app.selected == 1

  desk.press("d1.898\rdhall\r{approach("2")}")
  for _ in 0..2 {
    expect desk.status(1) is :protected and desk.screen.contains("Clearance: 2.545 m")
    desk = Desk.open()
    desk.press("")
  }
}

test "a new pair keeps the hall's gap, unless there's nothing to measure" {
  var desk = Desk.sample()
  desk.press_at("D3", "{hall_gap("2")}elllllleEcho\r")
  expect desk.pair(5).a?.route == line("D2 J2")
  expect desk.pair(5).b?.route == line("D4 B4 B7 L7 L4 J4")
  expect desk.status(5) is :protected and desk.screen.contains("Clearance: 3 m")
  desk.press_at("E8", "ellllleFoxtrot\r")
  expect desk.status(6) is :protected and desk.screen.count("7 m cable") == 2
  expect desk.screen.contains("Clearance: nothing to measure")
}

test "a pair that's too close names the length that it needs, and moves once that's in stock" {
  var desk = Desk.sample()
  desk.press("s\t\t\t\x153 5 7 10 15\rnd2\r")
  expect desk.pair(2).b == along_row_4 and desk.status(2) is :too_close
  expect desk.screen.contains("Keeping its gap needs a 15.8 m cable.")
  desk.press("s\t\t\t 20\r")
  expect desk.pair(2).b == the_long_way and desk.status(2) is :protected
}

test "both cables move for a gap, and neither does for one that the trays can't keep" {
  var desk = Desk.sample()
  fresh = desk.pair(4)
  desk.press("Nd3.1\r")
  expect desk.pair(4).a?.route == line("J4 L4 L9 E9")
  expect desk.pair(4).b?.route == line("J2 B2 B7 E7")
  expect desk.status(4) is :protected and desk.screen.contains("Clearance: 3.498 m")
  desk.press("ud3.5\r{each("", "o")}")
  expect desk.pair(4) == Pair { ..fresh, own_gap: 3500 } and desk.status(4) is :too_close
  expect desk.screen.contains("The trays as drawn can't keep its gap.")
}

test "a gap that installed and held cables don't keep is set without a question, and names them" {
  var desk = Desk.sample()
  desk.press("p")
  printed = copy desk.app.hall().pairs
  desk.press(hall_gap("2"))
  expect desk.app.dialog is none
    and desk.app.notice.text.contains("No longer protected: pairs 1, 2.")
  expect desk.screen.contains("1 of 4 pairs protected") and desk.screen.contains("Gap: 2 m")
  expect desk.screen.count("TOO CLOSE") == 3 and desk.is_saved()
  for id, was in printed { expect has_kept_cables(was, desk.pair(id)) }
}

test "a held pair stays too close, and its sheet says so, until she says yes to o" {
  var desk = Desk.sample()
  desk.press("pnd2\r")
  expect desk.app.dialog is none and desk.pair(2).b == along_row_4
  expect desk.status(2) is :too_close and desk.pair(2).sheet is :outdated
  expect desk.screen.contains("held by its printed sheet. Press o")

  desk.press("p")
  page = io.read_text("hall/pull-sheets.txt").split('\x0c').list()[1]
  for fact in ["pair 2", "NOT PROTECTED", "Gap: 2 m", "of 1.5 m", "1.2 m, at F2 and F4"] {
    expect page.contains(fact)
  }

  desk.press("o")
  expect desk.screen.contains("Release pair 2?") and desk.pair(2).b == along_row_4
  desk.press("y")
  expect desk.pair(2).b == the_long_way
  expect desk.status(2) is :protected and desk.pair(2).sheet is :outdated
}
