// The screen's tests that aren't in view/.
import io
import random
import system { FakeDisk }
import ./app { Notice }
import ./fixtures { at }
import ./view/desk { Desk, one_tray, second_tray }
import ./view/random_work { any_key, pick }

with Fs, Disk, FileInfo, FileControl = FakeDisk.new()

test "arrows and letters move the cursor, which stops at the edge" {
  var desk = Desk.new()
  desk.press("\x1b[C\x1b[BLj")
  expect "{desk.app.cursor}" == "G3" and desk.screen.contains("G3")
  desk.press("HHK")
  expect "{desk.app.cursor}" == "A1"
}

test "the map scrolls only as far as it must to show the cursor" {
  var desk = Desk.new()
  desk.press("LLLLLL")
  expect desk.screen.lines()[1].contains("AE") and "{desk.app.origin}" == "S1"
  desk.press("H")
  expect "{desk.app.origin}" == "S1"
}

test "a new rack is numbered, and is as tall as the one before" {
  var desk = Desk.new()
  desk.press("rrCore-7\t1.8\rlr")
  expect desk.screen.contains("e-7 02") and desk.screen.contains("Rack 02, panel at 1.8 m")
  expect desk.is_saved()
}

test "a new rack is as tall as the newest one, after an older one is removed" {
  var desk = Desk.new()
  desk.press("rlrlrr\t1.2\rhhRlllr")
  expect desk.screen.contains("Rack 04, panel at 1.2 m")
}

test "a form stays open until it's right or canceled" {
  var desk = Desk.new()
  desk.press("rr\ttall\r")
  expect desk.screen.contains("Panel height (m): type meters") and desk.app.dialog is not none
  desk.press("\x153\r")
  expect desk.screen.contains("would be above the trays") and desk.app.dialog is not none
  desk.press("\x1b")
  expect desk.screen.contains("panel at 2 m") and desk.app.dialog is none
}

test "a tray is laid along the line that's drawn, less the steps that were taken back" {
  var desk = Desk.new()
  desk.press("tllljjk")
  expect desk.screen.contains("++++++++++++") and desk.app.hall().trays.is_empty()
  desk.press("\r12\r")
  expect desk.screen.contains(" ╶────────┐ ") and desk.screen.contains("Tray with 0 of 12 cables")
  expect desk.app.hall().trays.size == 5
}

test "trays that are drawn side by side stay apart, and get the last capacity" {
  var desk = Desk.new()
  desk.press("tll\r7\rjthh\r\r")
  expect desk.screen.count(" ╶─────╴ ") == 2 and desk.screen.contains("Tray with 0 of 7 cables")
}

test "a line that adds no segment asks for no capacity, and says how to change one" {
  var desk = Desk.new()
  desk.press_at("B2", "tll\r6\r")
  desk.press_at("D3", "tll\r6\r")
  desk.press_at("D2", "tj\r")
  expect desk.app.dialog is none and desk.app.mode is :browsing
  expect desk.app.hall().are_joined(at("D2"), at("D3")) and desk.is_saved()
  expect desk.screen.contains(
    "Joined the trays. The segments keep their capacities, and c changes them."
  )

  desk.press_at("B2", "tlll\r")
  expect desk.screen.contains("Capacity (cables)")
  desk.press("1\r")
  for segment, tray in desk.app.hall().trays {
    expect tray.capacity == if segment == at("E2") { 1 } else { 6 }
  }

  expect desk.app.hall().trays.size == 7
}

test "every capacity that she's asked for goes to a segment, and no other gets one" (seed: u64) {
  var rng = random.new(seed), desk = Desk.new()
  for typed in 1..=12 {
    before = copy desk.app.hall().trays
    desk.press(pick(edit rng, ["t", "t", "c"]))
    for _ in 0..rng.below(4) { desk.press(pick(edit rng, ["h", "j", "k", "l"])) }
    desk.press("\r")
    is_asked = desk.app.dialog is not none
    if is_asked { desk.press("{typed}\r") }
    trays = copy desk.app.hall().trays
    expect is_asked == trays.any((_, tray) => tray.capacity == typed)
    for segment, tray in trays {
      expect tray.capacity == typed or tray.capacity == before.get(segment)?.capacity
    }

    desk.back_out()
  }
}

test "a line can change capacities, erase or be dropped" {
  var desk = Desk.new()
  desk.press("tlll\r\rch\r0\r")
  expect desk.screen.contains("type 1 or more")
  desk.press("\x7f5\r")
  expect desk.app.hall().trays.values().map(tray => tray.capacity) == [24, 24, 5, 5]
  desk.press("xhh\x1b")
  expect desk.app.hall().trays.size == 4
  desk.press("xl\r")
  expect desk.app.hall().trays.size == 2 and desk.app.mode is :browsing
}

test "a pair is exposed on one tray, and protected once there's a second" {
  var desk = Desk.new()
  desk.press(one_tray)
  expect desk.screen.contains("0 of 1 pair protected") and desk.screen.contains("EXPOSED")
  expect desk.screen.contains(" !━━!━━!━━!━━! ")

  desk.press(second_tray)
  expect desk.screen.contains("1 of 1 pair protected") and not desk.screen.contains("EXPOSED")
  expect desk.screen.contains(" ╺━━━━━━━━━━━╸ ") and desk.screen.contains(" ═════════════ ")
  expect desk.screen.contains("A ━ 7 m cable for 6.2 m, planned")
  expect desk.screen.contains("Tray with 1 of 24 cables")
}

test "a pair needs two racks and a customer" {
  var desk = Desk.new()
  desk.press("e")
  expect desk.screen.contains("has to be on a rack")
  desk.press("rlree")
  expect desk.screen.contains("other rack first")
  desk.press("he \r")
  expect desk.screen.contains("Customer: type a name") and desk.app.hall().pairs.is_empty()
}

test "pairs can be selected, renamed, visited and removed" {
  var desk = Desk.new()
  desk.press("{one_tray}ehhhheBolt\r")
  expect desk.screen.contains("Pair 2: Bolt")
  desk.press("\tmAcme Ltd\rg")
  expect desk.screen.contains("Pair 1: Acme Ltd") and "{desk.app.cursor}" == "E2"
  desk.press("NDy")
  expect desk.screen.contains("Pair 1: Acme Ltd") and not desk.screen.contains("Bolt")
  desk.press("Dyn")
  expect desk.app.selected is none
}

test "the cursor on a tray shows who would lose service without it" {
  var desk = Desk.new()
  desk.press("{one_tray}khh")
  expect desk.screen.contains("1 pair would lose service") and not desk.screen.contains("nobody")
  desk.press("llj{second_tray}")
  expect desk.screen.contains("nobody would lose service")
  expect desk.screen.contains("1 pair would keep one link")
}

test "Enter lists a tray's customers when there are too many for the panel" {
  var desk = Desk.new()
  desk.press(one_tray)
  for number in 2..=12 {
    desk.press("ehhhheThe company with the long name no. {number}\rllll")
  }

  desk.press("k")
  expect desk.screen.contains("12 pairs would lose service")
  desk.press("\r")
  expect desk.screen.contains("  1 Acme") and desk.screen.contains("  11 The company")
  desk.press("q")
  expect desk.app.dialog is none and not desk.session.has_quit()
}

test "a list that's longer than the screen leaves nobody out as it's paged through" {
  var desk = Desk.new()
  desk.press("{one_tray}kchhhh\r99\rjllll")
  for number in 2..=30 { desk.press("ehhhheCo {number}.\rllll") }
  desk.press("k\r")
  var seen = copy desk.screen
  expect seen.contains("30 pairs would lose service") and not seen.contains("30 Co 30.")
  desk.press("\x1b[6~")
  seen.add(desk.screen)
  for number in 2..=30 { expect seen.contains("  {number} Co {number}.") }
}

test "the panel doesn't say that nobody would lose service where the only installed cable runs" {
  var desk = Desk.new()
  desk.press("{one_tray}{second_tray}akk")
  expect desk.screen.contains("1 pair would lose the only") and not desk.screen.contains("nobody")
  desk.press("b")
  expect desk.screen.contains("nobody would lose service")
}

test "D asks before it removes a held pair, unless an installed cable rules that out" {
  var desk = Desk.sample()
  desk.press("pnD")
  expect desk.screen.contains("pair 2 has an installed cable") and desk.app.dialog is none
  printed = copy desk.app.hall()
  desk.press("nnD")
  expect desk.screen.contains("Remove pair 4, for Delta Freight?")
    and desk.screen.contains("printed sheet")
  desk.press(each("n", "\x1b"))
  expect desk.app.hall() == printed and desk.is_saved()
  desk.press("Dy")
  expect desk.app.hall().pairs.keys() == [1, 2, 3]
  desk.press("u")
  expect desk.app.hall() == printed
}

test "the settings decide which lengths are picked" {
  var desk = Desk.new()
  desk.press("{one_tray}s0.5\t3\t0\t\x158, 4.9 5.25\r")
  expect desk.screen.contains("5.25 m cable for 5 m")
  expect desk.app.hall().settings.stock == [4900, 5250, 8000]
}

test "stock lengths that can't be read are refused" {
  var desk = Desk.new()
  desk.press("s\t\t\t\x15{each("", "2,5", "3 0", "3 m")}\r")
  expect desk.screen.contains("Stock lengths (m): type meters") and desk.app.history.is_empty()
}

test "the reason for an exposed pair follows the stock, until that protects it" {
  var desk = Desk.new()

  // Racks at B3 and F6, and the trays of `fixtures.uneven_trays`.
  desk.press("jjlrllllJkkrk")
  desk.press("tlkkhhhh\r\rhhtjjjjlllll\r\rHktllllkkk\r\r")
  desk.press("s\t\t\t\x157\rhhhelllljjjeAcme\r")
  expect desk.screen.contains("EXPOSED")
    and desk.screen.contains("Separate routes need a 8 m cable.")
  desk.press("s\t\t\t\x158\r")
  expect desk.screen.contains("1 of 1 pair protected") and not desk.screen.contains("Separate")
}

test "? lists the keys" {
  var desk = Desk.new()
  desk.press("?")
  expect desk.screen.contains("place a rack") and desk.screen.contains("move the rack")
  expect desk.screen.contains("Esc               clear a warning")
    and desk.screen.contains("remove the pair")
}

test "a route is drawn only along the branches that it takes" {
  var desk = Desk.new()
  desk.press("{one_tray}{second_tray}lltjj\r\r")
  expect desk.screen.contains(" ═════════════ ") and desk.screen.contains(" │ ")
}

test "a screen of any size can be drawn" (columns: u8, rows: u8) {
  var desk = Desk.new()
  desk.press("{one_tray}k{each("", "s", "v")}")
  desk.session.resize((columns % 100, rows % 40))
  desk.press("j")
}

test "a pair that was never printed takes better routes at once" {
  var desk = Desk.sample()
  desk.lay_new_tray()
  expect desk.screen.contains("4 of 4 pairs protected")
}

test "a pair is refused with an ordinary message when the numbers have run out" {
  var desk = Desk.sample()
  (pairs, saved) = (copy desk.app.hall().pairs, io.read_text("hall/plan.json"))
  io.save("hall/plan.json", saved.replace(`"next_pair_id":5`, `"next_pair_id":9223372036854775807`))
  desk = Desk.open()
  desk.press_at("D3", "eleEcho\r")
  expect desk.screen.contains("Can't do that: there are no pair numbers left.")
  expect desk.app.hall().pairs == pairs and desk.is_saved()
}

test "z switches the racks that are under trays between the tray and their names" {
  var desk = Desk.sample()
  desk.press_at("D3", "tllllll\r\r")
  saved = io.read("hall/plan.json")
  expect desk.screen.lines()[4].contains("NET ╶─────────────────╴ ")
  desk.press("z")
  expect desk.screen.lines()[4].contains("NET 11 12 13 14 15 16 17")
  expect io.read("hall/plan.json") == saved
  desk.press("z")
  expect desk.screen.lines()[4].contains("NET ╶─────────────────╴ ")
  expect io.read("hall/plan.json") == saved and desk.app.history.size == 1
}

test "f goes round to a pair that isn't protected, or says that there's none" {
  var desk = Desk.sample()
  desk.press("{each("", "nn", "N")}f")
  expect desk.app.selected == 3 and desk.screen.contains("Every route passes")
  desk.lay_new_tray()
  desk.press("nf")
  expect desk.app.selected == 4 and desk.screen.contains("Every pair is protected.")

  desk = Desk.new()
  desk.press("f")
  expect desk.screen.contains("There are no pairs yet.")
}

test "D names the pair and its customer, and removes it only after a yes" {
  var desk = Desk.sample()
  saved = io.read("hall/plan.json")
  desk.press("nnD")
  expect desk.screen.contains("Remove pair 3, for Cirrus Health?")
    and not desk.screen.contains("sheet")
  desk.press("D{each("n", "\x1b")}")
  expect io.read("hall/plan.json") == saved and desk.is_saved() and desk.app.dialog is none
  desk.press("Dy")
  expect desk.app.hall().pairs.keys() == [1, 2, 4] and desk.is_saved()
}

test "whatever is typed, a pair goes only at a yes to a question that names it" (seed: u64) {
  var rng = random.new(seed), desk = Desk.sample()
  for _ in 0..40 {
    (before, question) = (copy desk.app.hall().pairs, desk.question())
    key = Char(pick(edit rng, pick(edit rng, [any_key, "DDDyynnp\x1b"]).bytes))
    desk.press("{key}")
    if desk.app.notice.text.starts_with("Undone: Added pair") { continue }
    for id, pair in before {
      if desk.app.hall().pairs.has(id) { continue }
      expect key == 'y'
      expect question is some(text)
        and text.ends_with("Remove pair {id}, for {pair.customer}?")
        and text.contains("printed sheet") == pair.is_held
    }
  }
}

test "a removal selects the next pair or the one before, and its undo the pair that came back" {
  var desk = Desk.sample()
  desk.press_at("D3", "ejjjjjeEcho\r")
  desk.press("NNDy")
  expect desk.app.hall().pairs.keys() == [1, 2, 4, 5] and desk.app.selected == 4
  desk.press("ua")
  expect desk.app.selected == 3 and desk.installed_labels() == ["1A", "1B", "2A", "3A"]
  desk.press("nnDy")
  expect desk.app.hall().pairs.keys() == [1, 2, 3, 4] and desk.app.selected == 4
}

test "a change or an undo moves the selection only to a pair that comes, or off one that goes" (
  seed: u64,
) {
  var rng = random.new(seed), desk = Desk.with_pairs(5)
  for _ in 0..15 {
    desk.press("n".repeat(rng.below(4)))
    (before, was) = (desk.app.hall().pairs.keys(), desk.app.selected)
    desk.press_at("A2", pick(edit rng, ["Dy", "Dy", "u", "u", "elllleEcho\r", "JrR"]))
    after = desk.app.hall().pairs.keys()

    // The pairs are listed in the order of their numbers.
    newcomer = after.first_where(id => not before.has(id))
    same_or_next = after.first_where(id => was is some(number) and id >= number)
    expect desk.app.selected == (newcomer else same_or_next else after.last())
  }
}

test "an empty hall suggests each step in turn, and a new rack gets a free number and a panel that fits" {
  var desk = Desk.new()
  desk.press("")
  expect desk.screen.contains("│Move with the arrows")
  desk.press("s\t1.8\rr")
  expect desk.screen.contains("Rack 01, panel at 1.8 m")
  desk.press("r03\rlr")
  expect desk.screen.contains("Rack 02, panel") and desk.screen.contains("│Press t to draw a tray.")
  desk.press("lr")
  expect desk.screen.contains("Rack 04, panel")
  desk.press_at("C2", "thh\r\r")
  expect desk.screen.contains("│Press e on one rack")
}

test "Enter marks a pair's second end, and undo removes the pair with no question" {
  var desk = Desk.sample()
  desk.press("\x1b[Z")
  expect desk.app.selected == 4
  desk.press_at("D3", "eJ\rEcho\r")
  expect desk.app.notice == Notice { text: "Added pair 5 for Echo." }
  expect desk.screen.contains("A ━ 10 m cable for 8 m")
    and desk.screen.contains("B ═ 20 m cable for 17.6 m")
  desk.press("u")
  expect desk.app.dialog is none and desk.app.hall().pairs.keys() == [1, 2, 3, 4]
  expect desk.app.selected == 4
}
