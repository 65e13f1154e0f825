// Adding, selecting and removing pairs, and what the screen says of one.
import io
import random
import system { FakeDisk }
import ../notice { Notice }
import ../pair { Pair }
import ./desk { Desk, one_tray, second_tray }
import ./random_work { any_key, pick }

with Fs, Disk, FileInfo, FileControl = FakeDisk.new()

test "a pair is exposed on one tray, and protected once there's a second" {
  var desk = Desk.new()
  desk.press(one_tray)
  expect desk.screen.contains("0 of 1 pair protected") and desk.screen.contains("EXPOSED")
  expect desk.screen.contains(" !━━!━━!━━!━━! ")

  desk.press(second_tray)
  expect desk.screen.contains("1 of 1 pair protected") and not desk.screen.contains("EXPOSED")
  expect desk.screen.contains(" ╺━━━━━━━━━━━╸ ") and desk.screen.contains(" ═════════════ ")
  expect desk.screen.contains("A ━ 7 m cable for 6.2 m, planned")
  expect desk.screen.contains("Tray with 1 of 24 cables")
}

test "a pair that was never printed takes better routes at once" {
  var desk = Desk.sample()
  desk.lay_new_tray()
  expect desk.screen.contains("4 of 4 pairs protected")
}

test "the reason for an exposed pair follows the stock, until that protects it" {
  var desk = Desk.new()

  // Racks at B3 and F6, and the trays of `fixtures.uneven_trays`.
  desk.press("jjlrllllJkkrk")
  desk.press("tlkkhhhh\r\rhhtjjjjlllll\r\rHktllllkkk\r\r")
  desk.press("s\t\t\t\x157\rhhhelllljjjeAcme\r")
  expect desk.screen.contains("EXPOSED")
    and desk.screen.contains("Separate routes need a 8 m cable.")
  desk.press("s\t\t\t\x158\r")
  expect desk.screen.contains("1 of 1 pair protected") and not desk.screen.contains("Separate")
}

test "a pair needs two racks and a customer" {
  var desk = Desk.new()
  desk.press("e")
  expect desk.screen.contains("has to be on a rack")
  desk.press("rlree")
  expect desk.screen.contains("other rack first")
  desk.press("he \r")
  expect desk.screen.contains("Customer: type a name") and desk.app.hall().pairs.is_empty()
}

test "Enter marks a pair's second end, and undo removes the pair with no question" {
  var desk = Desk.sample()
  desk.press("\x1b[Z")
  expect desk.app.selected == 4
  desk.press_at("D3", "eJ\rEcho\r")
  expect desk.app.notice == Notice { text: "Added pair 5 for Echo." }
  expect desk.screen.contains("A ━ 10 m cable for 8 m")
    and desk.screen.contains("B ═ 20 m cable for 17.6 m")
  desk.press("u")
  expect desk.app.dialog is none and desk.app.hall().pairs.keys() == [1, 2, 3, 4]
  expect desk.app.selected == 4
}

test "a pair is refused with an ordinary message when the numbers have run out" {
  var desk = Desk.sample()
  (pairs, saved) = (copy desk.app.hall().pairs, io.read_text("hall/plan.json"))
  io.save("hall/plan.json", saved.replace(`"next_pair_id":5`, `"next_pair_id":9223372036854775807`))
  desk = Desk.open()
  desk.press_at("D3", "eleEcho\r")
  expect desk.screen.contains("Can't do that: there are no pair numbers left.")
  expect desk.app.hall().pairs == pairs and desk.is_saved()
}

test "pairs can be selected, renamed, visited and removed" {
  var desk = Desk.new()
  desk.press("{one_tray}ehhhheBolt\r")
  expect desk.screen.contains("Pair 2: Bolt")
  desk.press("\tmAcme Ltd\rg")
  expect desk.screen.contains("Pair 1: Acme Ltd") and "{desk.app.cursor}" == "E2"
  desk.press("NDy")
  expect desk.screen.contains("Pair 1: Acme Ltd") and not desk.screen.contains("Bolt")
  desk.press("Dyn")
  expect desk.app.selected is none
}

test "f goes round to a pair that isn't protected, or says that there's none" {
  var desk = Desk.sample()
  desk.press("{each("", "nn", "N")}f")
  expect desk.app.selected == 3 and desk.screen.contains("Every route passes")
  desk.lay_new_tray()
  desk.press("nf")
  expect desk.app.selected == 4 and desk.screen.contains("Every pair is protected.")

  desk = Desk.new()
  desk.press("f")
  expect desk.screen.contains("There are no pairs yet.")
}

test "a removal selects the next pair or the one before, and its undo the pair that came back" {
  var desk = Desk.sample()
  desk.press_at("D3", "ejjjjjeEcho\r")
  desk.press("NNDy")
  expect desk.app.hall().pairs.keys() == [1, 2, 4, 5] and desk.app.selected == 4
  desk.press("ua")
  expect desk.app.selected == 3 and desk.installed_labels() == ["1A", "1B", "2A", "3A"]
  desk.press("nnDy")
  expect desk.app.hall().pairs.keys() == [1, 2, 3, 4] and desk.app.selected == 4
}

test "a change or an undo moves the selection only to a pair that comes, or off one that goes" (
  seed: u64,
) {
  var rng = random.new(seed), desk = Desk.with_pairs(5)
  for _ in 0..15 {
    desk.press("n".repeat(rng.below(4)))
    (before, was) = (desk.app.hall().pairs.keys(), desk.app.selected)
    desk.press_at("A2", pick(edit rng, ["Dy", "Dy", "u", "u", "elllleEcho\r", "JrR"]))
    after = desk.app.hall().pairs.keys()

    // The pairs are listed in the order of their numbers.
    newcomer = after.first_where(id => not before.has(id))
    same_or_next = after.first_where(id => was is some(number) and id >= number)
    expect desk.app.selected == (newcomer else same_or_next else after.last())
  }
}

test "D names the pair and its customer, and removes it only after a yes" {
  var desk = Desk.sample()
  saved = io.read("hall/plan.json")
  desk.press("nnD")
  expect desk.screen.contains("Remove pair 3, for Cirrus Health?")
    and not desk.screen.contains("sheet")
  desk.press("D{each("n", "\x1b")}")
  expect io.read("hall/plan.json") == saved and desk.is_saved() and desk.app.dialog is none
  desk.press("Dy")
  expect desk.app.hall().pairs.keys() == [1, 2, 4] and desk.is_saved()
}

test "D asks before it removes a held pair, unless an installed cable rules that out" {
  var desk = Desk.sample()
  desk.press("pnD")
  expect desk.screen.contains("pair 2 has an installed cable") and desk.app.dialog is none
  printed = copy desk.app.hall()
  desk.press("nnD")
  expect desk.screen.contains("Remove pair 4, for Delta Freight?")
    and desk.screen.contains("printed sheet")
  desk.press(each("n", "\x1b"))
  expect desk.app.hall() == printed and desk.is_saved()
  desk.press("Dy")
  expect desk.app.hall().pairs.keys() == [1, 2, 3]
  desk.press("u")
  expect desk.app.hall() == printed
}

test "whatever is typed, a pair goes only at a yes to a question that names it" (seed: u64) {
  var rng = random.new(seed), desk = Desk.sample()
  for _ in 0..40 {
    (before, question) = (copy desk.app.hall().pairs, desk.question())
    key = Char(pick(edit rng, pick(edit rng, [any_key, "DDDyynnp\x1b"]).bytes))
    desk.press("{key}")
    if desk.app.notice.text.starts_with("Undone: Added pair") { continue }
    for id, pair in before {
      if desk.app.hall().pairs.has(id) { continue }
      expect key == 'y'
      expect question is some(text)
        and text.ends_with("Remove pair {id}, for {pair.customer}?")
        and text.contains("printed sheet") == pair.is_held
    }
  }
}
