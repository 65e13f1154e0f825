// A printed pair's cables stay as they are, until she says yes to releasing it.
import io
import random
import system { FakeDisk }
import ../fixtures { at, between, hall_with, line, planned }
import ../hall { PairId }
import ../notice { Notice }
import ../pair { Cable, Pair, Side }
import ./desk { Desk, has_kept_cables, one_tray, second_tray }
import ./random_work { do_anything }

with Fs, Disk, FileInfo, FileControl = FakeDisk.new()

// The numbers in a question that ends like "Release pairs 2, 3?" or "Remove pair 2, for Co 3?".
fn pairs_named(question: Str, verb: Str = "Release") -> List<Int> {
  (_, some(list)) = question.cut_text("{verb} pair") else return []
  list.cut_text("for").0.words().filter_map(word => word.trim_chars(ascii_set(",?")).to_int())
}

test "a printed pair keeps its routes when better ones appear, so she can record what was pulled" {
  var desk = Desk.sample()
  desk.press("pnn")
  printed = copy desk.app.hall().pairs
  desk.lay_new_tray()
  expect desk.app.hall().pairs == printed and desk.app.dialog is none
  expect desk.screen.contains("3 of 4 pairs protected") and not desk.screen.contains("reprint")
  expect desk.screen.contains("held by its printed sheet. Press o")

  desk.press_at("G10", "ab")
  expect desk.app.dialog is none and Side.all.all(side => desk.pair(3).is_installed(side))
  expect desk.screen.contains("1 pair would lose service")
  expect desk.screen.contains("│  3 Cirrus Health")
}

test "a pair is still held after its sheet is flagged for a name, and the hall is reopened" {
  var desk = Desk.sample()
  desk.press("pnnmCirrus Care\r")
  printed = desk.pair(3)
  desk = Desk.open()
  desk.lay_new_tray()
  expect desk.pair(3) == printed and desk.screen.contains("reprint")
}

test "joining trays gives a held pair its missing cable, with a warning that outlasts the help" {
  var desk = Desk.sample()
  desk.press_at("G11", "nnc\r1\rb")
  expect desk.app.notice.text == "Can't do that: cable 3B has no route."
  desk.press_at("H10", "tjj\r6\rp")
  printed = desk.pair(3)
  desk.press_at("H9", "tj\r")
  warning = "Joined the trays. Take back the printed sheet: pair 3. "
    + "The segments keep their capacities, and c changes them."
  expect desk.app.notice == Notice { text: warning, kind: :warning }
  expect printed.a is not none and desk.pair(3).a == printed.a
  expect desk.pair(3).b == Cable { route: line("C4 L4 L9 H9 H12"), length: 20_000 }
  expect desk.screen.contains("B ═ 20 m cable for 16.4 m")
  expect desk.status(3) is :protected and desk.pair(3).is_held

  for keys in ["l", "?\x1b"] {
    desk.press(keys)
    expect desk.flowing_text().contains(warning)
  }

  desk.press("\x1b")
  expect desk.app.notice == Notice {}
}

test "a cable that a held pair gains keeps its gap from the held one, and both are still planned" {
  var desk = Desk.new()
  desk.press("tLlll\r1\r")
  for place in ["A2", "I2"] { desk.press_at(place, "r") }
  desk.press_at("A2", "eLllleAcme\rd2\rp")
  printed = desk.pair(1)
  expect printed.is_held and printed.a is not none and printed.b is none

  desk.press_at("A3", "tjjLlllkkHhhh\r1\r")
  expect desk.app.dialog is none and desk.pair(1).a == printed.a
  expect desk.pair(1).b == Cable { route: line("A3 A5 I5 I3"), length: 15_000 }
  expect desk.screen.contains("B ═ 15 m cable for 11 m, planned")
  expect desk.screen.count(", planned") == 2 and desk.status(1) is :protected
  expect desk.screen.contains("Clearance: 2.4 m, at D1 and D5")
}

test "o leaves a printed pair alone if there are no shorter routes" {
  var desk = Desk.new()
  desk.press("{one_tray}b{second_tray}bypo")
  expect desk.screen.contains("Nothing changed.") and not desk.screen.contains("reprint")
}

test "o asks before it moves a held pair, and undo holds it again" {
  var desk = Desk.sample()
  desk.press("pnn")
  desk.lay_new_tray()
  (held, saved) = (desk.pair(3), io.read("hall/plan.json"))
  desk.press("o")
  expect desk.question() is some(text) and text.contains("pair 3?")
  desk.press("n")
  expect io.read("hall/plan.json") == saved and desk.is_saved()

  desk.press("oy")
  expect Side.all.count(side => desk.pair(3).runs_through(side, at("H12"))) == 1
  expect desk.status(3) is :protected and desk.pair(3).sheet is :outdated

  desk.press("u")
  expect desk.pair(3) == held and desk.status(3) is :exposed and held.sheet is :current
  desk.press_at("A1", "r")
  expect desk.pair(3) == held
}

test "erasing a held cable's tray asks first, and releases just that pair" {
  var desk = Desk.sample()
  desk.press("p")
  printed = copy desk.app.hall()
  desk.press_at("K7", "x\r")
  expect desk.question() is some(text) and text.contains("already pulled as installed first")
  expect desk.screen.contains("Release pair 4?")
  desk.press("n")
  expect desk.app.hall() == printed and desk.is_saved() and desk.app.mode is :browsing

  desk.press("x\ry")
  expect not desk.app.hall().trays.has(at("K7")) and desk.app.mode is :browsing
  expect desk.status(4) is :protected and desk.pair(4).sheet is :outdated
  expect [2, 3].all(id => desk.pair(id) == printed.pairs[id])
}

test "a height or a setting asks too, if a held cable can't stay as it is" {
  var desk = Desk.new()
  desk.press("{one_tray}{second_tray}p")
  printed = copy desk.app.hall()
  keys = each("r\t0.5\r", "s1\r", "s\t4\r", "s\t\t1\r", "s\t\t\t\x158\r")
  desk.press_at("A2", "{keys}n")
  expect desk.app.hall() == printed and desk.app.dialog is none
  desk.press("{keys}y")
  expect desk.pair(1).a?.length is some(length) and length > 7000
  expect desk.screen.contains("Take back the printed")
}

test "a capacity asks too, if a held cable would have no room" {
  var desk = Desk.sample()
  desk.press_at("G10", "pc\r1\r")
  expect desk.question() is some(text) and pairs_named(text) == [3]
  desk.press("y")
  expect desk.status(3) is :one_cable and desk.app.last_capacity == 1
}

test "the question names every pair, and scrolls if there are too many for the screen" {
  var hall = hall_with("A2 E2", ["A1 E1"], capacity: 300)
  for id in 1..=300 { hall.pairs[id] = between("A2", "E2", planned("A1 E1")) }
  var desk = Desk.with_hall(hall)
  desk.press("px\r")
  expect desk.question() is some(text) and pairs_named(text) == hall.pairs.keys()
  expect desk.screen.contains("Release pairs 1, 2, 3,")
  desk.press("\x1b[6~\x1b[6~")
  expect desk.screen.contains("300?") and desk.screen.contains("y yes  n no")
}

test "a change that an installed cable rules out is refused with no question about held ones" {
  var desk = Desk.sample()
  desk.press("p")
  desk.press_at("E2", "x\r")
  expect desk.screen.contains("cable 2A would have no tray to follow") and desk.app.dialog is none
}

test "whatever she does, a held pair's cables change only if she says yes to its number" (
  seed: u64,
) {
  var rng = random.new(seed), desk = Desk.sample()
  desk.press("p")

  // The pairs that the notes say are held, as they were when last seen, and the same for each undo.
  var held = copy desk.app.hall().pairs, past = List<Map<PairId, Pair>>()
  held.retain((_, pair) => pair.has_planned_cable())
  for _ in 0..20 {
    before = copy desk.app.hall()
    do_anything(edit desk, edit rng)
    var released = List<Int>(), removed = List<Int>()
    if desk.question() is some(text) {
      is_yes = rng.below(2) == 0
      if is_yes {
        (released, removed) = (pairs_named(text), pairs_named(text, "Remove"))
      }

      desk.press(if is_yes { "y" } else { "n" })
      expect is_yes or desk.app.hall() == before
    }

    pairs = copy desk.app.hall().pairs
    is_printed = desk.app.notice.text.starts_with("Wrote")
    if desk.app.notice.text.starts_with("Undone") { held = past.pop() else panic("it was done") }
    if desk.app.history.size > past.size { past.push(held) }
    for id in released {
      (was, now) = (held[id], pairs[id])
      has_new_end = (now.from, now.to) != (was.from, was.to)
      expect (has_new_end or not has_kept_cables(was, now)) and now.sheet is :outdated
    }

    for id in removed { expect not pairs.has(id) }
    held.retain((id, _) => not removed.has(id) and not released.has(id))
    for id, was in held { expect has_kept_cables(was, pairs[id]) }
    for id, pair in pairs {
      if is_printed or held.has(id) { held[id] = pair }
    }

    held.retain((_, pair) => pair.has_planned_cable())
    for id, pair in pairs { expect pair.is_held == held.has(id) }
    desk.back_out()
    if rng.below(10) == 0 { desk = Desk.open() }
    past.truncate(desk.app.history.size)
  }
}
