// Undo, and the questions that keep a cable marked as installed.
import random
import system { FakeDisk }
import ../fixtures { at }
import ../notice { Notice }
import ./desk { Desk, one_tray, second_tray }
import ./random_work { do_anything }

with Fs, Disk, FileInfo, FileControl = FakeDisk.new()

test "undo takes back one change at a time, in the file too" {
  var desk = Desk.new()
  desk.press("rlrRu")
  expect desk.app.hall().racks.size == 2 and desk.screen.contains("Undone: Removed the rack at B1")
  desk.press("uuu")
  expect desk.app.hall().racks.is_empty() and desk.screen.contains("nothing to undo")
  expect desk.is_saved()
}

test "undo goes back a hundred changes, and no further" {
  var desk = Desk.new()
  desk.press("rl".repeat(101))
  desk.press("u".repeat(100))
  expect desk.app.notice == Notice { text: "Undone: Rack 02 is at B1." }
  expect desk.app.hall().racks.values().map(rack => rack.name) == ["01"]
  desk.press("u")
  expect desk.app.notice.text == "There's nothing to undo." and desk.app.hall().racks.size == 1
}

test "an installed cable holds its tray until she says that it's been taken out" {
  var desk = Desk.new()
  desk.press("{one_tray}{second_tray}abx\r")
  expect desk.screen.contains("would have no tray to follow")
    and desk.screen.count("installed") == 3
  desk.press("\x1banbn")
  expect desk.pair(1).is_installed(:a) and desk.pair(1).is_installed(:b)
  desk.press("aybyx\r")
  expect desk.screen.contains("EXPOSED") and desk.is_saved()
}

test "undo asks before it takes back an installed cable, and not otherwise" {
  var desk = Desk.sample()
  desk.press_at("A1", "nbru")
  expect desk.app.dialog is none and not desk.app.hall().racks.has(at("A1"))
  desk.press("u")
  expect desk.question() is some(text) and text.contains("2B")
  desk.press(each("n", "\x1b"))
  expect desk.pair(2).is_installed(:b) and desk.app.history.size == 1
  expect desk.is_saved()

  desk.press("uy")
  expect desk.screen.contains("Undone: Marked cable 2B as installed.") and desk.app.dialog is none
  expect desk.pair(2).b?.is_installed == false and desk.app.history.is_empty()
  expect desk.is_saved()

  // Taking back "taken out" frees nothing.
  desk.press("ayu")
  expect desk.app.dialog is none and desk.pair(2).is_installed(:a)
}

test "whatever she does, a cable stops being installed only if she says yes to its label" (
  seed: u64,
) {
  var rng = random.new(seed), desk = Desk.sample()
  for _ in 0..20 {
    (before, steps) = (desk.installed_labels(), desk.app.history.size)
    is_undo = rng.below(3) == 0
    if is_undo { desk.press("u") } else { do_anything(edit desk, edit rng) }
    (question, is_yes) = (desk.question(), rng.below(2) == 0)
    if question is not none {
      desk.press(if is_yes { "y" } else { "n" })
    }

    freed = before.filter(label => not desk.installed_labels().has(label))
    for label in freed {
      expect is_yes and question is some(text) and text.contains(" {label} ")
    }

    if is_undo and question is not none {
      expect (freed.size, desk.app.history.size) == if is_yes { (1, steps - 1) } else { (0, steps) }
    }

    desk.back_out()
  }
}
