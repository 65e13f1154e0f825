// What's on the screen is what's in plan.json, even if the disk fails or the file is replaced.
import io
import random
import system { FakeDisk }
import ../fixtures { at }
import ../notice { Notice }
import ../obstacle
import ../pair { Pair }
import ./desk { Desk, one_tray, second_tray }
import ./random_work { any_key, do_anything, pick }

with Fs, Disk, FileInfo, FileControl = FakeDisk.new()

fn folder_contents() -> List<(Text, List<u8>)> {
  io.list_names("hall").map(name => (copy name, io.read("hall/{name}")))
}

test "whatever is typed, the screen shows what's saved" (choices: List<u8>) {
  var desk = Desk.new()
  desk.press("{one_tray}{second_tray}")
  for choice in choices.first_items(40) { desk.press("{Char(any_key[choice % any_key.size])}") }
  expect desk.is_saved()
  if desk.app.selected is some(id) {
    expect desk.app.obstacle == obstacle.find(desk.app.hall(), id)
  }

  expect desk.app.selected is some(id) and desk.app.hall().pairs.has(id)
    or desk.app.hall().pairs.is_empty()
}

test "a change that can't be saved isn't made" {
  var desk = Desk.new()
  desk.press("rl")
  Fs.free_bytes = 0
  desk.press(each("r", "u"))
  expect desk.screen.contains("couldn't be saved") and desk.app.hall().racks.size == 1
  expect desk.is_saved() and desk.app.history.size == 1
}

test "wherever a save fails, what it leaves in the file doesn't count as a replacement" {
  var desk = Desk.sample()
  for _ in 0..2 {
    Fs.failing_changes = [each(0..=8)]
    desk.press("rl")
  }

  Fs.failing_changes = []
  desk.press("r")
  expect desk.app.hall().racks.has(at("C1")) and desk.is_saved()
}

test "a plan.json that's gone is written again, even if the plan doesn't change" {
  var desk = Desk.sample()
  desk.press("p{each("", "r")}")
  io.remove("hall/plan.json")
  desk.press(each("p", "o", "lr"))
  expect desk.is_saved() and desk.app.notice.kind is :news
}

test "a folder that's gone isn't made again, so nothing can be changed or printed" {
  var desk = Desk.sample()
  io.remove_tree("hall")
  for key in ["r", "p"] {
    desk.press("\x1b{key}")
    expect desk.app.notice.text.starts_with("Not done, because it couldn't be saved")
    expect not desk.app.hall().racks.has(at("A1")) and not io.exists("hall")
  }
}

test "a plan that's replaced while the hall is open isn't saved over" {
  var desk = Desk.sample()
  replacement = io.read_text("hall/plan.json").replace("Acme Bank", "Acme Trust")
  io.save("hall/plan.json", replacement)
  for key in ["r", "p"] {
    desk.press(key)
    expect desk.screen.contains("Quit and reopen") and not desk.app.hall().racks.has(at("A1"))
    expect io.read_text("hall/plan.json") == replacement and io.list_names("hall") == ["plan.json"]
  }

  desk = Desk.open()
  desk.press("r")
  expect desk.screen.contains("Pair 1: Acme Trust") and desk.app.hall().racks.has(at("A1"))
  expect desk.is_saved()
}

test "whatever is put in plan.json, and whatever she does next, the folder is left alone" (
  seed: u64,
) {
  var rng = random.new(seed), desk = Desk.sample()
  backup = io.read_text("hall/plan.json")
  desk.press("r")
  for _ in 0..rng.below(6) {
    desk.back_out()
    do_anything(edit desk, edit rng)
  }

  // A question may be open by now. The backup is a file that this window read itself.
  ours = io.read_text("hall/plan.json")
  theirs = pick(edit rng, [backup, "{ours} ", ours.replace("NET", "WAN"), "", "shopping list"])
  if theirs == ours { return }
  io.save("hall/plan.json", theirs)
  desk.app.notice = Notice {}
  (contents, hall, steps) = (folder_contents(), copy desk.app.hall(), desk.app.history.size)
  for _ in 0..6 {
    if desk.question() is not none { desk.press("y") }
    expect folder_contents() == contents
    expect desk.app.hall() == hall and desk.app.history.size == steps
    expect desk.app.notice.kind is not :news or desk.app.notice.text.is_empty()
    desk.back_out()
    do_anything(edit desk, edit rng)
  }
}
