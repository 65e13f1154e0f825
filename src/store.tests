import system { FakeDisk }
import ./fixtures { between, hall_with, installed, planned }

with Fs, Disk, FileInfo, FileControl = FakeDisk.new()

fn saved_plan() -> Plan {
  var hall = hall_with("A2 E2", ["A1 E1", "A3 E3"], capacity: 2)
  hall.pairs[7] = between("A2", "E2", installed("A1 E1"), planned("A1 E1"))
  io.make_folders("hall")
  kept = Plan.of(hall)
  io.remove("hall/plan.json")
  var file = PlanFile.new("hall")
  file.save(kept)
  kept
}

fn load(folder: Path) -> Plan? {
  var file = PlanFile.new(folder)
  file.load()
}

fn edit_file(from: Str, to: Str) {
  text = io.read_text("hall/plan.json")
  expect text.contains(from)
  io.save("hall/plan.json", text.replace(from, to))
}

test "a new folder has no plan" {
  _lock = lock("hall")
  expect load("hall") is none
}

test "a plan reads back as it was, even if it could be routed better" {
  kept = saved_plan()
  expect load("hall")?.hall == kept.hall
}

test "in a file from before holds, a pair is held if it has an unflagged sheet and a cable to pull" {
  _ = saved_plan()
  (sheet, is_pulled) = (each("unprinted", "current", "outdated"), each(true, false))
  cable = `{"route":["A3","B3","C3","D3","E3"],"length":7000,"is_installed":` + "{is_pulled}}"
  pair = `{"customer":"Bolt","from":"A2","to":"E2","a":` + cable + `,"sheet":"` + sheet + `"}`
  edit_file(`"pairs":[`, `"pairs":[[3,` + pair + "],")
  opened = load("hall")?.hall.pairs[3] else panic("it was saved")
  expect opened.is_held == (sheet == "current" and not is_pulled)
  expect opened.sheet.name == sheet and opened.a?.length == 7000
}

test "a file that was edited to break a rule is refused" {
  _ = saved_plan()
  edit_file(`"capacity":2`, `"capacity":1`)
  expect load("hall") fails Unusable.breaks_rule(:overfull(_, 2))

  _ = saved_plan()
  edit_file(`"length":10000`, `"length":1000`)
  expect load("hall") fails Unusable.breaks_rule(:too_short(7, :a))

  _ = saved_plan()
  edit_file(`"B1","C1"`, `"C1"`)
  expect load("hall") fails Unusable.breaks_rule(:broken_route(7, :a))
}

test "a file with two racks of one name is refused, however it's spelled" {
  _ = saved_plan()
  edit_file(`"name":"E2"`, each(`"name":"A2"`, `"name":"a2"`, `"name":" A2 "`))
  expect load("hall") fails Unusable.breaks_rule(:name_taken(_))
}

test "a file with a pair whose ends are one rack is refused, even if it has no cables" {
  _ = saved_plan()
  edit_file(`"pairs":[`, `"pairs":[[3,{"customer":"Bolt","from":"A2","to":"A2"}],`)
  expect load("hall") fails Unusable.breaks_rule(:same_rack(3))
}

test "a file that lists a pair or a tile twice is refused, so that neither is dropped" {
  _ = saved_plan()
  (from, to) = each(
    (`"pairs":[`, `"pairs":[[7,{"customer":"Bolt","from":"A2","to":"E2"}],`),
    (`"racks":{`, `"racks":{"A2":{"name":"01","panel_height":2000},`),
    (`"racks":{`, `"racks":{"A02":{"name":"01","panel_height":2000},`),
  )
  edit_file(from, to)
  expect load("hall") fails Unusable.not_a_plan(_)
}

test "a file that isn't a plan of this version is refused" {
  _ = saved_plan()
  (from, to) = each(
    (`"racks"`, `"shelves"`),
    (`"Acme"`, `"\u001b[2J"`),
    (`["A1","B1","C1","D1","E1"]`, "[]"),
    ("}\n", ""),
  )
  edit_file(from, to)
  expect load("hall") fails Unusable.not_a_plan(_)
}

test "a hall is open in one window at a time" {
  _lock = lock("hall")
  expect lock("hall") fails Unusable.in_use
}

test "a file from before gaps opens with no gap, and an approach of 1.5 m" {
  kept = saved_plan()
  edit_file(`,"gap":0,"approach":1500`, "")
  expect not io.read_text("hall/plan.json").contains("gap")
  expect load("hall")?.hall == kept.hall
}
