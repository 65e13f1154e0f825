import random
import ./fixtures { at, between, carrying, hall_with, installed, north, planned }
import ./hall { Rack }
import ./pair { Sheet }

// Unlike `north`, this starts right over its rack.
const from_overhead = "A2 A4 E4 E3"

fn plan_with(pairs: [Pair]) -> Plan {
  var hall = hall_with("A2 E2", [north, from_overhead, "A3 B3 B1"])
  hall.racks[at("A2")].name = "01"
  hall.racks[at("E2")] = Rack { name: "02", panel_height: 1750 }
  Plan.of(carrying(hall, pairs))
}

test "a sheet gives each leg, and they add up" {
  plan = plan_with([between("A2", "E2", installed(north), planned(from_overhead))])
  expect for_pair(plan, 1) == """
    PULL SHEET: pair 1, Acme
    From rack 01 at A2 to rack 02 at E2
    Protected: the two routes share no tray segment. Follow them exactly.

    Cable 1A: 10 m, ALREADY INSTALLED. Leave it.
      Up from rack 01 at A2               0.800 m
      Across to the tray at A1            0.600 m
      Along the tray east, from A1 to E1  2.400 m
      Across from the tray at E1          0.600 m
      Down to rack 02 at E2               1.050 m
      Slack, half at each end             1.000 m
      Needed                              6.450 m

    Cable 1B: pull a 10 m cable
      Up from rack 01 at A2                0.800 m
      Along the tray south, from A2 to A4  1.200 m
      Along the tray east, from A4 to E4   2.400 m
      Along the tray north, from E4 to E3  0.600 m
      Across from the tray at E3           0.600 m
      Down to rack 02 at E2                1.050 m
      Slack, half at each end              1.000 m
      Needed                               7.650 m
      Pulled by ______________  on __________

    """
}

test "a sheet warns of a pair that isn't protected" {
  plan = plan_with([
    between("A2", "E2", planned(north), planned("A3 B3 B1 E1")),
    between("A2", "E2", none, planned(north)),
  ])
  expect for_pair(plan, 1)
    .contains("NOT PROTECTED: both cables run through 4 segments, from B1 to E1.")
  expect for_pair(plan, 2).contains("NOT PROTECTED: only one cable has a route.")
}

test "the cover counts what's left to pull, and finished pairs get no page" {
  plan = plan_with([
    between("A2", "E2", installed(north), installed(from_overhead)),
    between("A2", "E2", installed(north), planned(from_overhead)),
    between("A2", "E2", Cable { ..planned(north), length: 7000 }, planned(from_overhead)),
    between("A2", "E2", installed(north)),
  ])
  pages = all(plan, "east-wing", Moment.epoch() + 25h + 5m).split('\x0c').list()
  expect pages[0] == """
    CABLES TO PULL
    Hall east-wing, printed 1970-01-02 01:05 UTC

    This print replaces all earlier sheets.
    It has sheets for pairs 2, 3.
    Don't pull any other pair.

    Length  Count
       7 m      1
      10 m      2

    These have no route. Don't pull them, even if an earlier sheet says to.
      4B  Acme

    """
  expect pages[1..].map(page => page.lines()[0])
    == ["PULL SHEET: pair 2, Acme", "PULL SHEET: pair 3, Acme"]
}

test "a sheet gives the gap, the approach and the clearance, if the pair has a gap" {
  var hall = copy plan_with([between("A2", "E2", planned(north), planned(from_overhead))]).hall
  hall.settings.approach = 1000
  expect for_pair(Plan.of(hall), 1).lines()[3] == ""
  hall.settings.gap = 1800
  expect for_pair(Plan.of(hall), 1).lines()[2..5].join("\n") == """
    Protected: the two routes share no tray segment. Follow them exactly.
    Gap: 1.8 m, outside an approach of 1 m to either rack
    Clearance: 1.8 m, at C1 and C4
    """
  hall.settings.gap = 1801
  expect for_pair(Plan.of(hall), 1).lines()[2]
    == "NOT PROTECTED: the two routes are closer than the gap."
}

fn any_cable(edit rng: random.Rng, corners: Str) -> Cable? {
  match rng.below(3) {
    0 => none
    1 => planned(corners)
    else => installed(corners)
  }
}

test "a cover replaces all earlier sheets, and lists exactly the pairs with a page behind it" (
  seed: u64,
) {
  var rng = random.new(seed), hall = hall_with("A2 E2", [north, from_overhead], capacity: 100)
  for _ in 0..rng.below(if rng.below(2) == 0 { 4 } else { 100 }) {
    id = 1 + rng.below(10.pow(1 + rng.below(18)))
    hall.pairs[id] =
      between("A2", "E2", any_cable(edit rng, north), any_cable(edit rng, from_overhead))
    hall.pairs[id].sheet = Sheet.all[rng.below(3)]
  }

  pages = all(Plan.of(hall), "east-wing", Moment.epoch()).split('\x0c').list()
  with_a_page = pages[1..].flat_map(page => numbers_in(page.lines()[0]))
  orders = pages[0].split_text("\n\n").list()[1]
  expect orders.starts_with("This print replaces all earlier sheets.\n")
  expect numbers_in(orders) == with_a_page and orders.lines().all(line => line.size <= 80)
  expect orders.contains("nothing to pull") == with_a_page.is_empty()
  expect with_a_page.is_empty() or orders.ends_with("\nDon't pull any other pair.")
}

fn numbers_in(text: Str) -> List<Int> {
  text.words().filter_map(word => word.trim_chars(ascii_set(",.")).to_int())
}
