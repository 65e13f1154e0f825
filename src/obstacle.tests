import random
import ./brute_force { all_ways, best_score, longest_stock, room_for }
import ./change { Consent }
import ./fixtures { at, between, hall_with, installed, north, planned, south, uneven_trays }
import ./hall { Settings }
import ./pair { Cable, Pair }
import ./plan { Plan }
import ./random_halls { any_hall, any_hall_with_gap, any_uneven_hall, crowd, install_anywhere }
import ./routing

fn obstacle_for(take hall: Hall, pair: Pair = between("A2", "E2")) -> Obstacle? {
  hall.pairs[9] = pair
  find(hall, 9)
}

test "the trays may be missing, broken or have only one way" {
  expect obstacle_for(hall_with("A2 E2", ["A1 D1"])) == :no_tray("E2")
  expect obstacle_for(hall_with("A2 E2", ["A1 B1", "C1 E1"])) == :not_connected
  expect obstacle_for(hall_with("A2 E2", [north, "A3 C3 C1"], capacity: 1)) == :bottleneck(at("C1"))
}

test "other pairs may fill a tray, but a pair isn't in its own way" {
  var hall = hall_with("A2 E2", [north, south], capacity: 1)
  expect obstacle_for(hall, between("A2", "E2", planned(north))) == :not_routed
  hall.pairs[1] = between("A2", "E2", planned(south))
  expect obstacle_for(hall) == :full(at("A3"))
}

test "the stock may be too short" {
  var hall = hall_with("A2 E2", [north, south])
  hall.settings.stock = [7000]
  expect obstacle_for(hall) == :no_stock(7400)
}

test "installed cables may share a tray" {
  hall = hall_with("A2 E2", [north, south])
  expect obstacle_for(hall, between("A2", "E2", installed(north), installed(north))) == :installed
  expect obstacle_for(hall, between("A2", "E2", installed(north), installed(south))) is none
}

test "the length that's asked for is the least that would do" {
  var hall = hall_with("B3 F6", uneven_trays)
  hall.settings.stock = [7000]
  expect obstacle_for(hall, between("B3", "F6")) == :no_stock(8000)
}

test "beside an installed cable, only the other one's route counts" {
  var hall = hall_with("A2 E2", [north, south])
  hall.settings.stock = [6000]
  expect obstacle_for(hall, between("A2", "E2", installed(south))) == :no_stock(6200)

  // No longer cable would help here, since the installed one uses both ways.
  hall = Hall { ..hall_with("A2 E2", [north, south, "C1 C4"]), settings: hall.settings }
  expect obstacle_for(hall, between("A2", "E2", installed("A1 C1 C4 E4 E3"))) == :installed
}

test "a pair that's too close blames the trays, an installed cable, a full tray, and then the stock" {
  var hall = hall_with("A2 G2", ["A1 G1", "A3 G3", "A3 A5 G5 G3"], capacity: 1)
  hall.settings = Settings { gap: 2401, stock: [9000] }
  hall.pairs[1] = between("A2", "G2", installed("A3 A5 G5 G3"))
  hall.trays[at("A3")].capacity = 2
  hall.trays[at("G3")].capacity = 2
  var pair = between("A2", "G2", planned("A1 G1"), installed("A3 G3"))
  expect obstacle_for(hall, pair) == :too_narrow
  hall.settings.gap = 2400
  expect obstacle_for(hall, pair) == :installed
  pair.b = planned("A3 G3")
  expect obstacle_for(hall, pair) == :full(at("A4"))
  hall.pairs.clear()
  expect obstacle_for(hall, pair) == :no_stock_for_gap(9800)
}

test "a tray over the other rack isn't said to be missing" {
  hall = hall_with("B1 C1", ["C1 D1"])
  expect "{obstacle_for(hall, between("B1", "C1")) else panic("it has no routes")}"
    == "The only tray beside rack B1 is over its other rack."
}

fn could_be_protected(hall: Hall, longest: Int) -> Bool {
  best_score(hall, 1, longest).is_protected()
}

fn with_room(take hall: Hall) -> Hall {
  for _, edit tray in hall.trays { tray.capacity = 9 }
  hall
}

// She says yes if she's asked.
fn is_protected_after_o(hall: Hall) -> Bool {
  change.apply(Plan.of(hall), :reroute(1), Consent { may_release: [1] }).hall.pairs[1]
      .status(hall.settings)
    is :protected
}

// Holds what's said of pair 1 to what brute force finds.
fn expect_true_reason(hall: Hall) {
  pair = hall.pairs[1]
  reason = find(hall, 1) else {
    expect brute_force.score(hall, 1).is_protected()
    return
  }

  ways = all_ways(hall, pair)
  match reason {
    :no_tray(rack) => expect trays_at(hall, at(rack)).is_empty()
    :over_other_rack(rack) =>
      expect trays_at(hall, at(rack)) == [pair.from, pair.to].filter(end => end != at(rack))
    :not_connected => {
      expect ways.is_empty()
      expect [pair.from, pair.to].all(end => not trays_at(hall, end).is_empty())
    }
    :bottleneck(segment) => expect not ways.is_empty() and ways.all(way => way.route.has(segment))
    :too_narrow => {
      var freed = with_room(hall)
      freed.pairs[1] = Pair { ..pair, a: none, b: none }
      expect not could_be_protected(freed, any_length)
      freed.pairs[1].own_gap = 0
      expect could_be_protected(freed, any_length)
    }
    :full(segment) => {
      expect room_for(hall, 1, segment) == 0 and ways.any(way => way.route.has(segment))
      expect not could_be_protected(hall, any_length)
      expect could_be_protected(with_room(hall), any_length)
    }
    :no_stock(needed) | :no_stock_for_gap(needed) => {
      expect needed > longest_stock(hall) and not could_be_protected(hall, needed - 1)
      expect is_protected_after_o(Hall {
        ..hall,
        settings: Settings { ..hall.settings, stock: [needed] },
      })
    }
    :installed => {
      var freed = with_room(hall)
      expect not could_be_protected(freed, any_length)
      freed.pairs[1] = Pair { ..pair, a: none, b: none }
      expect could_be_protected(freed, any_length)
    }
    :held => expect pair.is_held and is_protected_after_o(hall)
    :not_routed => expect not pair.is_held and is_protected_after_o(hall)
    :gave_up(_) | :gave_up_on_gap => panic("a small floor is searched in full")
  }
}

fn trays_at(hall: Hall, rack: Tile) -> List<Tile> {
  hall.trays.keys().filter(segment => segment.distance(rack) <= 1)
}

fn each_kind_of_hall(edit rng: random.Rng) -> Hall {
  match each(0..3) {
    0 => any_hall(edit rng)
    1 => any_uneven_hall(edit rng)
    else => any_hall_with_gap(edit rng)
  }
}

test "the reason that's given is true, before the pair is routed and after" (seed: u64) {
  var rng = random.new(seed), hall = each_kind_of_hall(edit rng)
  for _ in 0..rng.below(3) {
    if rng.choice(hall.trays.keys()) is some(segment) { hall.trays.swap_remove(segment) }
  }

  for side in Side.all {
    if rng.below(4) == 0 { install_anywhere(edit rng, edit hall, 1, side) }
  }

  crowd(edit rng, edit hall)
  hall.settings.stock = [3000 + 500 * rng.below(16)]
  expect_true_reason(hall)
  routing.settle(edit hall)
  expect_true_reason(hall)
  expect find(hall, 1) != :not_routed
}

test "a held pair's reason is its sheet exactly when o would protect it" (seed: u64) {
  var rng = random.new(seed), hall = each_kind_of_hall(edit rng)
  for side in Side.all { install_anywhere(edit rng, edit hall, 1, side) }
  for side in Side.all {
    cable = hall.pairs[1].cable(side) else continue
    hall.pairs[1].set_cable(side, Cable { ..cable, is_installed: rng.below(4) == 0 })
  }

  crowd(edit rng, edit hall)
  hall.settings.stock = [5000 + 500 * rng.below(16)]
  printed = change.apply(Plan.of(hall), :mark_printed).hall
  if printed.pairs[1].is_held and printed.pairs[1].status(hall.settings) is not :protected {
    expect (find(printed, 1) == :held) == is_protected_after_o(printed)
    expect_true_reason(printed)
  }
}

// Rows of trays across a large hall, and a cross tray at every tenth tile.
fn large_hall(racks: Str) -> Hall {
  var lines = List<Text>()
  for row in 1..=60 {
    if row % 3 != 2 { lines.push("A{row} CV{row}") }
  }

  for column in 0..100 by 10 {
    lines.push("{Tile { column, row: 0 }} {Tile { column, row: 59 }}")
  }

  hall_with(racks, lines.map(corners => corners[..]))
}

test "where the search gives up, it says so, and names a length that's enough" {
  var hall = large_hall("BR47 O29")
  hall.settings.stock = [47_600]
  hall.pairs[1] = between("BR47", "O29")
  routing.settle(edit hall)
  expect hall.pairs[1].status(hall.settings) == :exposed and find(hall, 1) == :gave_up(48_800)
  hall.settings.stock = [48_800]
  expect is_protected_after_o(hall)
}

// The two halves are joined only by two trays that lie side by side, far from either rack.
test "where the search for a gap gives up, it says so, and not that there's no way" {
  var hall = large_hall("E5 CF53")
  hall.trays.retain((segment, _) => segment.column != 45 or segment.row is 29 | 30)
  hall.settings.gap = 2000
  hall.pairs[1] = between("E5", "CF53")
  routing.settle(edit hall)
  expect hall.pairs[1].status(hall.settings) == :too_close and find(hall, 1) == :gave_up_on_gap
  expect "{Obstacle.gave_up_on_gap}".starts_with("The search gave up.")
}
