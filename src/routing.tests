import random
import ./brute_force { best_score, longest_stock, score }
import ./fixtures {
  at, between, carrying, hall_with, installed, line, no_gap, north, planned, south, uneven_trays,
}
import ./hall { Rack, Settings }
import ./pair { Cable }
import ./plan { Plan }
import ./random_halls { any_hall, any_hall_with_gap, any_uneven_hall, crowd, install_anywhere }

fn routed(take hall: Hall) -> Hall {
  settle(edit hall)
  Plan.of(hall).hall
}

// Routes these pairs, and returns them in the same order.
fn settled(take hall: Hall, pairs: [Pair]) -> List<Pair> {
  routed(carrying(hall, pairs)).pairs.values()
}

fn two_ways(capacity: Int = 9) -> Hall { hall_with("A2 E2", [north, south], capacity) }

test "a new pair gets separate routes and the shortest stock for each" {
  pair = settled(two_ways(), [between("A2", "E2")])[0]
  expect pair.a == Cable { route: line(north), length: 7000 }
  expect pair.b == Cable { route: line(south), length: 10_000 }
}

test "with only one way, a pair is served but exposed" {
  expect settled(hall_with("A2 E2", [north]), [between("A2", "E2")])[0].status(no_gap) == :exposed
}

test "earlier pairs get the room first" {
  pair = between("A2", "E2")
  statuses = settled(hall_with("A2 E2", [north], capacity: 3), [pair, pair, pair])
    .map(each => each.status(no_gap))
  expect statuses == [:exposed, :one_cable, :no_cables]
}

test "an installed cable keeps its room, even from an earlier pair" {
  earlier = between("A2", "E2", planned(north), planned(south))
  later = between("A2", "E2", installed(north))
  pairs = settled(two_ways(capacity: 1), [earlier, later])
  expect pairs[1] == later and pairs[0].status(no_gap) == :one_cable
}

test "installed cables stay together when a second way opens, but a planned one moves" {
  both = between("A2", "E2", installed(north), installed(north))
  half = between("A2", "E2", planned(north), installed(north))
  pairs = settled(two_ways(), [both, half])
  expect pairs[0] == both
  expect pairs[1] == between("A2", "E2", planned(south), installed(north))
}

test "a protected pair stays where it is when a shorter way opens" {
  hall = hall_with("A2 E2", [north, south, "B2 D2"])
  pair = settled(hall, [between("A2", "E2", planned(north), planned(south))])[0]
  expect pair.a?.route == line(north) and pair.b?.route == line(south)
}

test "room that a later pair leaves goes to an earlier one" {
  // The second pair fills the only tray to rack C2, until it finds its other way.
  hall = hall_with("A2 E2 C2", ["A1 E1", "A3 B3 B4 E4 E3"], capacity: 2)
  waiting = between("A2", "C2")
  together = between("A2", "E2", planned(north), planned(north))
  pairs = settled(hall, [waiting, together])
  expect pairs[1].status(no_gap) == :protected and pairs[0].status(no_gap) == :one_cable
}

test "room that a pair leaves goes to the first that's waiting, not to the next after it" {
  hall = hall_with("A2 E2 C2", ["A1 E1", "A3 B3 B4 E4 E3"], capacity: 2)
  waiting = between("A2", "C2")
  together = between("A2", "E2", planned(north), planned(north))
  statuses = settled(hall, [waiting, together, waiting]).map(each => each.status(no_gap))
  expect statuses == [:one_cable, :protected, :no_cables]
}

test "a route that no stock length reaches isn't used" {
  var hall = two_ways()
  hall.settings.stock = [7000]
  pair = settled(hall, [between("A2", "E2")])[0]
  expect pair.a?.route == line(north) and pair.b?.route == line(north)

  hall.settings.stock = [6000]
  expect settled(hall, [pair])[0].status(no_gap) == :no_cables
}

test "with nothing in stock, as a file may have, no pair gets a cable" {
  var hall = two_ways()
  hall.settings = Settings { stock: [], gap: each(0, 1200) }
  pair = between("A2", "E2", each(none, installed(north)))
  expect settled(hall, [pair]) == [pair]
}

test "with ample stock, a pair gets the best cables that there's room for" (seed: u64) {
  var rng = random.new(seed), hall = any_hall(edit rng)
  crowd(edit rng, edit hall)
  if rng.choice(Side.all) is some(side) and rng.below(2) == 0 {
    install_anywhere(edit rng, edit hall, 1, side)
  }

  after = routed(hall)
  expect score(after, 1) == best_score(after, 1, longest_stock(after))
}

test "an installed cable gets a separate companion if the stock reaches along any" (seed: u64) {
  var rng = random.new(seed), hall = any_hall(edit rng)
  install_anywhere(edit rng, edit hall, 1, each(Side.all))
  crowd(edit rng, edit hall)
  expect_best_with_any_stock(hall)
}

// Tries each length that some route needs as the only stock, and a millimeter less than the least.
fn expect_best_with_any_stock(take hall: Hall) {
  lengths = Set.of(brute_force.all_ways(hall, hall.pairs[1]).map(way => way.needed)).keys()
  for longest in lengths + [(lengths.min() else return) - 1] {
    hall.settings.stock = [longest]
    after = routed(hall)
    (got, best) = (score(after, 1), best_score(after, 1, longest))
    expect got.missing == best.missing and got.is_protected() == best.is_protected()

    // Only cables that must share a segment may fall short of the best, when stock is the limit.
    if best.shared == 0 { expect got == best }
  }
}

test "a new pair gets separate routes if the stock reaches along any two" (seed: u64) {
  var rng = random.new(seed)
  var hall = if each(true, false) { any_hall(edit rng) } else { any_uneven_hall(edit rng) }
  crowd(edit rng, edit hall)
  expect_best_with_any_stock(hall)
}

test "a pair that's routed afresh moves only to better routes" (seed: u64) {
  var rng = random.new(seed), hall = any_hall(edit rng)
  for side in Side.all { install_anywhere(edit rng, edit hall, 1, side) }
  for side in Side.all {
    cable = hall.pairs[1].cable(side) else continue
    hall.pairs[1].set_cable(side, Cable { ..cable, is_installed: rng.below(4) == 0 })
  }

  hall.settings.stock = [each(7000, 9000, 50_000)]
  before = routed(hall)
  var after = copy before
  settle(edit after, afresh: 1)
  expect after == before or score(after, 1) < score(before, 1)
  if longest_stock(hall) == 50_000 { expect score(after, 1) == best_score(after, 1, 50_000) }
}

// Pair 2 was routed while a segment was missing, so it may move now, and leave room for others.
test "a pair at the back of the queue costs the earlier ones nothing" (seed: u64) {
  var rng = random.new(seed), hall = any_hall(edit rng)
  mover = hall.pairs[1]
  for _, edit tray in hall.trays { tray.capacity = 2 + rng.below(2) }
  for missing, _ in hall.trays {
    var broken = copy hall, mended = copy hall
    broken.trays.swap_remove(missing)
    queue = [any_pair(edit rng, edit mended), settled(broken, [mover])[0]]
      + List.filled_by(rng.below(3), _ => any_pair(edit rng, edit mended))
    last = if rng.below(2) == 0 { queue[0] } else { any_pair(edit rng, edit mended) }
    expect settled(mended, queue + [last])[..queue.size] == settled(mended, queue)[..]
  }
}

// Puts racks under two of the trays, and returns a pair between them.
fn any_pair(edit rng: random.Rng, edit hall: Hall) -> Pair {
  ends = rng.sample(Set.of(hall.trays.keys() + hall.racks.keys()).keys(), 2)
  for place in ends {
    hall.racks[place] = Rack { name: "{place}", panel_height: 2000 }
  }

  Pair { customer: "Bolt", from: ends[0], to: ends[1] }
}

test "two routes of even lengths are found where the shortest two outgrow the stock" {
  var hall = hall_with("B3 F6", uneven_trays)
  hall.settings.stock = [8000]
  pair = settled(hall, [between("B3", "F6")])[0]
  expect pair.status(no_gap) == :protected and pair.a?.length == 8000 and pair.b?.length == 8000
}

test "a pair gets two cables where the shortest route would leave no room for a second" {
  // The last tray is the only way into the rack that the stock reaches, so both have to share it.
  var hall = hall_with("A4 I4", ["B4 H4", "C4 C3 G3 G4", "A5 E5 E4", "G3 G1 J1 J4"], capacity: 1)
  for segment in line("G4 H4") { hall.trays[segment].capacity = 2 }
  hall.settings.stock = [8600]
  expect settled(hall, [between("A4", "I4")])[0].status(no_gap) == :exposed
}

test "a pair keeps its gap if it can, and is otherwise routed as if it had none" (seed: u64) {
  var rng = random.new(seed), hall = any_hall_with_gap(edit rng)
  crowd(edit rng, edit hall)

  // Pair 2 is only here to take up room, so it must have nothing left to route.
  hall.pairs.retain((id, pair) => id == 1 or (pair.a is not none and pair.b is not none))
  if rng.choice(Side.all) is some(side) and rng.below(3) == 0 {
    install_anywhere(edit rng, edit hall, 1, side)
  }

  hall.settings.stock = [5000 + 600 * rng.below(12)]
  after = routed(hall)
  best = best_score(hall, 1, longest_stock(hall))
  if best.is_protected() {
    expect score(after, 1) == best
    return
  }

  hall.pairs[1].own_gap = 0
  expect routed(hall).pairs[1] == Pair { ..after.pairs[1], own_gap: 0 }
}

test "separate routes are left only for the best that keep the gap, even on o" (seed: u64) {
  var rng = random.new(seed), hall = any_hall_with_gap(edit rng)
  ways = brute_force.all_ways(hall, hall.pairs[1])
  a = rng.choice(ways) else return
  b = rng.choice(ways.filter(way => (way.segments & a.segments) == 0)) else return
  hall.settings.stock = [max(a.needed, b.needed)]
  hall.pairs[1].a = Cable {
    route: a.route,
    length: longest_stock(hall),
    is_installed: rng.below(3) == 0,
  }

  hall.pairs[1].b = Cable { route: b.route, length: longest_stock(hall) }

  (was, best, is_afresh) =
    (score(hall, 1), best_score(hall, 1, longest_stock(hall)), each(true, false))
  var after = copy hall
  settle(edit after, afresh: if is_afresh { 1 } else { none })
  if best.is_protected() and best < was and (is_afresh or was.is_too_close) {
    expect score(after, 1) == best
  } else {
    expect after == hall
  }
}

test "no pair is moved to make room for another's gap, which is kept once the room is free" {
  var hall = hall_with("A2 G2", ["A1 G1", "A3 G3", "A3 A5 G5 G3"])
  hall.trays[at("D5")].capacity = 1
  hall.settings.stock = [10_000]
  close = Pair { ..between("A2", "G2", planned("A1 G1"), planned("A3 G3")), own_gap: 2000 }
  wide = between("A2", "G2", planned("A1 G1"), planned("A3 A5 G5 G3"))
  expect settled(hall, [close, wide]) == [close, wide]
  expect settled(hall, [close, close]).map(pair => pair.b) == [wide.b, close.b]
}

// The mover has filled the only wide way between A2 and G2, and leaves it to keep its own gap.
fn hall_with_mover() -> (Hall, Pair, Pair) {
  var hall = hall_with("A2 G2 A6 G6", ["A1 G1", "A3 G3", "A3 A5 G5 G3", "A7 G7", "A7 A11 G11 G7"])
  hall.trays[at("D5")].capacity = 1
  hall.settings = Settings { gap: 2000, stock: [15_000] }
  close = between("A2", "G2", planned("A1 G1"), planned("A3 G3"))
  (hall, close, between("A6", "G6", planned("A5 G5"), planned("A7 G7")))
}

test "room that a pair leaves goes to the first that's too close, or at last to one that's resting" {
  var (hall, close, mover) = hall_with_mover()
  statuses = settled(hall, [close, mover, close]).map(pair => pair.status(hall.settings))
  expect statuses == [:protected, :protected, :too_close]

  hall.pairs = Map.of_pairs([(1, close), (2, mover)])
  var search = Search.around(hall, (_, _, _) => true)
  var drafts: Map<PairId, Draft> = Map.of_pairs([(1, Draft(close)), (2, Draft(mover))])
  var queue = Queue(hall, Search.new(hall), drafts, spare_searches: 0)
  queue.serve(hall, edit search, edit drafts)
  expect drafts[1].pair.status(hall.settings) == :protected
}

test "a cable that a held pair gains can still take room that's left later in the same change" {
  (hall, close, mover) = hall_with_mover()
  held = Pair { ..close, b: none, is_held: true }
  pair = settled(hall, [held, mover])[0]
  expect pair.a == held.a and pair.b?.route == line("A3 A5 G5 G3")
}
