import random
import ./brute_force
import ./fixtures { at, between, hall_with, installed, line, no_gap, north, planned, south }
import ./random_halls
import ./sheets

fn after(changes: List<Change>) -> Plan {
  var current = Plan.of(hall_with("A2 E2", [north, south]))
  for change in [Change.add_pair("Acme", at("A2"), at("E2"))] + changes {
    current = apply(current, change)
  }

  current
}

fn first_pair(changes: List<Change>) -> Pair { after(changes).hall.pairs[1] }
fn without_first_pair() -> Plan { apply(after([]), :remove_pair(1), Consent { may_remove: 1 }) }

test "planned cables leave a tray that's removed, and come back when it's mended" {
  cut = Change.remove_tray(line("C4"))
  expect first_pair([cut]).status(no_gap) == :exposed
  expect first_pair([cut, :lay_tray(line("B4 D4"), 1)]).status(no_gap) == :protected

  // Drawn across the break, it isn't joined to the old ends.
  expect first_pair([cut, :lay_tray(line("C3 C5"), 1)]).status(no_gap) == :exposed
}

test "a new tray isn't joined by a loose end that a file had" {
  var hall = hall_with("", ["A2", "B1"])
  hall.trays[at("A2")].joins_east = true
  hall.trays[at("B1")].joins_south = true
  drawn = apply(Plan.of(hall), :lay_tray(line("B2 C2"), 1)).hall
  expect not drawn.are_joined(at("B2"), at(each("A2", "B1")))
}

test "drawing over a tray doesn't change its capacity" {
  hall = after([:lay_tray(line("C1 C2"), 3)]).hall
  expect hall.capacity(at("C1")) == 9 and hall.capacity(at("C2")) == 3
  expect after([:set_capacity(line("C1 C2"), 3)]).hall.capacity(at("C2")) == 0
}

test "a change that an installed cable couldn't survive is refused" {
  done = Change.install(1, :a)
  expect after([done, :remove_tray(line("C1"))]) fails Refusal.breaks_rule(:broken_route(1, :a))
  expect after([done, :set_settings(Settings { tray_height: 4000 })]) fails Refusal.breaks_rule(
    :too_short(1, :a)
  )
  expect after([
    done,
    :put_rack(at("A2"), Rack { name: "A2", panel_height: 100 }),
  ]) fails Refusal.breaks_rule(:too_short(1, :a))
  expect after([done, :remove_pair(1)]) fails Refusal.has_installed_cable(1)
  expect after([
    done,
    :add_pair("Bolt", at("A2"), at("E2")),
    :install(2, :a),
    :set_capacity(line("C1"), 1),
  ]) fails Refusal.breaks_rule(:overfull(_, 2))
}

test "a cable that's no longer installed may be moved" {
  pair = first_pair([:install(1, :a), :uninstall(1, :a), :remove_tray(line("C1"))])
  expect pair.a?.route == line(south)
}

test "an installed cable keeps a length that's no longer stocked" {
  pair = first_pair([:install(1, :a), :set_settings(Settings { stock: [20_000] })])
  expect pair.a?.length == 7000 and pair.b?.length == 20_000
}

test "a protected pair takes a shortcut only when she asks" {
  shortcut = Change.lay_tray(line("B2 D2"), 9)
  expect first_pair([shortcut]).b?.route == line(south)
  expect first_pair([shortcut, :install(1, :a), :reroute(1)]).b?.route == line("B2 D2")
}

test "a print holds a pair until it has nothing left to pull" {
  (print, pull_a, pull_b) = (Change.mark_printed, Change.install(1, :a), Change.install(1, :b))
  expect not first_pair([]).is_held and not first_pair([pull_a, pull_b, print]).is_held
  expect first_pair([print, pull_a, :rename_customer(1, "Bolt"), :uninstall(1, :a)]).is_held
  expect not first_pair([print, pull_a, pull_b, :uninstall(1, :a)]).is_held
}

test "a held cable keeps its route and length where shorter ones would do" {
  printed = first_pair([:mark_printed])
  easier = each(
    Change.lay_tray(line("B2 D2"), 9),
    :set_settings(Settings { stock: [6500, 7000, 8000, 10_000] }),
    :set_settings(Settings { slack: 0 }),
  )
  pair = first_pair([:mark_printed, easier])
  expect pair.a == printed.a and pair.b == printed.b and pair.is_held
}

test "a held pair gains a missing cable, which is then held too" {
  printed: List<Change> = [:remove_tray(line("C4")), :set_capacity(line("C1"), 1), :mark_printed]
  mend = Change.lay_tray(line("B4 D4"), 1)
  expect first_pair(printed).status(no_gap) == :one_cable
  pair = first_pair(printed + [mend])
  expect pair.status(no_gap) == :protected
    and pair.a == first_pair(printed).a
    and pair.sheet == :outdated
  expect after(printed + [mend, :remove_tray(line("C4"))]) fails Refusal.held([1])
}

test "a held pair gets the room before an earlier one that isn't held, and a later one that is" {
  var hall = hall_with("A2 E2", [north, south])
  for id in 1..=3 {
    hall.pairs[id] = Pair { ..between("A2", "E2", planned(north), planned(south)), is_held: id > 1 }
  }

  narrowed = apply(Plan.of(hall), :set_capacity(line("C1"), 2)).hall
  expect narrowed.pairs.values().map(pair => pair.status(no_gap))
    == [:exposed, :protected, :protected]
  expect apply(Plan.of(hall), :set_capacity(line("C1"), 1)) fails Refusal.held([3])
}

test "a cable that's taken out of a held pair keeps a length that was already out of stock" {
  restock = Change.set_settings(Settings { stock: [10_000] })
  pair = first_pair([:mark_printed, :install(1, :a), restock, :uninstall(1, :a)])
  expect pair.a?.length == 7000 and pair.is_held
}

test "a yes to releasing a pair doesn't remove it, nor one to removing it release it" {
  printed = after([:mark_printed])
  (release, remove) = (Consent { may_release: [1] }, Consent { may_remove: 1 })
  expect apply(printed, :remove_pair(1), release) fails Refusal.unconfirmed_removal(1)
  expect apply(printed, :remove_tray(line("C1")), remove) fails Refusal.held([1])
}

test "racks have different names, and stay while a pair needs them" {
  expect after([
    :put_rack(at("C2"), Rack { name: "a2", panel_height: 0 }),
  ]) fails Refusal.breaks_rule(:name_taken(_))
  expect after([:remove_rack(at("A2"))]) fails Refusal.breaks_rule(:missing_rack(1))
  expect apply(without_first_pair(), :remove_rack(at("A2"))).hall.racks.size == 1
}

fn move(from: Str, to: Str) -> Change { :move_rack(at(from), at(to)) }

test "a rack that's moved keeps its name, its height and its age, and takes its pair along" {
  setup: List<Change> = [
    :put_rack(at("A2"), Rack { name: "Core", panel_height: 1900 }),
    :lay_tray(line("A2 A3"), 9),
    :set_gap(1, 600),
  ]

  (before, moved) = (after(setup).hall, after(setup + [move("A2", "B2")]).hall)
  expect moved.racks.keys() == [at("B2"), at("E2")]
    and moved.racks.values() == before.racks.values()
  expect moved.trays == before.trays and moved.pairs.keys() == [1]
  a = Cable { route: line("B1 E1"), length: 7000 }
  b = Cable { route: line("A2 A4 E4 E3"), length: 10_000 }
  expect moved.pairs[1] == Pair { ..before.pairs[1], from: at("B2"), a, b }
}

test "a moved rack's pair gets the shortest routes, even where its old ones would still reach" {
  var hall = hall_with("A2 F2", ["A1 F1", "A3 E3 E2", south])
  hall.pairs[1] = between("A2", "F2", planned("A1 F1"), planned("{south} E2"))
  pair = apply(Plan.of(hall), move("F2", "E1")).hall.pairs[1]
  expect [pair.a?.route, pair.b?.route] == [line("A1 E1"), line("A3 E3 E2")]
}

test "a move needs a rack to move, and a tile without one" {
  expect after([move("B2", each("B2", "C2"))]) fails Refusal.no_rack(_)
  expect after([:mark_printed, move("A2", "E2")]) fails Refusal.tile_taken(_)
}

test "a rack with an installed cable stays, even where that would reach, and nothing is asked" {
  setup: List<Change> = [:add_pair("Bolt", at("A2"), at("E2")), :install(2, each(Side.all))]
  attempt = each(move("A2", "A1"), move("A2", "A3"), move("E2", "D2"))
  expect after(setup + [:mark_printed, attempt]) fails Refusal.has_installed_cable(2)
}

test "a move releases the rack's held pairs once she agrees to them all, and no others" {
  printed = after([
    :put_rack(at("C2"), Rack { name: "C2", panel_height: 2000 }),
    :add_pair("Bolt", at("C2"), at("A2")),
    :add_pair("Cirrus", at("E2"), at("C2")),
    :mark_printed,
  ])

  expect apply(printed, move("C2", "C1")) fails Refusal.held([2, 3])
  expect apply(printed, move("C2", "C1"), Consent { may_release: [2] }) fails Refusal.held([2, 3])
  pairs = apply(printed, move("C2", "C1"), Consent { may_release: [1, 2, 3] }).hall.pairs
  expect pairs[1] == printed.hall.pairs[1]
  expect [2, 3].all(id => not pairs[id].is_held and pairs[id].sheet is :outdated)
}

test "a rack that's put back on its own tile changes nothing, whatever its pairs have" {
  var hall = hall_with("A2 E2", [north, south])
  hall.pairs[1] = between("A2", "E2", installed(north))
  hall.pairs[2] = Pair { ..between("A2", "E2", planned(north)), is_held: true }
  hall.pairs[3] = between("A2", "E2", planned(south), planned(south))
  expect apply(Plan.of(hall), move("A2", "A2")).hall == hall
}

test "moved pairs get the room that the others leave, the earliest first" {
  var hall = hall_with("A2 E2 C9", ["A1 E1", "A3 E3"], capacity: 2)
  for id in 1..=2 { hall.pairs[id] = between("A2", "C9") }
  hall.pairs[3] = between("A2", "E2", planned("A1 E1"), planned("A3 E3"))
  pairs = apply(Plan.of(hall), move("C9", "D2")).hall.pairs
  expect pairs.values().map(pair => pair.status(no_gap)) == [:protected, :no_cables, :protected]
  expect pairs[3].a?.route == line("A1 E1") and pairs[3].b?.route == line("A3 E3")
}

test "a pair that was waiting gets the room that a move leaves" {
  var hall = hall_with("A2 D2 E2", ["A1 E1", "A3 E3"], capacity: 1)
  hall.pairs[1] = between("A2", "E2", planned("A1 E1"), planned("A3 E3"))
  hall.pairs[2] = between("A2", "D2")
  pairs = apply(Plan.of(hall), move("E2", "E9")).hall.pairs
  expect pairs.values().map(pair => pair.status(no_gap)) == [:no_cables, :protected]
}

test "a moved pair queues for room by its number, beside a pair that was waiting" {
  var hall = hall_with("A2 C2 E2", ["A1 E1", "A3 E3"], capacity: 1)
  moved = each(1, 2)
  for id in 1..=2 { hall.pairs[id] = between("A2", "C2") }
  hall.pairs[moved] = between("A2", "E2", planned("A1 E1"), planned("A3 E3"))
  pairs = apply(Plan.of(hall), move("E2", "D2")).hall.pairs
  expect pairs.values().map(pair => pair.status(no_gap)) == [:protected, :no_cables]
}

test "a pair joins two racks, under a number that was never used before" {
  expect after([:add_pair("Bolt", at("A2"), at("A2"))]) fails Refusal.breaks_rule(:same_rack(_))
  expect after([:add_pair("Bolt", at("A2"), at("B2"))]) fails Refusal.no_rack(_)
  expect apply(without_first_pair(), :add_pair("Bolt", at("A2"), at("E2"))).hall.pairs.keys() == [2]
}

test "a removed pair's number isn't used again, even if a file hadn't counted it" {
  var hall = hall_with("A2 E2", [north, south])
  hall.pairs[1] = between("A2", "E2")
  emptied = apply(Plan.of(hall), :remove_pair(1), Consent { may_remove: 1 })
  expect apply(emptied, :add_pair("Bolt", at("A2"), at("E2"))).hall.pairs.keys() == [2]
}

test "whatever numbers a file has, pairs come and go without a panic, and no number comes back" (
  removals: List<Bool>,
) {
  last = Int.max_value()
  var hall = hall_with("A2 E2", [north, south])
  hall.next_pair_id = each(1, last - 2, last - 1, last)
  for id in [each(1, last - 2, last - 1), each(2, last)] { hall.pairs[id] = between("A2", "E2") }
  var current = Plan.of(hall), used = Set.of(hall.pairs.keys())
  for is_removal in removals.first_items(6) {
    if is_removal and current.hall.pairs.keys().last() is some(id) {
      current = apply(current, :remove_pair(id), Consent { may_remove: id })
      continue
    }

    current = apply(current, :add_pair("Bolt", at("A2"), at("E2"))) catch _ {
      for id in current.hall.next_pair_id..last { expect used.has(id) }
      continue
    }

    added = current.hall.pairs.key_at(current.hall.pairs.size - 1)
    expect not used.has(added)
    used.add(added)
  }
}

test "a file's route that doubles back moves when its tray has room for only one pass" {
  var hall = hall_with("A2 E2", [north, south])
  hall.pairs[1] = between("A2", "E2", planned("A1 C1 B1 E1"), planned(south))
  narrowed = apply(Plan.of(hall), :set_capacity(line("B1"), 1))
  expect narrowed.hall.pairs[1].a?.route == line(north)
}

// A floor of 4 by 4 tiles, where things get in each other's way.
fn any_tile(edit rng: random.Rng) -> Tile { Tile { column: rng.below(4), row: rng.below(4) } }

fn any_change(edit rng: random.Rng, hall: Hall) -> Change {
  (start, end) = (any_tile(edit rng), any_tile(edit rng))
  bend = Tile { column: end.column, row: start.row }
  stroke = line("{start} {bend} {end}")
  racks = hall.racks.keys()
  id = rng.choice(hall.pairs.keys()) else 1
  side = if rng.below(2) == 0 { Side.a } else { Side.b }
  match rng.below(22) {
    0 | 1 => :put_rack(start, Rack { name: "{start}", panel_height: 1500 + 500 * rng.below(3) })
    2 => :remove_rack(start)
    3..=6 => :lay_tray(stroke, 1 + rng.below(4))
    7 => :set_capacity(stroke, 1 + rng.below(4))
    8 => :remove_tray([start])
    9 => :set_settings(Settings {
      tray_height: 2400 + 200 * rng.below(3),
      stock: [4000, 4000 + 1000 * rng.below(6)],
      gap: 700 * rng.below(3),
      approach: 300 * rng.below(3),
    })
    10..=12 => :add_pair("Acme", rng.choice(racks) else start, rng.choice(racks) else end)
    13 => :remove_pair(id)
    14 => :reroute(id)
    15 | 16 => :install(id, side)
    17 | 18 => :set_gap(id, if rng.below(3) == 0 { none } else { 700 * rng.below(3) })
    19 | 20 => :move_rack(rng.choice(racks) else start, end)
    else => :uninstall(id, side)
  }
}

// What she has drawn, kept apart from the hall: every step of a line, in both directions.
type Drawing { steps: Set<(Tile, Tile)> = Set() }

fn Drawing.follow(edit self, change: Change) {
  if change is :remove_tray(erased) {
    @steps.retain(((one, other)) => not erased.has(one) and not erased.has(other))
  }

  if change is :lay_tray(drawn, _) {
    for i in 1..drawn.size {
      @steps.extend([(drawn[i - 1], drawn[i]), (drawn[i], drawn[i - 1])])
    }
  }
}

fn expect_joints(hall: Hall, drawing: Drawing) {
  for one, _ in hall.trays {
    for other, _ in hall.trays {
      expect hall.are_joined(one, other) == drawing.steps.has((one, other))
    }
  }

  for _, pair in hall.pairs {
    for route in [pair.a, pair.b].filter_map(cable => cable?.route) {
      expect route[0] != pair.to and route[route.size - 1] != pair.from
      for i in 1..route.size { expect drawing.steps.has((route[i - 1], route[i])) }
    }
  }
}

// The spec's rules, worked out from the routes alone.
fn expect_rules(hall: Hall) {
  var occupied = List<Tile>()
  for _, pair in hall.pairs {
    for cable in [pair.a, pair.b].filter_map(cable => cable) {
      occupied.extend(cable.route)
      var length = 2 * hall.settings.slack, here = pair.from
      for next in cable.route[..] + [pair.to] {
        step = (next.column - here.column).abs() + (next.row - here.row).abs()
        expect step <= 1
        (length, here) = (length + step * hall.settings.tile_size, next)
      }

      for end in [pair.from, pair.to] {
        length += hall.settings.tray_height - hall.racks[end].panel_height
      }

      expect cable.length >= length
      if not cable.is_installed {
        expect cable.length == hall.settings.stock.filter(stock => stock >= length).min()
      }
    }
  }

  for segment in occupied {
    expect occupied.count(each => each == segment) <= hall.trays[segment].capacity
  }
}

// A cable that's no longer installed has to be ordered again, and nothing in stock may reach.
fn loses_its_stock(hall: Hall, id: PairId, change: Change) -> Bool {
  change is :uninstall(named, side)
    and named == id
    and hall.pairs[id].cable(side) is some(cable)
    and hall.settings.stock_for(hall.measure(hall.pairs[id], cable.route).total()) is none
}

test "any day's work keeps the rules, and moves no protected pair without cause" (seed: u64) {
  var rng = random.new(seed), current = Plan.empty(), drawing = Drawing {}
  for _ in 0..60 {
    change = any_change(edit rng, current.hall)
    next = apply_saying_yes(current, change) catch _ { continue }
    drawing.follow(change)
    expect_joints(next.hall, drawing)
    expect_rules(next.hall)
    if change is :lay_tray(_, _) | :add_pair(_, _, _) | :install(_, _) | :uninstall(_, _) {
      for id, pair in current.hall.pairs {
        if pair.status(current.hall.settings) is not :protected
            or loses_its_stock(current.hall, id, change) {
          continue
        }

        expect next.hall.pairs[id].a?.route == pair.a?.route
        expect next.hall.pairs[id].b?.route == pair.b?.route
      }
    }

    for id, pair in next.hall.pairs {
      is_protected = pair.status(next.hall.settings) is :protected
      expect is_protected == brute_force.score(next.hall, id).is_protected()
    }

    // The router has left nothing to do.
    var again = copy next.hall
    routing.settle(edit again)
    expect again == next.hall
    current = next
  }

  // By the end of the day, no pair could have another cable, or be protected, if it moved alone.
  hall = current.hall
  for id, pair in hall.pairs {
    if pair.status(hall.settings) is :protected { continue }
    best = brute_force.best_score(hall, id, brute_force.longest_stock(hall))
    expect not best.is_protected() and best.missing == brute_force.score(hall, id).missing
  }
}

// Adds printing, and the changes that move no cable.
fn any_desk_work(edit rng: random.Rng, hall: Hall) -> Change {
  id = rng.choice(hall.pairs.keys()) else 1
  place = rng.choice(hall.racks.keys()) else at("A1")
  match rng.below(12) {
    0..=2 => :mark_printed
    3 => :rename_customer(id, "Customer {rng.below(2)}")
    4 => :put_rack(place, Rack { name: "{place}.{rng.below(2)}", panel_height: 2000 })
    5 => :set_settings(Settings {
      ..hall.settings,
      tile_size: 590 + 10 * rng.below(2),
      slack: 490 + 10 * rng.below(2),
    })
    else => any_change(edit rng, hall)
  }
}

// Whether a pair's sheet would read as it did, apart from the cables that were pulled by it.
fn reads_as_printed(printed: Plan, take hall: Hall, id: PairId) -> Bool {
  for side in Side.all {
    if hall.pairs[id].is_installed(side) and not printed.hall.pairs[id].is_installed(side) {
      mark(edit hall, id, side, is_installed: false)
    }
  }

  sheets.for_pair(Plan.of(hall), id) == sheets.for_pair(printed, id)
}

fn apply_saying_yes(current: Plan, change: Change) -> Plan {
  if change is :remove_pair(id) { return apply(current, change, Consent { may_remove: id }) }
  apply(current, change) catch Refusal.held(ids) {
    apply(current, change, Consent { may_release: ids })
  }
}

test "a sheet is flagged when it stops saying what the plan does, and not before" (seed: u64) {
  var rng = random.new(seed), current = after([:mark_printed]), printed = copy current
  for _ in 0..60 {
    change = any_desk_work(edit rng, current.hall)
    next = apply_saying_yes(current, change) catch _ { continue }
    if change is :mark_printed { printed = next }
    for id, pair in next.hall.pairs {
      is_on_paper = printed.hall.pairs.get(id) is some(was) and was.has_planned_cable()
      expect is_on_paper == (pair.sheet is not :unprinted)
      if pair.sheet is :current and pair.has_planned_cable() {
        expect reads_as_printed(printed, next.hall, id)
      }

      if pair.sheet is :outdated and current.hall.pairs[id].sheet is :current {
        expect not reads_as_printed(current, next.hall, id)
      }
    }

    current = next
  }
}

// Whether a held pair's cables could have stayed as they were, beside the installed and held ones.
fn could_have_stayed(before: Hall, take hall: Hall, id: PairId) -> Bool {
  was = before.pairs[id]
  for _, edit pair in hall.pairs {
    if not pair.is_held { pair = pair.without_planned_cables() }
  }

  hall.pairs[id] = was
  _ = Plan.of(hall) catch _ { return false }
  Side.all.all(side => {
    cable = was.cable(side) else return true
    cable.is_installed
      or hall.settings.stock.has(cable.length)
      or not before.settings.stock.has(cable.length)
  })
}

test "a pair is released only if it can't stay, or if o finds it better routes" (seed: u64) {
  var rng = random.new(seed)
  var current = after([:add_pair("Bolt", at("A2"), at("E2")), :mark_printed])
  for _ in 0..60 {
    change = any_desk_work(edit rng, current.hall)
    next = apply_saying_yes(current, change) catch _ { continue }
    for id, pair in next.hall.pairs {
      is_released = current.hall.pairs.get(id)?.is_held == true and not pair.is_held
      if not is_released or change is :install(_, _) { continue }
      if change == :reroute(id) {
        expect brute_force.score(next.hall, id) < brute_force.score(current.hall, id)
      } else {
        expect not could_have_stayed(current.hall, next.hall, id)
      }
    }

    current = next
  }
}

// A small hall with a third rack, and up to four more pairs that compete for its trays.
fn any_busy_plan(edit rng: random.Rng) -> Plan {
  var hall = if rng.below(2) == 0 {
    random_halls.any_hall(edit rng)
  } else {
    random_halls.any_hall_with_gap(edit rng)
  }

  hall.racks[rng.choice(hall.trays.keys()) else at("A1")] = Rack { name: "X", panel_height: 1500 }
  for id in 2..=2 + rng.below(4) {
    ends = rng.sample(hall.racks.keys(), 2)
    hall.pairs[id] = Pair { customer: "Customer {id}", from: ends[0], to: ends[1] }
  }

  apply(Plan.of(hall), :reroute(1))
}

// Each moved pair has the best routes that the model finds, beside the pairs that didn't move and
// the moved ones before it.
fn expect_best_in_turn(take hall: Hall, moved: [PairId]) {
  for _, id in reverse moved {
    got = brute_force.score(hall, id)
    best = brute_force.best_score(hall, id, brute_force.longest_stock(hall))

    // With no way to keep its gap, it's routed as if it had none.
    if not best.is_protected() { hall.pairs[id].own_gap = 0 }
    expect got.is_protected() == best.is_protected()
    expect brute_force.score(hall, id)
      == brute_force.best_score(hall, id, brute_force.longest_stock(hall))
    hall.pairs[id] = hall.pairs[id].without_planned_cables()
  }
}

test "a rack can go on any free tile, and its pairs get the shortest routes in turn" (seed: u64) {
  var rng = random.new(seed)
  plan = any_busy_plan(edit rng)
  before = plan.hall
  from = before.racks.key_at(rng.below(before.racks.size))
  to = Tile { column: rng.below(7), row: rng.below(7) }
  if before.racks.has(to) { return }

  now = apply(plan, :move_rack(from, to)).hall
  expect_rules(now)
  expect now.racks.keys()
    == before.racks.keys().map(place => if place == from { to } else { place })
  expect now.racks.values() == before.racks.values() and now.pairs.keys() == before.pairs.keys()
  (moved, others) = (
    now.pairs.keys().filter(id => [now.pairs[id].from, now.pairs[id].to].has(to)),
    now.pairs.keys().filter(id => not [now.pairs[id].from, now.pairs[id].to].has(to)),
  )

  // Another pair moves only to better itself, which changes the room that the moved ones had.
  bettered = others.filter(id => now.pairs[id] != before.pairs[id])
  for id in bettered {
    expect not brute_force.score(before, id).is_protected()
    expect brute_force.score(now, id) < brute_force.score(before, id)
  }

  if bettered.is_empty() { expect_best_in_turn(now, moved) }
}
