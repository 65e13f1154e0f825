import ./fixtures { at, hall_with, line }

const north = "A1 E1"
const south = "A3 A4 E4 E3"

fn after(changes: List<Change>) -> Plan {
  var current = Plan.of(hall_with("A2 E2", [north, south]))
  for change in [Change.add_pair("Acme", at("A2"), at("E2"))] + changes {
    current = apply(current, change)
  }

  current
}

fn first_pair(changes: List<Change>) -> Pair { after(changes).hall.pairs[1] }

test "planned cables leave a tray that's removed, and come back when it's mended" {
  cut = Change.remove_tray(line("C4"))
  expect first_pair([cut]).status() == :exposed
  expect first_pair([cut, :lay_tray(line("B4 D4"), 1)]).status() == :protected

  // Drawn across the gap, it isn't joined to the old ends.
  expect first_pair([cut, :lay_tray(line("C3 C5"), 1)]).status() == :exposed
}

test "drawing over a tray doesn't change its capacity" {
  hall = after([:lay_tray(line("C1 C2"), 3)]).hall
  expect hall.capacity(at("C1")) == 9 and hall.capacity(at("C2")) == 3
  expect after([:set_capacity(line("C1 C2"), 3)]).hall.capacity(at("C2")) == 0
}

test "a change that an installed cable couldn't survive is refused" {
  done = Change.install(1, :a)
  expect after([done, :remove_tray(line("C1"))]) fails Refusal.breaks_rule(:broken_route(1, :a))
  expect after([done, :set_settings(Settings { tray_height: 4000 })]) fails Refusal.breaks_rule(
    :too_short(1, :a)
  )
  expect after([
    done,
    :put_rack(at("A2"), Rack { name: "A2", panel_height: 100 }),
  ]) fails Refusal.breaks_rule(:too_short(1, :a))
  expect after([done, :remove_pair(1)]) fails Refusal.has_installed_cable(1)
  expect after([
    done,
    :add_pair("Bolt", at("A2"), at("E2")),
    :install(2, :a),
    :set_capacity(line("C1"), 1),
  ]) fails Refusal.breaks_rule(:overfull(_, 2))
}

test "a cable that's no longer installed may be moved" {
  pair = first_pair([:install(1, :a), :uninstall(1, :a), :remove_tray(line("C1"))])
  expect pair.a?.route == line(south)
}

test "an installed cable keeps a length that's no longer stocked" {
  pair = first_pair([:install(1, :a), :set_settings(Settings { stock: [20_000] })])
  expect pair.a?.length == 7000 and pair.b?.length == 20_000
}

test "a protected pair takes a shortcut only when she asks" {
  shortcut = Change.lay_tray(line("B2 D2"), 9)
  expect first_pair([shortcut]).b?.route == line(south)
  expect first_pair([shortcut, :install(1, :a), :reroute(1)]).b?.route == line("B2 D2")
}

test "racks have different names, and stay while a pair needs them" {
  expect after([
    :put_rack(at("C2"), Rack { name: "a2", panel_height: 0 }),
  ]) fails Refusal.name_taken(_)
  expect after([:remove_rack(at("A2"))]) fails Refusal.breaks_rule(:missing_rack(1))
  expect after([:remove_pair(1), :remove_rack(at("A2"))]).hall.racks.size == 1
}

test "a pair joins two racks, under a number that was never used before" {
  expect after([:add_pair("Bolt", at("A2"), at("A2"))]) fails Refusal.same_rack
  expect after([:add_pair("Bolt", at("A2"), at("B2"))]) fails Refusal.no_rack(_)
  expect after([:remove_pair(1), :add_pair("Bolt", at("A2"), at("E2"))]).hall.pairs.keys() == [2]
}
