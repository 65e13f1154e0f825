// A small hall to try the program on: two rows of racks with a tray on each side, and a cage that
// only one tray reaches.
import ./change { Change }
import ./hall { Rack }
import ./plan { Plan }
import ./tile { Tile }

pub fn plan() -> Plan {
  var built = Plan.empty()
  for step in steps() {
    built = change.apply(built, step) catch refusal { panic("the sample is wrong: {refusal}") }
  }

  built
}

fn steps() -> List<Change> {
  var all: List<Change> = [rack(2, 2, "NET"), rack(6, 11, "C1")]
  for i in 0..7 { all.push(rack(3 + i, 2, "{11 + i}")) }
  for i in 0..7 { all.push(rack(3 + i, 7, "{21 + i}")) }
  for row in [1, 3, 6, 8] {
    all.push(:lay_tray(List.filled_by(11, i => at(1 + i, row)), 6))
  }

  for column in [1, 11] {
    all.push(:lay_tray(List.filled_by(8, i => at(column, 1 + i)), 6))
  }

  all.push(:lay_tray(List.filled_by(3, i => at(6, 8 + i)), 4))
  all + [
    :add_pair("Acme Bank", at(2, 2), at(7, 7)),
    :install(1, :a),
    :install(1, :b),
    :add_pair("Bolt Games", at(2, 2), at(8, 2)),
    :install(2, :a),
    :add_pair("Cirrus Health", at(2, 2), at(6, 11)),
    :add_pair("Delta Freight", at(9, 2), at(4, 7)),
  ]
}

fn at(column: Int, row: Int) -> Tile { Tile { column, row } }

fn rack(column: Int, row: Int, name: Str) -> Change {
  :put_rack(at(column, row), Rack { name, panel_height: 2000 })
}

test "the sample has one pair to put right" {
  hall = plan().hall
  expect hall.pairs.values().map(pair => pair.status(hall.settings))
    == [:protected, :protected, :exposed, :protected]
}
