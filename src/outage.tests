import ./fixtures { at, between, installed, planned }

fn in_one_line(group: Group) -> Text {
  "{group.heading()}: {group.members.map(member => "{member}").join(", ")}"
}

test "each pair in a segment is listed once, with the worst hit first" {
  var hall = Hall {}
  hall.pairs[1] = between("A2", "E2", installed("A1 E1"), installed("A3 E3"))
  hall.pairs[2] = between("A2", "E2", planned("A3 E3"), installed("A1 E1"))
  hall.pairs[3] = between("A2", "E2", installed("A1 E1"), installed("A1 E1"))
  hall.pairs[4] = between("A2", "E2", planned("A3 E3"))
  hall.pairs[5] = between("A2", "E2", planned("A1 E1"))
  expect groups(hall, at("C1")).map(in_one_line) == [
    "2 pairs would lose service: 3 Acme, 5 Acme",
    "1 pair would lose the only installed link: 2 Acme",
    "1 pair would keep one link: 1 Acme",
  ]
  expect groups(hall, at("C2")).is_empty()
}
