import ./fixtures { at, between, hall_with, installed, planned }
import ./pair { Pair }

const north = "A1 E1"
const south = "A3 A4 E4 E3"

fn obstacle_for(take hall: Hall, pair: Pair = between("A2", "E2")) -> Obstacle? {
  hall.pairs[9] = pair
  find(hall, 9)
}

test "the trays may be missing, broken or have only one way" {
  expect obstacle_for(hall_with("A2 E2", ["A1 D1"])) == :no_tray("E2")
  expect obstacle_for(hall_with("A2 E2", ["A1 B1", "C1 E1"])) == :not_connected
  expect obstacle_for(hall_with("A2 E2", [north, "A3 C3 C1"], capacity: 1)) == :bottleneck(at("C1"))
}

test "other pairs may fill a tray, but a pair isn't in its own way" {
  var hall = hall_with("A2 E2", [north, south], capacity: 1)
  expect obstacle_for(hall, between("A2", "E2", planned(north))) == :not_routed
  hall.pairs[1] = between("A2", "E2", planned(south))
  expect obstacle_for(hall) == :full(at("A3"))
}

test "the stock may be too short" {
  var hall = hall_with("A2 E2", [north, south])
  hall.settings.stock = [7000]
  expect obstacle_for(hall) == :no_stock(7400)
}

test "installed cables may share a tray" {
  hall = hall_with("A2 E2", [north, south])
  expect obstacle_for(hall, between("A2", "E2", installed(north), installed(north))) == :installed
  expect obstacle_for(hall, between("A2", "E2", installed(north), installed(south))) is none
}
