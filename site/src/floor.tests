import ./helpers { at, floor_of, names }
import ./sketch

test "a square in a corner has two neighbors" {
  expect names(at("A1").neighbors()) == "B1 A2"
  expect names(at("K7").neighbors()) == "J7 K6"
}

test "a sketch gives each square its tile, and the rest are walls" {
  floor = floor_of(["2.<T", "xo#"])
  expect floor.tiles.values()
    == [:home(1), :aisle, :arrow(:left), :shelf(:teddy), :crates, :passing_place, :wall]
  expect floor.tile(at("K7")) == :wall
  expect floor.find(:shelf(:teddy)) == at("D1")
  expect sketch.read(each("?", "9", "Z", "............")) is none
}

test "nobody drives into walls, crates or shelves, or jumps a square" {
  floor = floor_of([".#.", "x.T", "..."])
  expect floor.can_drive(at("B2"), at("B3"))
  expect not floor.can_drive(at("B2"), at(each("B1", "A2", "C2", "A1", "B2")))
}

test "an arrow can be followed or crossed, but not driven against" {
  floor = floor_of(["#.#", ".>.", "#.#"])
  expect floor.can_drive(at(each("A2", "B1", "B3")), at("B2"))
  expect floor.can_drive(at("B2"), at(each("C2", "B1", "B3")))
  expect not floor.can_drive(at("C2"), at("B2"))
  expect not floor.can_drive(at("B2"), at("A2"))
}

test "a route can leave a passing place, but can't enter one" {
  floor = floor_of([".o"])
  expect floor.can_drive(at("B1"), at("A1")) and not floor.can_drive(at("A1"), at("B1"))
}
