import ./helpers { at, floor_of, names }

fn route(lines: [Str], from: Str, goal: Str) -> Text? {
  shortest(floor_of(lines), at(from), at(goal)).map(squares => names(squares))
}

test "a route stops beside a shelf, but goes right into a home" {
  expect route(["1..T"], "A1", "D1") == "B1 C1"
  expect route(["1..T"], "C1", "A1") == "B1 A1"
  expect route(["1..T"], "C1", "D1") == ""
}

test "a route goes the long way round an arrow that points at it" {
  expect route(["..>.T", ".##.#", "....#"], "A1", "E1") == "B1 C1 D1"
  expect route(["..<.T", ".##.#", "....#"], "A1", "E1") == "A2 A3 B3 C3 D3 D2 D1"
}

test "there's no route through a wall, a passing place or the wrong way down an arrow" {
  expect route([each(".#.T", ".o.T", ".<.T")], "A1", "D1") is none
}

test "a box isn't picked up from a passing place" {
  expect route(["oT", ".."], "A1", "B1") == "A2 B2"
}

test "a route keeps straight on when turning wouldn't be shorter" {
  expect route([".#", "..", "..", ".1"], "A1", "B4") == "A2 A3 A4 B4"
}

test "a home isn't a shortcut" { expect route([".1.T", "...#"], "A1", "D1") == "A2 B2 C2 C1" }
