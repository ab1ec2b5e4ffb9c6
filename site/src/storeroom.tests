import ./helpers { at, floor_of }

fn room(lines: [Str]) -> Storeroom { Storeroom.of(floor_of(lines)) }

fn why_refused(lines: [Str], square: Str, change: Change) -> BadChange? {
  before = room(lines)
  _ = before.changed(at(square), change) catch reason { return reason }
  none
}

fn cuts_off(goal: Str, stranded: [Str]) -> BadChange {
  :cuts_off(CutOff { goal: at(goal), stranded: stranded.map(at) })
}

test "an arrow that would cut off a shelf is refused, with the squares that it's cut off from" {
  expect why_refused(["1...T"], "C1", :paint(:left)) == cuts_off("E1", ["A1", "B1", "C1"])
}

test "an arrow that would stop a robot from bringing its box back is refused" {
  expect why_refused(["1...T"], "C1", :paint(:right)) == cuts_off("A1", ["C1", "D1"])
}

test "of two aisles, one can be closed in a direction, but not both" {
  expect why_refused(["1....T", "#.##.#", "#....#"], "C1", :paint(:left)) is none
  expect why_refused(["1.<..T", "#.##.#", "#....#"], "C3", :paint(:right)) is none
  expect why_refused(["1.<..T", "#.##.#", "#....#"], "C3", :paint(:left)) is some(:cuts_off(_))
}

test "an arrow can't make a trap, even where no route goes today" {
  expect why_refused(["1.T", "#.#", "#.#"], "B2", :paint(:down)) == cuts_off("C1", ["B2", "B3"])
}

test "each tool only works on its own kind of square" {
  lines = ["1..T", "#x##"]
  expect why_refused(lines, each("A1", "D1", "A2", "B2"), :paint(:right)) == :not_an_aisle
  expect why_refused(lines, "C1", :paint(each(:up, :right, :down))) == :points_nowhere
  expect why_refused(lines, each("A1", "B1", "D1", "A2"), :add_passing_place) == :not_crates
  expect why_refused(lines, each("A1", "B1", "D1", "A2", "B2"), :rub_out) == :nothing_to_rub_out
}

test "rubbing out puts back the bare aisle or the crates" {
  built = room(["1..T", "#x##"]).changed(at("B2"), :add_passing_place)
  expect built == room(["1..T", "#o##"])
  expect built.changed(at("B2"), :rub_out) == room(["1..T", "#x##"])
  expect room(["1.>.T", "#...#"]).changed(at("C1"), :rub_out) == room(["1...T", "#...#"])
}
