import ./floor { Toy }
import ./helpers { at, play_out, shift_of, squares_of }
import ./levels
import ./rings
import ./shift { Shift }

// Two robots each need the shelf at the far end of one aisle. `below` is the row under that aisle.
fn narrow_aisle(below: Str) -> Shift {
  shift_of(["#B####T#", "1......2", below], [[:teddy], [:ball]])
}

test "a robot pulls in, waits for the other to go by, and drives on" {
  var shift = narrow_aisle("##o#####")
  var story = List<Text>()
  for _ in 0..9 {
    shift.step()
    story.push(squares_of(shift.traffic))
  }

  expect story == ["A2 H2", "B2 G2", "C2 F2", "C3 E2", "C3 D2", "C3 C2", "C3 B2", "C2 B2", "D2 B2"]
}

test "a robot drives past a passing place when nobody is coming" {
  var shift = shift_of(["1...T", "##o##"], [[:teddy]])
  play_out(edit shift)
  expect shift.steps == 9
}

test "when both robots could pull in, only one does" {
  var shift = narrow_aisle("##o##o##")
  for _ in 0..4 { shift.step() }
  expect shift.robots.map(robot => robot.activity) == [:giving_way(1), :driving]
}

test "a passing place that's added beside a jam clears it" {
  var shift = narrow_aisle("#xxxxxx#")
  play_out(edit shift)
  expect shift.change_floor(shift.storeroom.changed(at("B3"), :add_passing_place))
  expect rings.find(shift.traffic) == [[0, 1]]
  expect shift.change_floor(shift.storeroom.changed(at("E3"), :add_passing_place))
  expect rings.find(shift.traffic).is_empty()
  shift.step()
  expect squares_of(shift.traffic) == "D2 E3"
}

test "crates can't be put back while a robot is in the passing place, or on its way in" {
  var shift = narrow_aisle("##o#####")
  for _ in 0..each(3, 4) { shift.step() }
  expect not shift.change_floor(shift.storeroom.changed(at("C3"), :rub_out))
}

test "a robot gives up a claim that a new arrow points against" {
  var shift = shift_of(["1....T", "#.##.#", "#....#"], [[:teddy]])
  for _ in 0..2 { shift.step() }
  expect shift.traffic.spots[0].ahead == :claimed(at("C1"))
  expect shift.change_floor(shift.storeroom.changed(at("C1"), :paint(:left)))
  expect shift.traffic.spots[0].ahead == :claimed(at("B2"))
}

// Pip has just got to B2, which has a passing place on its left, and sees Bolt coming.
fn at_the_corner(tile: Str) -> Shift {
  var shift = shift_of(["#1B##T#", "o{tile}....2", "#..####"], [[:teddy], [:ball]])
  for _ in 0..2 { shift.step() }
  shift
}

test "a robot doesn't pull in against the arrow that it's standing on" {
  expect at_the_corner(".").traffic.spots[0].ahead == :claimed(at("A2"))
  expect at_the_corner(">").traffic.spots[0].ahead == :claimed(at("C2"))
}

test "a robot that's about to pull in drives on if a new arrow points against that" {
  var shift = at_the_corner(".")
  expect shift.change_floor(shift.storeroom.changed(at("B2"), :paint(:right)))
  expect shift.traffic.spots[0].ahead == :claimed(at("C2"))
}

test "a robot that has pulled in leaves by whichever side is nearest its goal" {
  var shift = shift_of(["#B#####", "1.....2", "#o###.#", "#.....#", "####T##"], [[:teddy], [:ball]])
  for _ in 0..4 { shift.step() }
  expect shift.traffic.spots[0].square == at("B4")
}

fn comes_to_a_stop(take shift: Shift) -> Bool {
  for _ in 0..300 { shift.step() }
  shift.is_at_standstill()
}

// The arrows on C3 and E2 point into the passing places.
test "two robots don't dodge each other forever" {
  lines = ["B1.....", ".#.#>o2", ".o<#.##", "..^.v##", "####R##"]
  expect comes_to_a_stop(shift_of(lines, [[:rocket, :ball], [:ball, :ball]]))
}

test "nor do they on a saved floor that was edited by hand" {
  saved = """
    ##B#J#G#T##
    1.<^.vv..^2
    #<x#o<o#x.#
    3.^^^.v.v.4
    #.o#o<o#o.#
    5^vv^.^...6
    ##R#P#S#D##
    """
  storeroom = levels.all[6].restore(saved) else panic("it isn't restored")
  orders: List<List<Toy>> = [
    [:ball, :ball],
    [:duck, :duck],
    [:dinosaur, :duck],
    [:rocket, :duck],
    [:jigsaw, :duck],
    [:paint, :rocket],
  ]
  expect comes_to_a_stop(Shift(storeroom, orders))
}
