import ./helpers { names, play_out, shift_of, squares_of, traffic_of }
import ./levels
import ./rings
import ./shift { Shift }

test "a robot backs into the nearest side aisle, lets the other pass, and carries on" {
  var shift = shift_of(["#B####T#", "1......2", "##.#####"], [[:teddy], [:ball]])
  play_out(edit shift)
  expect shift.back_up(0)
  expect names(shift.robots[0].route) == "C2 C3" and rings.find(shift.traffic).is_empty()
  for _ in 0..2 { shift.step() }
  expect squares_of(shift.traffic) == "C3 D2" and shift.robots[0].activity == :giving_way(1)
  for _ in 0..3 { shift.step() }
  expect squares_of(shift.traffic) == "C2 B2"
}

test "a robot in a dead end has no room, so the other has to back up" {
  var shift = shift_of(["#2###", "1...T"], [[:teddy], [:teddy]])
  play_out(edit shift)
  expect squares_of(shift.traffic) == "D2 C2"
  expect not shift.back_up(0)
  expect shift.back_up(1) and names(shift.robots[1].route) == "B2 B1"
  play_out(edit shift)
  expect shift.boxes_delivered() == 2
}

test "a robot can't back up through the one behind it" {
  var shift = shift_of(["#2B###T#", "1......3"], [[:teddy], [:teddy], [:ball]])
  for _ in 0..9 { shift.step() }
  expect squares_of(shift.traffic) == "D2 C2 E2"
  expect not shift.back_up(0)
}

test "a robot may reverse against an arrow" {
  var shift = shift_of(["1.>..T", "#.##.#", "#....#"], [[:teddy]])
  for _ in 0..3 { shift.step() }
  expect shift.back_up(0) and names(shift.robots[0].route) == "B1"
}

test "a robot that's told twice doesn't turn round and go forward" {
  var shift = shift_of(["1....T"], [[:teddy]])
  for _ in 0..3 { shift.step() }
  expect shift.back_up(0) and shift.back_up(0)
  expect squares_of(shift.traffic) == "C1" and names(shift.robots[0].route) == "B1"
}

test "a robot that has backed into a jam can be sent another way" {
  var shift = Shift(levels.all[2].storeroom(), levels.all[2].orders)
  for (step, number) in [(2, 2), (4, 2), (6, 3)] {
    while shift.steps < step { shift.step() }
    expect shift.back_up(number)
  }

  for _ in 0..3 { shift.step() }
  expect shift.robots[3].activity == :backing_up and rings.find(shift.traffic) == [[0, 3]]
  expect shift.back_up(3)
  expect names(shift.robots[3].route) == "F5 G5" and rings.find(shift.traffic).is_empty()
}

test "a robot that has finished stays in its home" {
  var shift = shift_of(["1.T"], [[:teddy]])
  play_out(edit shift)
  expect not shift.back_up(0)
}

test "a robot can't back up before the shift has begun" {
  var shift = shift_of([".1.T", "...#"], [[:teddy]])
  expect not shift.back_up(0)
}

test "a robot backs into a passing place only if nobody is using it" {
  (other, way) = each(("D3", "A2"), ("A2", "B1"))
  var shift = shift_of(["#1#T", "o...", "###2"], [[:teddy], []])
  for _ in 0..2 { shift.step() }
  traffic = traffic_of([("B2", "C2"), (other, "")])
  expect way_out(shift.storeroom.floor, traffic, shift.robots, 0).map(found => names(found)) == way
}
