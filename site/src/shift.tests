import ./helpers { at, names, play_out, shift_of, squares_of }

test "a robot claims, drives, loads, comes home and unloads" {
  var shift = shift_of(["1..T"], [[:teddy]])
  var story = List<Text>()
  while not shift.is_finished() {
    shift.step()
    story.push("{squares_of(shift.traffic)}{if shift.robots[0].has_box { "+" } else { "" }}")
  }

  expect story.join(" ") == "A1 B1 C1 C1+ B1+ A1+ A1"
  expect shift.steps == 7 and shift.boxes_delivered() == 1
}

test "a robot fetches its orders one after another" {
  var shift = shift_of(["1..T", "#B##"], [[:ball, :teddy]])
  for _ in 0..5 { shift.step() }
  expect shift.boxes_delivered() == 1 and shift.robots[0].order() == :teddy
  play_out(edit shift)
  expect (shift.steps, shift.boxes_delivered(), shift.boxes_ordered()) == (11, 2, 2)
}

test "robots take turns at a crossing, which isn't a jam" {
  var shift = shift_of(["#2##", "1..T", "#.##", "#B##"], [[:teddy], [:ball]])
  shift.step()
  expect shift.traffic.spots.map(spot => spot.ahead) == [:claimed(at("B2")), :waiting_for(at("B2"))]
  expect rings.find(shift.traffic).is_empty()
}

test "robots that meet in a narrow aisle stay jammed" {
  var shift = shift_of(["#B##T#", "1....2"], [[:teddy], [:ball]])
  play_out(edit shift)
  expect shift.steps == 3
  for _ in 0..20 { shift.step() }
  expect squares_of(shift.traffic) == "C2 D2" and rings.find(shift.traffic) == [[0, 1]]
}

test "a robot that's already waiting gets the square before one that has just arrived" {
  var shift = shift_of(["###2##", "1....T", "###3##"], [[:teddy], [:teddy], [:teddy]])
  for _ in 0..3 { shift.step() }
  expect shift.traffic.holder(at("D2")) == 2 and shift.traffic.blocker(0) == 2
}

test "a robot takes the shorter way as soon as an arrow is rubbed out" {
  var shift = shift_of(["1.<..T", "#.##.#", "#....#"], [[:teddy]])
  expect shift.robots[0].route.size == 8
  expect shift.change_floor(shift.storeroom.changed(at("C1"), :rub_out))
  expect shift.robots[0].route.size == 4 and not shift.was_helped
}

test "a floor that would start a robot somewhere else is refused" {
  var shift = shift_of(["1..T"], [[:teddy]])
  expect not shift.change_floor(shift_of(["T..1"], [[:teddy]]).storeroom)
  expect squares_of(shift.traffic) == "A1"
}

test "after the first step, a floor is refused if it moves a home or a shelf" {
  var shift = shift_of(["1..T", "...#", "..."], [[:teddy]])
  shift.step()
  moved = shift_of([each("T..1", "1..B", ".1.T"), "...#", "..."], [])
  expect not shift.change_floor(moved.storeroom)
}

test "a smaller floor is refused if it leaves out a square that a robot is on" {
  var shift = shift_of(["1..T", "...#"], [[:teddy]])
  shift.step()
  expect shift.back_up(0)
  shift.step()
  expect squares_of(shift.traffic) == "A2"
  expect not shift.change_floor(shift_of(["1..T"], []).storeroom)
}

test "after the first step too, a robot takes a shorter way that opens, and that counts as help" {
  var shift = shift_of(["1.<..T", "#.##.#", "#....#"], [[:teddy]])
  shift.step()
  expect shift.change_floor(shift.storeroom.changed(at("C1"), :rub_out))
  expect names(shift.robots[0].route) == "B1 C1 D1 E1" and shift.was_helped
}

test "after the first step, a robot keeps its route if no other is shorter" {
  var shift = shift_of(["1..#", "#..T"], [[:teddy]])
  shift.step()
  expect names(shift.robots[0].route) == "B1 C1 C2"
  expect shift.change_floor(shift.storeroom.changed(at("C1"), :paint(:left)))
  expect shift.change_floor(shift.storeroom.changed(at("C1"), :rub_out))
  expect names(shift.robots[0].route) == "B1 B2 C2"
}
