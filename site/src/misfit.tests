import ./helpers { at, shift_of }
import ./shift { Shift }
import ./square { Direction }
import ./storeroom { Change, Storeroom }

// Pip has an aisle to the teddy, Bolt comes along it for the ball, and there's a long way round.
fn after_steps(steps: Int, beside_aisle: Str = "x") -> Shift {
  lines: List<Str> = ["1.......2", "#.#####.#", "#.......#"]
  top = "#B##{beside_aisle}##T#"
  var shift = shift_of([top[..]] + lines, [[:teddy], [:ball]])
  for _ in 0..steps { shift.step() }
  shift
}

test "an earlier step is kept just as it was on a floor that it fits, and counts as helped" {
  (square, change) = each(("E1", Change.add_passing_place), ("E4", Change.paint(:left)))
  shift = after_steps(3)
  changed = shift.storeroom.changed(at(square), change)
  moved = shift.on_later_floor(changed)
  expect (moved.robots, moved.traffic, moved.steps) == (shift.robots, shift.traffic, 3)
  expect moved.storeroom == changed and moved.was_helped
}

test "a route doesn't fit an arrow that points back along it, even under the robot" {
  (name, direction, robot) =
    each(("E2", Direction.left, 0), ("E2", Direction.right, 1), ("G2", Direction.right, 1))
  (shift, square) = (after_steps(3), at(name))
  changed = shift.storeroom.changed(square, :paint(direction))
  expect misfit_on(shift, changed) == Misfit { robot, square }
}

test "a robot that's in a passing place, or pulling into it, doesn't fit once that's rubbed out" {
  (steps, fits) = each((4, true), (5, false), (6, false))
  shift = after_steps(steps, beside_aisle: "o")
  found = misfit_on(shift, shift.storeroom.changed(at("E1"), :rub_out))
  expect (found is none) == fits and (fits or found?.square == at("E1"))
}

test "a robot that's backing up fits any arrow" {
  var shift = shift_of(["1..T", "..##"], [[:teddy]])
  for _ in 0..2 { shift.step() }
  expect shift.back_up(0) and shift.robots[0].route == [at("B2")]
  expect misfit_on(shift, shift.storeroom.changed(at("B2"), :paint(:up))) is none
}

fn misfit_on(shift: Shift, storeroom: Storeroom) -> Misfit? {
  _ = shift.on_later_floor(storeroom) catch found { return found }
  none
}
