// What all the robots do once they've driven: each gets on with its work, and then they take turns
// to ask for their next squares.
import ./conduct { all_behave, behaves, handles_box_fairly, nobody_starts_backing_up }
import ./floor { Floor }
import ./giving_way { has_no_idle_wait, only_plans_change }
import ./robot { Robot, has_worked_on_the_spot }
import ./traffic { Traffic, has_cause_to_wait, nobody_moved }

// Each robot does a step's work, now that the traffic has moved on from how it was `before`.
pub fn carry_on(
  floor: Floor,
  before: ProofOnly<Traffic>,
  traffic: Traffic,
  edit robots: List<Robot>,
) {
  proved require all_behave(floor, before, robots) and traffic.spots.size == robots.size
  proved require every number, spot in traffic.spots {
    spot.square == before.spots[number].square or robots[number].route.first() == spot.square
  }

  claim all_behave(floor, traffic, robots)
  claim nobody_starts_backing_up(old robots, robots)
  claim every number, robot in robots {
    if traffic.spots[number].square == before.spots[number].square {
      has_worked_on_the_spot((old robots)[number], robot)
    }
  }

  claim every number, robot in robots {
    handles_box_fairly(floor, traffic.spots[number].square, (old robots)[number], robot)
  }

  for edit robot in robots { robot.carry_on(floor, traffic.spots[robot.number].square) }
}

// Robots that are already waiting go first, so that nobody pushes in.
pub fn turn_order(traffic: Traffic) -> List<Int> {
  claim every number: Int { result.has(number) == (0 <= number < traffic.spots.size) }
  claim result.all_distinct(number => number)

  List
    .filled_by(traffic.spots.size, number => number)
    .sorted_by(number => not traffic.spots[number].is_waiting())
}

// A robot behind one that's waiting too has nothing new to decide, and misses its turn.
pub fn is_held_up(traffic: Traffic, number: Int) -> Bool {
  traffic.blocker(number) is some(other) and traffic.spots[other].is_waiting()
}

// In its turn, a robot decides which square it wants, and asks for it.
pub fn take_turns(floor: Floor, edit traffic: Traffic, edit robots: List<Robot>, turns: [Int]) {
  proved require all_behave(floor, traffic, robots)
  proved require every number in turns { 0 <= number < robots.size }
  proved require turns.all_distinct(number => number)
  spec was_asking = every number, spot in old traffic.spots {
    spot.square_ahead() == (old robots)[number].wanted_square()
  }

  claim if was_asking and robots == old robots {
    every number in turns { has_no_idle_wait(old traffic, robots, number) }
  }

  claim every number in turns { has_cause_to_wait(traffic, number) }
  claim all_behave(floor, traffic, robots)
  claim only_plans_change(old robots, robots)
  claim every number, robot in robots {
    if turns.has(number) {
      traffic.spots[number].square_ahead() == robot.wanted_square()
    } else {
      robot == (old robots)[number]
    }
  }

  claim nobody_moved(old traffic, traffic)
  claim every number, before in old traffic.spots {
    turns.has(number) or traffic.spots[number] == before
  }

  // Claims that are no longer wanted go first, so that nobody is left waiting for an empty square.
  for done, number in turns {
    invariant every other, spot in traffic.spots {
      if turns[..done].has(other) {
        spot.ahead == :nothing or spot.square_ahead() == robots[other].wanted_square()
      } else {
        spot == (old traffic).spots[other] and robots[other] == (old robots)[other]
      }
    }

    invariant if was_asking and robots == old robots {
      traffic == old traffic
        and every other in turns[..done] { has_no_idle_wait(old traffic, old robots, other) }
    }

    giving_way.look_ahead(floor, traffic, edit robots, number)
    if traffic.spots[number].square_ahead() != robots[number].wanted_square() {
      traffic.let_go(number)
    }
  }

  for done, number in turns {
    invariant every other, spot in traffic.spots {
      if turns.has(other) {
        spot.square_ahead() == robots[other].wanted_square()
          or (spot.ahead == :nothing and not turns[..done].has(other))
      } else {
        spot == (old traffic).spots[other]
      }
    }

    invariant every other in turns[..done] { has_cause_to_wait(traffic, other) }

    if robots[number].wanted_square() is some(next) { traffic.ask(number, next) }
  }
}
