// How robots use passing places. One that's beside a free passing place pulls in if it sees another
// coming toward it, and stays there until the way is clear. So does one that has backed up.
import ./conduct { behaves }
import ./floor { Floor }
import ./robot { Robot }
import ./square { Square }
import ./traffic { Traffic }

// Has a robot look along its route, and decide whether to get out of the way or to drive on.
pub fn look_ahead(floor: Floor, traffic: Traffic, edit robots: List<Robot>, number: Int) {
  require 0 <= number < robots.size and robots.size == traffic.spots.size
  claim only_plans_change(old robots, robots)
  claim every other, robot in robots { other == number or robot == (old robots)[other] }
  claim if behaves(floor, traffic.spots[number].square, (old robots)[number]) {
    behaves(floor, traffic.spots[number].square, robots[number])
  }

  claim if robots == old robots { has_no_idle_wait(traffic, robots, number) }

  here = traffic.spots[number].square
  match robots[number].activity {
    :driving if floor.tile(here) != :passing_place =>
      pull_in_if_needed(floor, traffic, edit robots, number)
    :driving | :giving_way(_) => stay_aside_if_needed(traffic, edit robots, number)
    :pulling_in | :backing_up if robots[number].route.is_empty() => {
      robots[number].set_off(floor, here)
      stay_aside_if_needed(traffic, edit robots, number)
    }
    else => {}
  }
}

// A robot only stays aside for one that wants to move, and never while it's in anyone's way.
pub spec fn has_no_idle_wait(traffic: Traffic, robots: [Robot], number: Int) -> Bool {
  0 <= number < robots.size
    and robots.size == traffic.spots.size
    and match robots[number].activity {
      :giving_way(other) => 0 <= other < robots.size
        and robots[other].wanted_square() is not none
        and every spot in traffic.spots { spot.ahead != :waiting_for(traffic.spots[number].square) }
      :pulling_in | :backing_up => not robots[number].route.is_empty()
      else => true
    }
}

// Boxes are left alone, and no robot decides by itself to back up.
pub spec fn only_plans_change(before: [Robot], after: [Robot]) -> Bool {
  after.size == before.size and every number, robot in after {
    robot == Robot { ..before[number], route: robot.route, activity: robot.activity }
      and if robot.activity == :backing_up or before[number].activity is :loading | :unloading {
        robot.activity == before[number].activity
      }
  }
}

fn pull_in_if_needed(floor: Floor, traffic: Traffic, edit robots: List<Robot>, number: Int) {
  if first_oncoming(traffic, robots, number) is none { return }

  passing_place =
    free_passing_place(floor, traffic, robots, traffic.spots[number].square) else return
  robots[number].activity = :pulling_in
  robots[number].route = [passing_place]
}

fn stay_aside_if_needed(traffic: Traffic, edit robots: List<Robot>, number: Int) {
  // A robot that stayed put while it blocked another could stop them all without making a ring.
  is_in_the_way =
    traffic.spots.any(spot => spot.ahead == :waiting_for(traffic.spots[number].square))
  robots[number].activity = match first_oncoming(traffic, robots, number) {
    some(other) if not is_in_the_way => :giving_way(other)
    else => :driving
  }
}

// The nearest robot that's on this one's route, and is driving along it the other way.
fn first_oncoming(traffic: Traffic, robots: [Robot], number: Int) -> Int? {
  var nearer = traffic.spots[number].square
  for square in robots[number].route {
    if traffic.spots.find_where(spot => spot.square == square) is some(other)
        and robots[other].wanted_square() == nearer {
      return other
    }

    nearer = square
  }

  none
}

fn free_passing_place(floor: Floor, traffic: Traffic, robots: [Robot], here: Square) -> Square? {
  here.neighbors().first_where(
    square => floor.can_pull_in(here, square) and not is_in_use(traffic, robots, square)
  )
}

// Whether a robot holds this square, or is on its way there.
pub fn is_in_use(traffic: Traffic, robots: [Robot], square: Square) -> Bool {
  traffic.holder(square) is not none or robots.any(robot => robot.route.has(square))
}
