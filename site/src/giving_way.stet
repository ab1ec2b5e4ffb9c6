// How robots use passing places. One that's beside a free passing place pulls in if it sees another
// coming toward it, and stays there until the way is clear. So does one that has backed up.
import ./conduct { behaves }
import ./floor { Floor }
import ./robot { Robot }
import ./square { Square }
import ./traffic { Traffic }

// Has a robot look along its route, and decide whether to get out of the way or to drive on.
pub fn look_ahead(floor: Floor, traffic: Traffic, edit robots: List<Robot>, number: Int) {
  require 0 <= number < robots.size and robots.size == traffic.spots.size
  claim changes_only_plans(old robots, robots, number)
  claim if behaves(floor, traffic.spots[number].square, (old robots)[number]) {
    behaves(floor, traffic.spots[number].square, robots[number])
  }

  here = traffic.spots[number].square
  match robots[number].activity {
    :driving if floor.tile(here) != :passing_place =>
      pull_in_if_needed(floor, traffic, edit robots, number)
    :driving | :giving_way(_) => stay_aside_if_needed(traffic, edit robots, number)
    :pulling_in | :backing_up if robots[number].route.is_empty() => {
      robots[number].set_off(floor, here)
      stay_aside_if_needed(traffic, edit robots, number)
    }
    else => {}
  }
}

// Only this robot's route and activity change, and it never decides by itself to back up.
spec fn changes_only_plans(before: [Robot], after: [Robot], number: Int) -> Bool {
  after.size == before.size and every other, robot in after {
    if other == number {
      robot == Robot { ..before[other], route: robot.route, activity: robot.activity }
        and (robot.activity != :backing_up or before[other].activity == :backing_up)
    } else {
      robot == before[other]
    }
  }
}

fn pull_in_if_needed(floor: Floor, traffic: Traffic, edit robots: List<Robot>, number: Int) {
  if first_oncoming(traffic, robots, number) is none { return }

  place = free_passing_place(floor, traffic, robots, traffic.spots[number].square) else return
  robots[number].activity = :pulling_in
  robots[number].route = [place]
}

fn stay_aside_if_needed(traffic: Traffic, edit robots: List<Robot>, number: Int) {
  // A robot that stayed put while it blocked another could stop them all without making a ring.
  is_in_the_way =
    traffic.spots.any(spot => spot.ahead == :waiting_for(traffic.spots[number].square))
  robots[number].activity = match first_oncoming(traffic, robots, number) {
    some(other) if not is_in_the_way => :giving_way(other)
    else => :driving
  }
}

// The nearest robot that's on this one's route, and is driving along it the other way.
fn first_oncoming(traffic: Traffic, robots: [Robot], number: Int) -> Int? {
  var nearer = traffic.spots[number].square
  for square in robots[number].route {
    if traffic.spots.find_where(spot => spot.square == square) is some(other)
        and robots[other].wanted_square() == nearer {
      return other
    }

    nearer = square
  }

  none
}

fn free_passing_place(floor: Floor, traffic: Traffic, robots: [Robot], here: Square) -> Square? {
  here.neighbors().first_where(
    square => floor.can_pull_in(here, square) and not is_in_use(traffic, robots, square)
  )
}

// Whether a robot holds this square, or is on its way there.
pub fn is_in_use(traffic: Traffic, robots: [Robot], square: Square) -> Bool {
  traffic.holder(square) is not none or robots.any(robot => robot.route.has(square))
}
