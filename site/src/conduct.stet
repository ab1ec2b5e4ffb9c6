// What it means for a robot to behave: where it may be, and where it's going. Nothing in this file
// runs.
import ./floor { Floor, is_against_arrow, is_solid }
import ./reach { along }
import ./robot { Robot }
import ./square { Square }
import ./traffic { Traffic }

pub spec fn all_behave(floor: Floor, traffic: Traffic, robots: [Robot]) -> Bool {
  robots.size == traffic.spots.size and every number, robot in robots {
    robot.number == number and behaves(floor, traffic.spots[number].square, robot)
  }
}

// Floors can be equal without being identical, since their tiles may be in another order.
pub proof fn behave_on_equal_floor(one: Floor, other: Floor, traffic: Traffic, robots: [Robot]) {
  require one == other and all_behave(one, traffic, robots)
  claim all_behave(other, traffic, robots)

  prove every square: Square { one.tile(square) == other.tile(square) }
}

pub spec fn behaves(floor: Floor, here: Square, robot: Robot) -> Bool {
  keeps_to_floor(floor, robot.number, here, robot.route)
    and (robot.activity == :backing_up or obeys_arrows(floor, here, robot.route))
    and (robot.activity != :pulling_in or can_come_back(floor, here, robot.route))
    and is_on_errand(floor, here, robot)
}

// A robot that had to leave a passing place the long way round would lose ground by pulling in, and
// two of them could keep sending each other back forever.
spec fn can_come_back(floor: Floor, here: Square, passing_places: [Square]) -> Bool {
  every passing_place in passing_places { not is_against_arrow(floor, passing_place, here) }
}

// The square isn't a wall, crates, a shelf or another robot's home.
pub spec fn may_stand_on(floor: Floor, number: Int, square: Square) -> Bool {
  not is_solid(floor.tile(square)) and if floor.tile(square) is :home(owner) { owner == number }
}

pub spec fn keeps_to_floor(floor: Floor, number: Int, here: Square, route: [Square]) -> Bool {
  may_stand_on(floor, number, here) and every moves, next in route {
    along(here, route, moves).is_beside(next) and may_stand_on(floor, number, next)
  }
}

pub spec fn obeys_arrows(floor: Floor, here: Square, route: [Square]) -> Bool {
  every moves, next in route { not is_against_arrow(floor, along(here, route, moves), next) }
}

pub spec fn is_on_errand(floor: Floor, here: Square, robot: Robot) -> Bool {
  0 <= robot.delivered <= robot.orders.size
    and (robot.activity == :finished) == (robot.delivered == robot.orders.size)
    and match robot.activity {
      :driving | :giving_way(_) =>
        ends_trip(floor, robot, along(here, robot.route, robot.route.size))
      :loading => robot.route.is_empty() and not robot.has_box and ends_trip(floor, robot, here)
      :unloading => robot.route.is_empty() and robot.has_box and ends_trip(floor, robot, here)
      :finished => robot.route.is_empty() and floor.tile(here) == :home(robot.number)
      :pulling_in => robot.route.size <= 1
      :backing_up => true
    }
}

// A box goes to the robot's own home, and comes from beside the shelf of the toy that was ordered.
pub spec fn ends_trip(floor: Floor, robot: Robot, square: Square) -> Bool {
  if robot.has_box { return floor.tile(square) == :home(robot.number) }
  robot.orders.get(robot.delivered) is some(toy)
    and any shelf: Square { square.is_beside(shelf) and floor.tile(shelf) == :shelf(toy) }
}

pub spec fn nobody_starts_backing_up(before: [Robot], after: [Robot]) -> Bool {
  after.size == before.size and every number, robot in after {
    if robot.activity == :backing_up { before[number].activity == :backing_up }
  }
}

// In a step that ends on `here`, a robot either leaves its box alone, picks one up beside the right
// shelf, or delivers that one at its own home.
pub spec fn handles_box_fairly(floor: Floor, here: Square, before: Robot, after: Robot) -> Bool {
  after.orders == before.orders
    and (after.has_box == before.has_box or ends_trip(floor, before, here))
    and after.delivered
      == before.delivered + if before.has_box and not after.has_box { 1 } else { 0 }
}

pub spec fn have_same_boxes(before: [Robot], after: [Robot]) -> Bool {
  after.size == before.size and every number, robot in after {
    robot.orders == before[number].orders
      and robot.has_box == before[number].has_box
      and robot.delivered == before[number].delivered
  }
}
