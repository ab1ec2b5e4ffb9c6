// Whether robots, as they were at an earlier step, would break a rule on the floor as it is now.
import ./conduct { all_behave, behaves }
import ./floor { Floor, has_same_goals, is_against_arrow, is_solid }
import ./reach { along }
import ./robot { Robot }
import ./square { Square }
import ./traffic { Traffic }

// The robot is on this square or heading for it, and it's filled in or has an arrow the other way.
pub data Misfit { robot: Int, square: Square }

// The robots keep every rule on the `earlier` floor.
pub fn find(floor: Floor, earlier: ProofOnly<Floor>, traffic: Traffic, robots: [Robot]) -> Misfit? {
  proved require all_behave(earlier, traffic, robots) and has_same_goals(floor, earlier)
  claim (result is none) == all_behave(floor, traffic, robots)

  for number, robot in robots {
    if bad_square(floor, traffic.spots[number].square, robot) is some(square) {
      return Misfit { robot: number, square }
    }
  }

  none
}

fn bad_square(floor: Floor, here: Square, robot: Robot) -> Square? {
  if not floor.tile(here).is_open() { return here }

  var from = here
  for done, next in robot.route {
    invariant from == along(here, robot.route, done)

    if not floor.tile(next).is_open() { return next }
    if robot.activity != :backing_up and arrow_against(floor, from, next) is some(arrow) {
      return arrow
    }

    if robot.activity == :pulling_in and arrow_against(floor, next, here) is some(arrow) {
      return arrow
    }

    from = next
  }

  none
}

fn arrow_against(floor: Floor, from: Square, to: Square) -> Square? {
  claim (result is not none) == is_against_arrow(floor, from, to)

  backward = try to.direction_to(from)
  [from, to].first_where(square => floor.tile(square) == :arrow(backward))
}
